// The app's own writes that have been sent and not yet finished.

import sorted { SortedMap }

// Stands for a write that the server may have made, but that hasn't been reported yet.
pub type PendingWrite {
  internal cache_name: Frozen<Text>,
  internal ticket: Int,
  internal table: Text,
}

PendingWrite is Equal

// Each table's tickets are in order, so its oldest write is at hand however long the backlog is.
pub type Pending {
  pub readonly cache_name: Frozen<Text>,
  by_table: Map<Text, SortedMap<Int, ()>> = Map(),
}
  claim every table: Text {
    if @by_table.get(table) is some(tickets) { tickets.is_valid() }
  }

pub spec fn Pending.has(self, write: PendingWrite) -> Bool {
  write.cache_name == @cache_name
    and @by_table.get(write.table) is some(tickets)
    and tickets.has(write.ticket)
}

pub fn Pending.new(take cache_name: Frozen<Text>) -> Pending {
  claim every write: PendingWrite { not result.has(write) }

  Pending { cache_name }
}

pub fn Pending.add(edit self, write: PendingWrite) {
  proved require write.cache_name == @cache_name
  claim every each: PendingWrite { @has(each) == (each == write or (old self).has(each)) }

  _ = @by_table.get_or_insert(write.table, SortedMap.new()).put(write.ticket, ())
}

pub fn Pending.remove(edit self, write: PendingWrite) {
  proved require write.cache_name == @cache_name
  claim every each: PendingWrite { @has(each) == (each != write and (old self).has(each)) }

  edit tickets = @by_table.get(write.table) else return
  _ = tickets.remove(write.ticket)
  if tickets.is_empty() { @by_table.swap_remove(write.table) }
}

// Whether a write to the table that was started before this ticket is still unfinished.
pub fn Pending.has_before(self, table: Str, ticket: Int) -> Bool {
  claim result == any write: PendingWrite {
    @has(write) and write.table == table and write.ticket < ticket
  }

  tickets = @by_table.get(table) else return false
  oldest = tickets.first() else return false
  prove @has(PendingWrite { cache_name: @cache_name, ticket: oldest.key, table })
  oldest.key < ticket
}
