// What a query returns, and how to bring that up to date after a change.

part proofs/patches

import ./change { Change, Moves }
import ./meaning { Table, drops_off, is_answer, is_in_order, is_list }
import ./query { Query, precedes }
import ./record { Record }
import ./value { Value }

pub type Answer = rows(List<Record>) | count(Size)

pub type Outcome = kept | patched | discarded

// Whether a change says enough that the answer mustn't be discarded. `now` is its record afterward.
internal spec fn Answer.can_follow(self, query: Query, change: Change, now: Record?) -> Bool {
  match self {
    :count(count) => count < Size.largest()
      and (change.is_known_edit() or (change.has_known_start() and change.has_known_end(query)))
    :rows(rows) => can_patch(rows, query, change, now)
  }
}

spec fn can_patch(rows: [Record], query: Query, change: Change, now: Record?) -> Bool {
  if query.limit != rows.size { return change.is_known_edit() or change.has_known_end(query) }
  not drops_off(query, rows, change.after.id, now)
    and (change.has_known_end(query)
      or (change.is_known_edit()
        and every key in query.order { not change.changed.has(key.field) }))
}

// Whether `apply` leaves the answer fresh.
internal spec fn Answer.survives(self, query: Query, change: Change) -> Bool {
  moves = change.moves
  match self {
    :count(count) => if moves.enters or moves.leaves {
      not (moves.stays_out or moves.stays_in)
        and moves.enters != moves.leaves
        and if moves.enters { count < Size.largest() } else { count > 0 }
    } else {
      moves.stays_out or moves.stays_in
    }
    :rows(rows) =>
      patch_for(rows, query, change) returns _ and patch_for(rows, query, change) is not :discard
  }
}

// Whether it survives a true change that says less than this one. None stands for no difference.
internal spec fn Answer.survives_less(
  self,
  query: Query,
  change: Change,
  vaguer: Change?,
  before: Table,
  after: Table,
) -> Bool {
  other = vaguer else return change.makes_no_difference()
  change.narrows(other) and other.leads(query, before, after) and @survives(query, other)
}

// The position of a record's row, if this is a list that has it.
internal fn Answer.place_of(self, id: Value) -> Size? {
  :rows(rows) = self else return none
  rows.find_where(row => row.id == id)
}

// Patches the answer if it's certain what the query now returns. If the outcome is :discarded, the
// answer mustn't be used again.
internal fn Answer.apply(edit self, query: Query, change: Change) -> Outcome {
  @apply_at(@place_of(change.after.id), query, change)
}

// Does the same, for a caller that has already looked for the record's row.
internal fn Answer.apply_at(edit self, place: Size?, query: Query, change: Change) -> Outcome {
  proved require place == @place_of(change.after.id)
  claim if result != :patched { identical(self, old self) }
  claim (result != :discarded) == (old self).survives(query, change)
  claim every before: Table, after: Table {
    if is_answer(query, before, old self) and change.leads(query, before, after) {
      result == :discarded or is_answer(query, after, self)
    }
  } by {
    meaning.count_follows(query, before, after, change.after.id)
  }

  claim every before: Table, after: Table {
    if is_answer(query, before, old self)
        and change.leads(query, before, after)
        and (old self).can_follow(query, change, after.get(change.after.id)) {
      result != :discarded
    }
  }

  // Knowing more never costs a refetch.
  claim every vaguer: Change?, before: Table, after: Table {
    if is_answer(query, before, old self)
        and change.leads(query, before, after)
        and (old self).survives_less(query, change, vaguer, before, after) {
      result != :discarded
    }
  } by {
    more_is_no_worse(old self, query, change, vaguer, before, after)
  }

  match edit self {
    :count(count) => apply_to_count(edit count, change.moves)
    :rows(rows) => apply_to_rows(edit rows, place, query, change)
  }
}

fn apply_to_count(edit count: Size, moves: Moves) -> Outcome {
  may_stay = moves.stays_out or moves.stays_in
  step = match (moves.leaves, may_stay, moves.enters) {
    (true, false, false) => -1
    (false, true, false) => return :kept
    (false, false, true) => 1
    else => return :discarded
  }

  // If the count would go out of range, either it or the write is wrong.
  count = Size.of(count + step) else return :discarded
  :patched
}

fn apply_to_rows(edit rows: List<Record>, place: Size?, query: Query, change: Change) -> Outcome {
  proved require place == rows.find_where(row => row.id == change.after.id)
  claim every before: Table, after: Table {
    if is_list(query, before, old rows) and change.leads(query, before, after) {
      result == :discarded or is_list(query, after, rows)
    }
  } by {
    patch_is_right(old rows, query, change, before, after)
    meaning.order_is_ignored(query, after, patch_for(old rows, query, change).rows(old rows), rows)
  }

  claim every before: Table, after: Table {
    if is_list(query, before, old rows)
        and change.leads(query, before, after)
        and can_patch(old rows, query, change, after.get(change.after.id)) {
      result != :discarded
    }
  } by {
    patch_is_found(old rows, query, change, before, after)
  }

  match take patch_at(rows, place, query, change) {
    :keep => return :kept
    :discard => return :discarded
    :remove(at) => _ = rows.remove(at)
    :insert(row) => insert_in_order(edit rows, query, row)
    :replace(at, row) => {
      rows.remove(at)
      insert_in_order(edit rows, query, row)
    }
  }

  :patched
}

// A new row goes wherever the sort order puts it, even if it replaces another.
type Patch = keep | discard | remove(Size) | insert(Record) | replace(Size, Record)

// Claims use this, so that they needn't name the row's place.
fn patch_for(rows: [Record], query: Query, change: Change) -> Patch {
  patch_at(rows, rows.find_where(row => row.id == change.after.id), query, change)
}

// The rows say whether the record was in, which the write may not have known. A full page only says
// so of the records that it lists.
fn patch_at(rows: [Record], place: Size?, query: Query, change: Change) -> Patch {
  match place {
    some(at) => patch_for_listed(rows, at, query, change)
    none if query.is_full_at(rows.size) => patch_beyond_page(rows, query, change)
    none => patch_for_unlisted(query, change)
  }
}

fn patch_for_listed(rows: [Record], at: Size, query: Query, change: Change) -> Patch {
  // If both are possible, it isn't known which happened. If neither is, the change says that
  // the record was out, so either it or the rows are wrong.
  if change.moves.leaves == change.moves.stays_in { return :discard }

  // If a row leaves a full page, or moves past its end, the one that replaces it isn't known.
  is_full = query.is_full_at(rows.size)
  if change.moves.leaves {
    return if is_full { :discard } else { :remove(at) }
  }

  row = patched_row(rows[at], change) else return :discard
  if row == rows[at] { return :keep }
  if is_full and precedes(query.order, rows[rows.size - 1], row) { return :discard }
  :replace(at, row)
}

fn patch_for_unlisted(query: Query, change: Change) -> Patch {
  if change.moves.enters == change.moves.stays_out { return :discard }
  if change.moves.stays_out { return :keep }
  if change.after.has_all(query.fields) { :insert(change.after) } else { :discard }
}

// The record was either out, or in but after the page's last row.
fn patch_beyond_page(rows: [Record], query: Query, change: Change) -> Patch {
  last = rows.last() else return :keep
  may_end_in = change.moves.enters or change.moves.stays_in
  may_end_out = change.moves.leaves or change.moves.stays_out
  if not may_end_in {
    return if may_end_out { :keep } else { :discard }
  }

  may_be_reordered = query.order.any(key => change.changed.has(key.field))
  if not change.moves.enters and not may_be_reordered { return :keep }
  if query.order.any(key => change.after.get(key.field) is none) { return :discard }
  if precedes(query.order, last, change.after) { return :keep }

  if may_end_out or not change.after.has_all(query.fields) { return :discard }
  :replace(rows.size - 1, change.after)
}

// Returns none if a field may have changed to a value that isn't known.
fn patched_row(row: Record, change: Change) -> Record? {
  claim (result is not none) == change.after.has_all(change.changed)
  claim if result is some(new) {
    every field: Text {
      new.get(field)
        == if change.changed.has(field) { change.after.get(field) } else { row.get(field) }
    }
  }

  var patched = row
  for field in change.changed { patched.put(field, try change.after.get(field)) }

  patched
}

fn insert_in_order(edit rows: List<Record>, query: Query, take row: Record) {
  claim is_permutation(rows, old rows + [old row])
  claim if is_in_order(query.order, old rows) and (old rows).all(other => other.id != old row.id) {
    is_in_order(query.order, rows)
  }

  at = rows.partition_point(other => precedes(query.order, other, row))
  proof meaning.fits_between(query.order, rows, at, row)
  rows.insert(at, row)
}
