// Fetches whose replies are bound to be discarded.

import stale { Cache, Record, Write }
import ./board { all_tasks, discarded, holding, open, titles, wash }

fn rename(edit cache: Cache, count: Size) {
  for id in 100..100 + count {
    after = Record(id).having("title", "Soak")
    cache.report(Write.update("tasks", Record(id), after).rest_unchanged())
  }
}

test "after a discard, 100 fetches keep nothing of 20,000 renames, and their replies are taken" {
  var cache = Cache("1")
  fetches = List.filled_by(100, _ => cache.start_fetch(titles()))
  cache.discard_all()
  earlier = copy cache
  rename(edit cache, 20_000)
  expect cache == earlier
  expect cache.finish_fetch(fetches[0], all_tasks()) == :discarded

  sent = cache.start_write("tasks")
  expect cache.finish_fetch(fetches[1], all_tasks()) == :held
  expect cache.finish_write(sent) == [discarded(titles())]
}

// Returns a cache with a fetch that missed some writes, and was then spoiled.
fn spoiled_after(renames: Size, is_by_write: Bool) -> Cache {
  var cache = holding([(open(), :rows([wash()]))])
  _ = cache.start_fetch(titles())
  rename(edit cache, renames)
  notices = if is_by_write {
    cache.report(Write.insert("tasks", wash()))
  } else {
    cache.discard_table("tasks")
  }

  expect notices == [discarded(open())]
  cache
}

test "a discard or a contradicted write drops the writes that a fetch had missed" {
  is_by_write = each(false, true)
  expect spoiled_after(3, is_by_write) == spoiled_after(0, is_by_write)
}
