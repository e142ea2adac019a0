// What README.md says to do with a server that sends two rows at most.

import stale { Record, Write }
import ./board { discarded, dry, fold, holding, open, patched, shown, wash }

fn renaming_fold() -> Write {
  Write.update("tasks", Record(3), Record(3).having("status", "open").having("title", "Soak"))
}

test "with the server's page size as its limit, a list doesn't make its count wrong" {
  var cache = holding([(open().first(2), :rows([wash(), dry()])), (open().count(), :count(3))])
  expect cache.report(renaming_fold()) == [discarded(open().count())]
  expect shown(cache, open().first(2)) == "Wash, Dry"
}

test "nor does a list whose pages were joined" {
  var cache = holding([(open(), :rows([wash(), dry(), fold()])), (open().count(), :count(3))])
  expect cache.report(renaming_fold()) == [patched(open())]
  expect cache.get(open().count()) == :count(3)
}
