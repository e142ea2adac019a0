import system { FakeLog, FakeStdout }

test "the demo refetches only the list that it has to" {
  var stdout = FakeStdout.new()
  code = with Console = edit stdout, Log = FakeLog.new() { main() }
  expect code == 0
  expect stdout.out.utf8_lossy().lines() == [
    "Three results are fetched.",
    "  open: [Wash, Dry]  count: 2  done: []",
    "Soak is added, and all of it is known.",
    "  open: [Soak, Wash, Dry]  count: 3  done: []",
    "Wash is done. The write only gives its status, and the open list has the rest.",
    "  open: [Soak, Dry]  count: 2  done: [Wash]",
    "A task that's in no list is done, so its title isn't known.",
    "  open: [Soak, Dry]  count: 2  done: (refetch)",
    "Wash is renamed during the refetch, so the reply is patched.",
    "  open: [Soak, Dry]  count: 2  done: [Rinse, Iron]",
  ]
}
