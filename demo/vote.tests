import stale { Answer, Query }

const readme: [u8] = embed "../README.md"
const source: [u8] = embed "vote.stet"

fn ranked() -> Query { Query("tasks").using(["title"]).descending("votes") }

fn task(id: Int, title: Str, votes: Int) -> Record {
  Record(id).having("title", title).having("votes", votes)
}

// What the server returns for Ranked, when Dry has this many votes.
fn ranking(votes: Int) -> Answer {
  var rows: List<Record> = [
    task(1, "Wash", 5),
    task(2, "Dry", votes),
    task(3, "Fold", 1),
    task(4, "Iron", 0),
  ]
  if votes > 5 { rows.swap(0, 1) }
  :rows(rows)
}

test "README.md shows just this code" {
  expect source.cut_bytes("\nimport ").1 is some(code)
    and readme.contains(concat(["```stet\nimport me/", code, "```"]))
}

test "a vote counts once, when a reply shows it before the app hears that it was counted" {
  var cache = Cache("1")
  _ = cache.finish_fetch(cache.start_fetch(ranked()), ranking(4))
  fetch = cache.start_fetch(ranked())

  _ = cache.finish_fetch(fetch, ranking(5))
  report_vote(edit cache, 2)
  expect cache.get(ranked()) == ranking(5)
}
