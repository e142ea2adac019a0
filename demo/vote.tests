import stale { Answer, Fetch, Query }

const readme: [u8] = embed "../README.md"
const source: [u8] = embed "vote.stet"

fn ranked() -> Query { Query("tasks").using(["title"]).descending("votes") }

fn task(id: Int, title: Str, votes: Int) -> Record {
  Record(id).having("title", title).having("votes", votes)
}

// What the server returns for Ranked, when Dry has this many votes.
fn ranking(votes: Int) -> Answer {
  var rows: List<Record> = [
    task(1, "Wash", 5),
    task(2, "Dry", votes),
    task(3, "Fold", 1),
    task(4, "Iron", 0),
  ]
  if votes > 5 { rows.swap(0, 1) }
  :rows(rows)
}

test "README.md shows just this code" {
  expect source.cut_bytes("\nimport ").1 is some(code)
    and readme.contains(concat(["```stet\nimport me/", code, "```"]))
}

test "a vote counts once, when a reply shows it before the app hears that it was counted" {
  var cache = Cache("1")
  _ = cache.finish_fetch(cache.start_fetch(ranked()), ranking(4))
  fetch = cache.start_fetch(ranked())

  sent = start_vote(edit cache)
  _ = cache.finish_fetch(fetch, ranking(5))
  _ = finish_vote(edit cache, sent, 2, :counted)
  expect cache.get(ranked()) == ranking(5)
}

// How a vote ends. One that gets no answer may or may not have been counted.
table Fate               | is_counted: Bool | heard: Heard {
  counted                | true             | :counted
  refused                | false            | :refused
  counted_with_no_answer | true             | :no_answer
  lost                   | false            | :no_answer
}

data Ballot { sent: PendingWrite, fate: Fate, has_reached_server: Bool = false }

data Request { fetch: Fetch, reply: Answer? = none }

// Each vote and each fetch takes two steps to end: the server gets it, and then the app hears back.
type Step = send(Fate) | advance_vote(u8) | start_fetch | advance_fetch(u8)

test "however votes and fetches overlap or fail, a fresh list has each ended vote once" (
  steps: List<Step>,
) {
  var cache = Cache("1"), ballots = List<Ballot>(), requests = List<Request>()
  var on_server = 4, ended = 4
  _ = cache.finish_fetch(cache.start_fetch(ranked()), ranking(4))

  for step in steps {
    match step {
      :send(fate) => ballots.push(Ballot { sent: start_vote(edit cache), fate })
      :advance_vote(which) => if not ballots.is_empty() {
        ballot = ballots.remove(Int(which) % ballots.size)
        if ballot.has_reached_server {
          _ = finish_vote(edit cache, ballot.sent, 2, ballot.fate.heard)
          ended += Int(ballot.fate.is_counted)
        } else {
          on_server += Int(ballot.fate.is_counted)
          ballots.push(Ballot { ..ballot, has_reached_server: true })
        }
      }
      :start_fetch => requests.push(Request { fetch: cache.start_fetch(ranked()) })
      :advance_fetch(which) => if not requests.is_empty() {
        request = requests.remove(Int(which) % requests.size)
        if request.reply is some(reply) {
          arrival = cache.finish_fetch(request.fetch, reply)
          if ballots.is_empty() { expect arrival != :held }
        } else {
          requests.push(Request { ..request, reply: ranking(on_server) })
        }
      }
    }

    if cache.get(ranked()) is some(answer) { expect answer == ranking(ended) }
  }
}
