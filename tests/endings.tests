// Who's blamed for a sequence's end, once a violation has cost its source an item.
import contracts { Ledgers, Monitor, Monitors, Violation, keep_last }
import ./fixtures/common { call, outcome, parties, raise, reports }
import ./fixtures/id_sources {
  Pull, Scripted, bad_fetch, five_ids, is_complete, misused_fetch, no_id, pull_from, rises,
}
import ./fixtures/renderer { not_found, render }

with Monitors = Ledgers()

fn outcomes(monitor: Monitor, pulls: [Pull]) -> List<Text> {
  var cursor = monitor.start(five_ids, no_id)
  pulls.map(pull => outcome(() => pull_from(edit cursor, monitor, pull)))
}

const one_lost: List<Pull> = [:id(1), :id(2), :bad_answer, :id(4), :id(5), :end]
const excused: List<Text> = ["1", "2", bad_fetch, "4", "5", bad_fetch]

test "the host's bad answer is repeated at the end, though items were accepted since" {
  monitor = Monitor(parties, limit: 1)
  expect outcomes(monitor, one_lost) == excused
  expect reports(monitor) == [bad_fetch]
  expect not monitor.is_shut_out()
}

test "a call whose body meets that end takes the repeat for real" {
  monitor = Monitor(parties, limit: 1)
  var cursor = monitor.start(five_ids, no_id)
  for pull in one_lost[..5] { _ = outcome(() => pull_from(edit cursor, monitor, pull)) }
  expect outcome(() => call(monitor, render, 1, () => pull_from(edit cursor, monitor, :end) else 1))
    == bad_fetch
}

test "it's the same with no monitor, and for a checked iterator" {
  var cursor = five_ids.start(parties, no_id)
  var checked = cursor.over(Scripted { pulls: one_lost }, rises, is_complete, keep_last)
  expect one_lost.map(_ => outcome(() => checked.next())) == excused
  expect one_lost.map(
    pull => outcome(() => cursor.pull(rises, is_complete, keep_last, () => pull.answer()))
  ) == excused
}

test "accepting an item ends the excuse that came from the plugin's own violation" {
  expect outcomes(Monitor(parties), [:id(1), :id(2), :bad_request, :id(4), :id(5), :end]) == [
    "1",
    "2",
    misused_fetch,
    "4",
    "5",
    "plugin broke a promise to host at ids: complete isn't met at the end, after 4 items",
  ]
}

test "accepting an item ends the excuse for items" {
  expect outcomes(Monitor(parties), [:id(1), :bad_answer, :id(4), :id(3)])
    == ["1", bad_fetch, "4", "plugin broke a promise to host at ids: rising isn't met by item 2"]
}

test "the plugin's own violation is repeated at the end until an item is accepted, then the host's" {
  expect outcomes(Monitor(parties), [:bad_answer, :bad_request, :end, :id(3), :end, :end])
    == [bad_fetch, misused_fetch, misused_fetch, "3", bad_fetch, bad_fetch]
}

test "the end repeats the latest violation that has the other party's name and role" {
  latest = Violation { ..not_found, condition: "fresh" }
  stranger = each(Violation { ..latest, culprit: "rival" }, Violation { ..latest, role: :provider })
  var cursor = five_ids.start(parties, no_id)
  for stop in [not_found, latest, stranger] {
    expect cursor.pull(rises, is_complete, keep_last, () => raise(stop)) fails stop
  }

  // The pass goes on in a checked iterator.
  var checked = cursor.over(Scripted { pulls: [:id(1), :end] }, rises, is_complete, keep_last)
  expect checked.next() == 1
  expect checked.next() fails Violation(latest)
}

test "a copy of a cursor only repeats a violation from before it was copied" {
  monitor = Monitor(parties, limit: 1)
  var original = monitor.start(five_ids, no_id)
  var earlier = copy original
  expect outcome(() => pull_from(edit original, monitor, :bad_answer)) == bad_fetch
  var later = copy original

  expect pull_from(edit later, monitor, :id(1)) == 1
  expect outcome(() => pull_from(edit later, monitor, :end)) == bad_fetch
  expect monitor.total(:provider) == 0

  expect pull_from(edit earlier, monitor, :id(1)) == 1
  expect outcome(() => pull_from(edit earlier, monitor, :end))
    == "plugin broke a promise to host at ids: complete isn't met at the end, after 1 item"
  expect monitor.is_shut_out()
}
