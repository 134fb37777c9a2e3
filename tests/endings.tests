// Who's blamed for a sequence's end, once a violation has cost its source an item.
import contracts { Cursor, Ledgers, Monitor, Monitors, Place, Seen, Sequence, Violation, keep_last }
import ./gaps { Pull, Scripted, fetch, no_id, not_allowed, not_found }
import ./fixtures/common { call, outcome, parties, raise, reports }
import ./fixtures/renderer { render }

with Monitors = Ledgers()

const ids = Sequence<Text, Text> {
  place: Place("ids"),
  items: :rule("rising"),
  at_end: :rule("complete"),
}

fn rises(_rule: Text, id: Int, seen: Seen<Int?>) -> Bool {
  seen.memory is not some(previous) or previous < id
}

fn is_complete(_rule: Text, seen: Seen<Int?>) -> Bool { seen.count == 5 }

fn pull_from(edit cursor: Cursor<Text, Text, Int?, Monitor>, monitor: Monitor, pull: Pull) -> Int? {
  cursor.pull(rises, is_complete, keep_last, () => match pull {
    :bad_answer => call(monitor, fetch, 1, () => -1)
    :bad_request => call(monitor, fetch, -1, () => 1)
    else => pull.answer()
  })
}

fn outcomes(monitor: Monitor, pulls: [Pull]) -> List<Text> {
  var cursor = monitor.start(ids, no_id)
  pulls.map(pull => outcome(() => pull_from(edit cursor, monitor, pull)))
}

const one_lost: List<Pull> = [:id(1), :id(2), :bad_answer, :id(4), :id(5), :end]
const excused: List<Text> = ["1", "2", not_found, "4", "5", not_found]

test "the host's bad answer is repeated at the end, though items were accepted since" {
  monitor = Monitor(parties, limit: 1)
  expect outcomes(monitor, one_lost) == excused
  expect reports(monitor) == [not_found]
  expect not monitor.is_shut_out()
}

test "a call whose body meets that end takes the repeat for real" {
  monitor = Monitor(parties, limit: 1)
  var cursor = monitor.start(ids, no_id)
  for pull in one_lost[..5] { _ = outcome(() => pull_from(edit cursor, monitor, pull)) }
  expect outcome(() => call(monitor, render, 1, () => pull_from(edit cursor, monitor, :end) else 1))
    == not_found
}

test "it's the same with no monitor, and for a checked iterator" {
  var cursor = ids.start(parties, no_id)
  var checked = cursor.over(Scripted { pulls: one_lost }, rises, is_complete, keep_last)
  expect one_lost.map(_ => outcome(() => checked.next())) == excused
  expect one_lost.map(
    pull => outcome(() => cursor.pull(rises, is_complete, keep_last, () => pull.answer()))
  ) == excused
}

test "accepting an item ends the excuse that came from the plugin's own violation" {
  expect outcomes(Monitor(parties), [:id(1), :id(2), :bad_request, :id(4), :id(5), :end]) == [
    "1",
    "2",
    not_allowed,
    "4",
    "5",
    "plugin broke a promise to host at ids: complete isn't met at the end, after 4 items",
  ]
}

test "accepting an item ends the excuse for items" {
  expect outcomes(Monitor(parties), [:id(1), :bad_answer, :id(4), :id(3)])
    == ["1", not_found, "4", "plugin broke a promise to host at ids: rising isn't met by item 2"]
}

test "the plugin's own violation is repeated at the end until an item is accepted, then the host's" {
  expect outcomes(Monitor(parties), [:bad_answer, :bad_request, :end, :id(3), :end, :end])
    == [not_found, not_allowed, not_allowed, "3", not_found, not_found]
}

test "the end repeats the latest violation that has the other party's name and role" {
  latest = Violation { ..renderer.not_found, condition: "fresh" }
  stranger = each(Violation { ..latest, culprit: "rival" }, Violation { ..latest, role: :provider })
  var cursor = ids.start(parties, no_id)
  for stop in [renderer.not_found, latest, stranger] {
    expect cursor.pull(rises, is_complete, keep_last, () => raise(stop)) fails stop
  }

  // The pass goes on in a checked iterator.
  var checked = cursor.over(Scripted { pulls: [:id(1), :end] }, rises, is_complete, keep_last)
  expect checked.next() == 1
  expect checked.next() fails Violation(latest)
}
