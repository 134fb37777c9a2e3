// Who's blamed at later pulls, once a violation has stopped a source.
import contracts { Ledgers, Monitor, Monitors, keep_last }
import ./fixtures/common { Busy, call, outcome, parties, raise, reports }
import ./fixtures/id_sources {
  Pull, Scripted, bad_fetch, consecutive_ids, fetch, follows, gap_at, is_paired, misused_fetch,
  no_id,
}
import ./fixtures/renderer { not_found, render }

with Monitors = Ledgers()

fn outcomes(pulls: [Pull]) -> List<Text> {
  var cursor = consecutive_ids.start(parties, no_id)
  pulls.map(
    pull => outcome(
      () => cursor.pull(
        items: (rule, id, seen) => if pull is :unchecked(_) {
          fail Busy {}
        } else {
          follows(rule, id, seen)
        },
        at_end: is_paired,
        remember: keep_last,
        source: () => pull.answer(),
      )
    )
  )
}

test "the host's bad answer is repeated until an item is accepted" {
  expect outcomes([:id(1), :bad_answer, :id(3), :id(4), :id(2), :id(9)])
    == ["1", bad_fetch, bad_fetch, bad_fetch, "2", gap_at(4)]
}

test "it's repeated in place of an early end, and outlasts an end that's accepted" {
  expect outcomes([:id(1), :bad_answer, :end, :id(3), :end, :id(4)])
    == ["1", bad_fetch, bad_fetch, bad_fetch, "end", bad_fetch]
}

test "the latest violation is the one that's repeated, whoever it blames" {
  expect outcomes([:id(1), :bad_answer, :bad_request, :id(3)])
    == ["1", bad_fetch, misused_fetch, misused_fetch]
}

test "it outlasts other failures, and an item that couldn't be checked is still remembered" {
  expect outcomes([:id(1), :bad_answer, :busy, :unchecked(5), :id(2), :id(6)])
    == ["1", bad_fetch, "busy", "busy", bad_fetch, "6"]
}

test "a source's own failure excuses no gap" {
  expect outcomes([:id(1), :busy, :id(3)]) == ["1", "busy", gap_at(1)]
}

test "a checked iterator repeats it too" {
  source = Scripted { pulls: [:id(1), :bad_answer, :id(3), :id(4), :id(2), :busy, :id(9), :id(9)] }
  var checked = consecutive_ids.start(parties, no_id).over(source, follows, is_paired, keep_last)
  expect source.pulls.map(_ => outcome(() => checked.next()))
    == ["1", bad_fetch, bad_fetch, bad_fetch, "2", "busy", gap_at(4), gap_at(5)]
}

test "inside a second checked iterator, it doesn't repeat it, and blames the plugin for the gap" {
  source = Scripted { pulls: [:id(1), :bad_answer, :id(3), :id(4)] }
  cursor = consecutive_ids.start(parties, no_id)
  var alone = cursor.over(source, follows, is_paired, keep_last)
  expect source.pulls.map(_ => outcome(() => alone.next()))
    == ["1", bad_fetch, bad_fetch, bad_fetch]

  inner = cursor.over(source, follows, is_paired, keep_last)
  var outer = cursor.over(inner, follows, is_paired, keep_last)
  expect source.pulls.map(_ => outcome(() => outer.next()))
    == ["1", bad_fetch, gap_at(1), gap_at(2)]
}

test "a monitor records a violation once, however often a sequence repeats it" {
  monitor = Monitor(parties)
  var cursor = monitor.start(consecutive_ids, no_id)

  // Each pull is inside a call, which has to take a repeat for real.
  expect [1, -1, 3, 4, 2, 9].map(id => outcome(() => call(monitor, render, 1, () => {
    pulled = cursor.pull(follows, is_paired, keep_last, () => call(monitor, fetch, 1, () => id))
    pulled else panic("the source never ends")
  }))) == ["1", bad_fetch, bad_fetch, bad_fetch, "2", gap_at(4)]

  expect reports(monitor) == [bad_fetch, gap_at(4)]
}

test "a made-up violation excuses no gap" {
  monitor = Monitor(parties)
  var cursor = monitor.start(consecutive_ids, no_id)
  expect cursor.pull(follows, is_paired, keep_last, () => 1) == 1
  expect outcome(() => cursor.pull(follows, is_paired, keep_last, () => raise(not_found)))
    == "unconfirmed report at ids: {not_found}"
  expect outcome(() => cursor.pull(follows, is_paired, keep_last, () => 3)) == gap_at(1)
  expect reports(monitor) == [gap_at(1)]
}
