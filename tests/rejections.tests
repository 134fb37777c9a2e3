// Whether an item is remembered after its evaluator fails.
import contracts { Ledgers, Monitor, Monitors, Place, Sequence, Value, Violation, keep_last }
import ./fixtures/common { Busy, outcome, parties, raise, reports }
import ./fixtures/id_sources { no_id, rises }
import ./fixtures/renderer { not_allowed, not_found, read_bad_answer }

with Monitors = Ledgers()

const ids = Sequence<Text> { place: Place("ids"), items: :rule("rising") }
const small = Value<Text> { place: ids.place.item("id"), meets: :rule("small") }
const not_small = "plugin broke a promise to host at ids > item id: small isn't met"

test "an item that fails its evaluator's check doesn't cost the good ones after it" {
  monitor = Monitor(parties, limit: 3)
  var cursor = monitor.start(ids, no_id)
  expect [1, 999, 2, 3, 4].map(
    given => outcome(
      () => cursor.pull(
        items: (rule, id, seen) => {
          _ = monitor.check(small, id, (_, n) => n < 100)
          rises(rule, id, seen)
        },
        remember: keep_last,
        source: () => given,
      )
    )
  ) == ["1", not_small, "2", "3", "4"]

  expect reports(monitor) == [not_small]
}

test "a violation only rejects an item if it has the supplier's name and role" {
  (place, violation, is_rejected) = each(
    (ids.place, not_allowed, true),
    (ids.place, not_found, false),
    (ids.place, Violation { ..not_allowed, culprit: "rival" }, false),
    (ids.place, Violation { ..not_allowed, role: :client }, false),
    (ids.place.argument("seeds"), not_found, true),
    (ids.place.argument("seeds"), not_allowed, false),
  )

  var cursor = Sequence { ..ids, place }.start(parties, no_id)
  expect cursor.pull(
    (_, _, _) => raise(violation) > 0,
    remember: keep_last,
    () => 7,
  ) fails violation
  expect cursor.seen.count == 1 and (cursor.seen.memory is none) == is_rejected
}

test "an item is remembered after a made-up report, the host's violation or any other failure" {
  monitor = Monitor(parties)
  var cursor = monitor.start(ids, no_id)
  expected = each("unconfirmed report at ids: {not_allowed}", "{not_found}", "busy")
  expect outcome(
    () => cursor.pull(
      items: (_, _, _) => {
        if expected == "busy" { fail Busy {} }
        if expected == "{not_found}" {
          read_bad_answer(monitor) > 0
        } else {
          raise(not_allowed) > 0
        }
      },
      remember: keep_last,
      source: () => 7,
    )
  ) == expected

  expect cursor.seen.memory == 7
}
