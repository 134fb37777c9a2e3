// Whether an item is remembered after its evaluator fails.
import contracts { Ledgers, Monitor, Monitors, Place, Sequence, Value, keep_last }
import ./rendering { outcome, parties }

with Monitors = Ledgers()

const no_id: Int? = none
const ids = Sequence<Text> { place: Place("ids"), items: :rule("rising") }
const small = Value<Text> { place: ids.place.item("id"), meets: :rule("small") }
const not_small = "plugin broke a promise to host at ids > item id: small isn't met"

test "an item that fails its evaluator's check doesn't cost the good ones after it" {
  monitor = Monitor(parties, limit: 3)
  var cursor = monitor.start(ids, no_id)
  expect [1, 999, 2, 3, 4].map(
    given => outcome(
      () => cursor.pull(
        items: (_, id, seen) => {
          _ = monitor.check(small, id, (_, n) => n < 100)
          seen.memory is not some(previous) or previous < id
        },
        remember: keep_last,
        source: () => given,
      )
    )
  ) == ["1", not_small, "2", "3", "4"]

  expect monitor.violations().map(violation => "{violation}") == [not_small]
}
