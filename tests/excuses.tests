// The checks that an evaluator makes of an interrupted object or sequence.
import contracts {
  Ledgers, Monitor, Monitoring, Monitors, Place, Sequence, ShutOut, Unconfirmed, Value, Violation,
  keep_last,
}
import tasks
import ./fixtures/bags {
  MonitoredBag, add, add_weight, bad_weight, bag_contract, check_even, check_even_after, even,
  is_balanced, new_bag, not_even, weigh, weight_of,
}
import ./fixtures/common { call, outcome, parties, reports }
import ./fixtures/id_sources { bad_fetch, fetch, no_id }

with Monitors = Ledgers()

fn add_to<E>(
  edit bag: MonitoredBag,
  monitor: Monitor,
  weight: Int,
  sound: readonly fn(Int) -> Bool fails Violation | Unconfirmed | ShutOut | E allowing Monitoring,
) -> Int fails Violation | Unconfirmed | ShutOut | E {
  bag.call(
    add,
    (),
    (_, number) => sound(number),
    (edit number, _) => add_weight(edit number, () => call(monitor, weigh, 1, () => weight)),
  )
}

test "the invariant's own check doesn't blame the plugin for the host's damage" {
  monitor = Monitor(parties, limit: 2)
  var bag = monitor.guard(bag_contract, 0, (_, n) => check_even(monitor, n))
  for weight in [-1, 1, 1, 1] {
    expect outcome(() => add_to(edit bag, monitor, weight, n => check_even(monitor, n)))
      == bad_weight
  }

  expect reports(monitor) == [bad_weight]

  bag = monitor.guard(bag_contract, 0, (_, n) => check_even(monitor, n))
  expect outcome(() => add_to(edit bag, monitor, 2, n => check_even(monitor, n))) == not_even
  expect reports(monitor) == [bad_weight, not_even]
}

fn is_sound(_rule: Text, number: Int) -> Bool { even.check(parties, number, is_balanced) == number }

test "nor does it with no monitor" {
  var bag = bag_contract.guard(parties, 0, is_sound)
  for weight in [-1, 1, 1, 1] {
    expect outcome(() => bag.call(add, (), is_sound, (edit number, _) => {
      add_weight(edit number, () => weight_of(weight))
    })) == bad_weight
  }
}

// The host's `fetch` gives each id, so -1 stops the source.
fn pull_all(monitor: Monitor, answers: [Int?]) -> List<Text> {
  ids = Sequence<Text, Text> { place: Place("ids"), items: :rule("next"), at_end: :rule("whole") }
  step = Value<Text> { place: ids.place.item("id"), meets: :rule("next_id") }
  size = Value<Text> { place: ids.place, meets: :rule("five") }
  var cursor = monitor.start(ids, no_id)
  answers.map(
    answer => outcome(
      () => cursor.pull(
        items: (_, id, seen) => monitor.check(step, id, (_, n) => n == (seen.memory else 0) + 1)
          == id,
        at_end: (_, seen) => monitor.check(size, seen.count, (_, n) => n == 5) == 5,
        remember: keep_last,
        source: () => answer.map(id => call(monitor, fetch, 1, () => id)),
      )
    )
  )
}

test "an item's own check doesn't blame the plugin for the host's gap" {
  monitor = Monitor(parties, limit: 1)
  expect pull_all(monitor, [1, -1, 3, 2]) == ["1", bad_fetch, bad_fetch, "2"]
  expect reports(monitor) == [bad_fetch]
}

test "nor does the end's, even after an item is accepted" {
  monitor = Monitor(parties, limit: 1)
  expect pull_all(monitor, [1, -1, none]) == ["1", bad_fetch, bad_fetch]
  expect pull_all(monitor, [1, -1, 2, none]) == ["1", bad_fetch, "2", bad_fetch]
  expect monitor.total(:provider) == 0
}

test "another task's check is recorded while that evaluator runs" {
  monitor = Monitor(parties, limit: 2)
  var bag = monitor.guard(bag_contract, 0, (_, n) => check_even(monitor, n))
  expect outcome(() => add_to(edit bag, monitor, -1, n => check_even(monitor, n))) == bad_weight
  expect tasks.all(
    () => outcome(() => add_to(edit bag, monitor, 1, n => check_even_after(2s, monitor, n))),
    () => outcome(() => Int(check_even_after(1s, monitor, 1))),
  ) == (bad_weight, not_even)

  expect reports(monitor) == [bad_weight, not_even]
}

test "an unmonitored object repeats its interruption, but its evaluator's checks are recorded" {
  monitor = Monitor(parties, limit: 2)
  var bag = new_bag()
  for weight in [-1, 1, 1] {
    expect outcome(
      () => bag.call(
        add,
        (),
        (_, n) => check_even(monitor, n),
        (edit number, _) => { add_weight(edit number, () => weight_of(weight)) },
      )
    ) == bad_weight
  }

  expect reports(monitor) == [not_even, not_even] and monitor.is_shut_out()
}
