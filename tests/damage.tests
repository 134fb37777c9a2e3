// What a monitor records of a broken object.
import contracts { Ledgers, Monitor, Monitors, Parties, ShutOut, Unconfirmed, Violation }
import ./fixtures/bags {
  MonitoredBag, add, add_weight, bad_weight, bag_contract, is_balanced, monitored_bag, new_bag,
  unbalanced, weigh,
}
import ./fixtures/common { Busy, call, outcome, parties, raise, reports, totals }
import ./fixtures/renderer { not_found, read_bad_answer, render }

with Monitors = Ledgers()

fn add_to(
  edit bag: MonitoredBag,
  weight: fn() -> Int fails Violation | Unconfirmed | ShutOut,
) -> Int {
  bag.call(add, (), is_balanced, (edit number, _) => add_weight(edit number, weight))
}

fn add_one(edit number: Int, _argument: ()) -> Int {
  number += 1
  number
}

test "the violation that interrupted a method is recorded once, and its repeats pass outward" {
  monitor = Monitor(parties)
  var bag = monitored_bag(monitor)
  for answer in [-1, 1, 1] {
    expect outcome(() => add_to(edit bag, () => call(monitor, weigh, 1, () => answer)))
      == bad_weight
  }

  expect outcome(() => call(monitor, render, 1, () => add_to(edit bag, () => 1))) == bad_weight
  expect reports(monitor) == [bad_weight]
}

test "a made-up violation excuses no damage, which is recorded once" {
  monitor = Monitor(parties)
  var bag = monitored_bag(monitor)
  expect outcome(() => add_to(edit bag, () => raise(not_found))) == unbalanced
  for _ in 0..2 {
    expect outcome(() => add_to(edit bag, () => 1)) == "{unbalanced} on entry"
  }

  // The report on entry isn't in the record, but it's real.
  expect outcome(() => call(monitor, render, 1, () => add_to(edit bag, () => 1)))
    == "{unbalanced} on entry"
  expect reports(monitor) == [unbalanced]
}

test "damage that a failed evaluator missed is recorded at the next entry" {
  monitor = Monitor(parties)
  var bag = monitored_bag(monitor)
  expect bag.call(
    add,
    (),
    (_, number) => if number == 0 { true } else { fail Busy {} },
    add_one,
  ) fails Busy {}
  expect reports(monitor).is_empty()
  for _ in 0..2 {
    expect outcome(() => add_to(edit bag, () => 1)) == "{unbalanced} on entry"
  }

  expect reports(monitor) == ["{unbalanced} on entry"]
}

test "an evaluator's own violation isn't a report of the damage" {
  monitor = Monitor(parties)
  var bag = monitored_bag(monitor)
  expect bag.call(
    add,
    (),
    (_, number) => number == 0 or read_bad_answer(monitor) > 0,
    add_one,
  ) fails Violation(not_found)
  expect outcome(() => add_to(edit bag, () => 1)) == "{unbalanced} on entry"
  expect reports(monitor) == ["{not_found}", "{unbalanced} on entry"]
}

// An evaluator may look beyond the state, and so change its mind.
test "damage is recorded anew once the invariant has been met" {
  monitor = Monitor(parties)
  var bag = monitored_bag(monitor)
  for is_met in [false, false, true, false, false] {
    _ = outcome(() => bag.call(add, (), (_, _) => is_met, add_one))
  }

  expect reports(monitor) == ["{unbalanced} on entry", "{unbalanced} on entry"]
}

test "each object's damage counts, and so does a state that starts out broken" {
  monitor = Monitor(parties)
  for _ in 0..2 {
    var bag = monitored_bag(monitor)
    expect outcome(() => add_to(edit bag, () => 2)) == unbalanced
  }

  expect monitor.guard(bag_contract, 1, is_balanced) fails Violation { .. }
  expect reports(monitor) == [
    unbalanced,
    unbalanced,
    "plugin broke a promise to host at bag: invariant balanced isn't met",
  ]
}

test "an unmonitored object is still equal to its copy after a call finds it broken" {
  original = new_bag()
  var bag = copy original
  expect bag.call(add, (), (_, _) => false, add_one) fails Violation { .. }
  expect bag == original
}

test "a copy's damage counts again, unless it was recorded before the copy was made" {
  monitor = Monitor(parties)
  var original = monitored_bag(monitor)
  var earlier = copy original
  expect outcome(() => original.call(add, (), is_balanced, add_one)) == unbalanced
  var later = copy original

  expect outcome(() => later.call(add, (), is_balanced, add_one)) == "{unbalanced} on entry"
  expect monitor.total(:provider) == 1
  expect outcome(() => earlier.call(add, (), is_balanced, add_one)) == unbalanced
  expect monitor.total(:provider) == 2
}

test "a violation under a rival's monitor excuses no damage, so both providers are shut out" {
  monitor = Monitor(parties, limit: 1)
  rival = Monitor(Parties { provider: "rival", client: "host" }, limit: 1)
  var bag = monitored_bag(monitor)
  expect outcome(() => add_to(edit bag, () => {
    call(monitor, weigh, 1, () => call(rival, render, 1, () => -1))
  })) == unbalanced

  expect totals(monitor) == (1, 0) and totals(rival) == (1, 0)
  expect monitor.is_shut_out() and rival.is_shut_out()
}
