// What a monitor records of a broken object.
import contracts {
  Function, Guarded, Ledgers, Method, Monitor, Monitors, Object, Place, ShutOut, Unconfirmed,
  Violation,
}
import ./fixtures/common { Busy, call, outcome, parties, raise, reports }
import ./fixtures/renderer { not_found, read_bad_answer, render }

with Monitors = Ledgers()

type Bag = Guarded<Text, Int, Monitor>

const contract = Object<Text> { place: Place("bag"), invariant: :rule("balanced") }
const add = Method { name: "add" }

const weigh = Function<Text, Text> {
  place: contract.place.method("add").argument("weigh"),
  ensures: :rule("positive"),
}

const bad_weight = "host broke a promise to plugin at bag > method add > argument weigh: postcondition positive isn't met"

const unbalanced =
  "plugin broke a promise to host at bag > method add: invariant balanced isn't met"

fn is_balanced(_rule: Text, number: Int) -> Bool { number % 2 == 0 }

// Adds 1, and then what `weight` gives.
fn add_to(edit bag: Bag, weight: fn() -> Int fails Violation | Unconfirmed | ShutOut) -> Int {
  bag.call(add, (), is_balanced, (edit number, _) => {
    number += 1
    number += weight()
    number
  })
}

fn add_one(edit number: Int, _argument: ()) -> Int {
  number += 1
  number
}

test "the violation that interrupted a method is recorded once, and its repeats pass outward" {
  monitor = Monitor(parties)
  var bag = monitor.guard(contract, 0, is_balanced)
  for answer in [-1, 1, 1] {
    expect outcome(() => add_to(edit bag, () => call(monitor, weigh, 1, () => answer)))
      == bad_weight
  }

  expect outcome(() => call(monitor, render, 1, () => add_to(edit bag, () => 1))) == bad_weight
  expect reports(monitor) == [bad_weight]
}

test "a made-up violation excuses no damage, which is recorded once" {
  monitor = Monitor(parties)
  var bag = monitor.guard(contract, 0, is_balanced)
  expect outcome(() => add_to(edit bag, () => raise(not_found))) == unbalanced
  for _ in 0..2 {
    expect outcome(() => add_to(edit bag, () => 1)) == "{unbalanced} on entry"
  }

  // The report on entry isn't in the record, but it's real.
  expect outcome(() => call(monitor, render, 1, () => add_to(edit bag, () => 1)))
    == "{unbalanced} on entry"
  expect reports(monitor) == [unbalanced]
}

test "damage that a failed evaluator missed is recorded at the next entry" {
  monitor = Monitor(parties)
  var bag = monitor.guard(contract, 0, is_balanced)
  expect bag.call(
    add,
    (),
    (_, number) => if number == 0 { true } else { fail Busy {} },
    add_one,
  ) fails Busy {}
  expect reports(monitor).is_empty()
  for _ in 0..2 {
    expect outcome(() => add_to(edit bag, () => 1)) == "{unbalanced} on entry"
  }

  expect reports(monitor) == ["{unbalanced} on entry"]
}

test "an evaluator's own violation isn't a report of the damage" {
  monitor = Monitor(parties)
  var bag = monitor.guard(contract, 0, is_balanced)
  expect bag.call(
    add,
    (),
    (_, number) => number == 0 or read_bad_answer(monitor) > 0,
    add_one,
  ) fails Violation(not_found)
  expect outcome(() => add_to(edit bag, () => 1)) == "{unbalanced} on entry"
  expect reports(monitor) == ["{not_found}", "{unbalanced} on entry"]
}

// An evaluator may look beyond the state, and so change its mind.
test "damage is recorded anew once the invariant has been met" {
  monitor = Monitor(parties)
  var bag = monitor.guard(contract, 0, is_balanced)
  for is_met in [false, false, true, false, false] {
    _ = outcome(() => bag.call(add, (), (_, _) => is_met, add_one))
  }

  expect reports(monitor) == ["{unbalanced} on entry", "{unbalanced} on entry"]
}

test "each object's damage counts, and so does a state that starts out broken" {
  monitor = Monitor(parties)
  for _ in 0..2 {
    var bag = monitor.guard(contract, 0, is_balanced)
    expect outcome(() => add_to(edit bag, () => 2)) == unbalanced
  }

  expect monitor.guard(contract, 1, is_balanced) fails Violation { .. }
  expect reports(monitor) == [
    unbalanced,
    unbalanced,
    "plugin broke a promise to host at bag: invariant balanced isn't met",
  ]
}

test "an unmonitored object is still equal to its copy after a call finds it broken" {
  original = contract.guard(parties, 0, is_balanced)
  var bag = copy original
  expect bag.call(add, (), (_, _) => false, add_one) fails Violation { .. }
  expect bag == original
}
