// The checks that an evaluator makes of an interrupted object or sequence.
import contracts {
  Function, Guarded, Ledgers, Method, Monitor, Monitors, NoRule, Object, Place, Sequence, ShutOut,
  Unconfirmed, Value, Violation, keep_last,
}
import tasks
import ./fixtures/common { call, outcome, parties, reports }
import ./fixtures/id_sources { bad_fetch, fetch, no_id }

with Monitors = Ledgers()

pub type Bag = Guarded<Text, Int, Monitor>

const contract = Object<Text> { place: Place("bag"), invariant: :rule("balanced") }
const add = Method { name: "add" }
pub const even = Value<Text> { place: contract.place, meets: :rule("even") }

const weigh = Function<NoRule, Text> {
  place: contract.place.method("add").argument("weigh"),
  ensures: :rule("positive"),
}

pub const bad_weight = "host broke a promise to plugin at bag > method add > argument weigh: postcondition positive isn't met"

pub const not_even = "plugin broke a promise to host at bag: even isn't met"

pub fn check_even(monitor: Monitor, number: Int) -> Bool {
  monitor.check(even, number, (_, n) => n % 2 == 0) == number
}

pub fn add_to<E>(
  edit bag: Bag,
  monitor: Monitor,
  weight: Int,
  sound: readonly fn(
    Int,
  ) -> Bool fails Violation | Unconfirmed | ShutOut | E allowing contracts.Monitoring,
) -> Int fails Violation | Unconfirmed | ShutOut | E {
  bag.call(
    add,
    (),
    (_, number) => sound(number),
    (edit number, _) => {
      number += 1
      number += monitor.call(weigh, (), post: (_, _, answer) => answer > 0, body: _ => weight)
      number
    },
  )
}

test "the invariant's own check doesn't blame the plugin for the host's damage" {
  monitor = Monitor(parties, limit: 2)
  var bag = monitor.guard(contract, 0, (_, n) => check_even(monitor, n))
  for weight in [-1, 1, 1, 1] {
    expect outcome(() => add_to(edit bag, monitor, weight, n => check_even(monitor, n)))
      == bad_weight
  }

  expect reports(monitor) == [bad_weight]

  bag = monitor.guard(contract, 0, (_, n) => check_even(monitor, n))
  expect outcome(() => add_to(edit bag, monitor, 2, n => check_even(monitor, n))) == not_even
  expect reports(monitor) == [bad_weight, not_even]
}

fn is_sound(_rule: Text, number: Int) -> Bool {
  even.check(parties, number, (_, n) => n % 2 == 0) == number
}

test "nor does it with no monitor" {
  var bag = contract.guard(parties, 0, is_sound)
  for weight in [-1, 1, 1, 1] {
    expect outcome(() => bag.call(add, (), is_sound, (edit number, _) => {
      number += 1
      number += weigh.call(parties, (), post: (_, _, answer) => answer > 0, body: _ => weight)
      number
    })) == bad_weight
  }
}

// The host's `fetch` gives each id, so -1 stops the source.
fn pull_all(monitor: Monitor, answers: [Int?]) -> List<Text> {
  ids = Sequence<Text, Text> { place: Place("ids"), items: :rule("next"), at_end: :rule("whole") }
  step = Value<Text> { place: ids.place.item("id"), meets: :rule("next_id") }
  size = Value<Text> { place: ids.place, meets: :rule("five") }
  var cursor = monitor.start(ids, no_id)
  answers.map(
    answer => outcome(
      () => cursor.pull(
        items: (_, id, seen) => monitor.check(step, id, (_, n) => n == (seen.memory else 0) + 1)
          == id,
        at_end: (_, seen) => monitor.check(size, seen.count, (_, n) => n == 5) == 5,
        remember: keep_last,
        source: () => answer.map(id => call(monitor, fetch, 1, () => id)),
      )
    )
  )
}

test "an item's own check doesn't blame the plugin for the host's gap" {
  monitor = Monitor(parties, limit: 1)
  expect pull_all(monitor, [1, -1, 3, 2]) == ["1", bad_fetch, bad_fetch, "2"]
  expect reports(monitor) == [bad_fetch]
}

test "nor does the end's, even after an item is accepted" {
  monitor = Monitor(parties, limit: 1)
  expect pull_all(monitor, [1, -1, none]) == ["1", bad_fetch, bad_fetch]
  expect pull_all(monitor, [1, -1, 2, none]) == ["1", bad_fetch, "2", bad_fetch]
  expect monitor.total(:provider) == 0
}

pub fn check_even_after(delay: Duration, monitor: Monitor, number: Int) -> Bool {
  _ = tasks.sleep(delay)
  check_even(monitor, number)
}

test "another task's check is recorded while that evaluator runs" {
  monitor = Monitor(parties, limit: 2)
  var bag = monitor.guard(contract, 0, (_, n) => check_even(monitor, n))
  expect outcome(() => add_to(edit bag, monitor, -1, n => check_even(monitor, n))) == bad_weight
  expect tasks.all(
    () => outcome(() => add_to(edit bag, monitor, 1, n => check_even_after(2s, monitor, n))),
    () => outcome(() => Int(check_even_after(1s, monitor, 1))),
  ) == (bad_weight, not_even)

  expect reports(monitor) == [bad_weight, not_even]
}
