// Who's blamed at later calls, once a violation has stopped a method halfway.
import contracts { Method, Violation, shown }
import ./fixtures/bags { Bag, add, add_weight, bad_weight, is_balanced, new_bag, unbalanced, weigh }
import ./fixtures/common { Busy, GaveUp, busy, parties, raise }

const bad_weight_shown = "{bad_weight} (result: -1)"

// The host's callback, which gives `answer`.
fn weigh_by_name(name: Str, answer: Int) -> Int fails Violation {
  weigh.call(
    parties,
    name,
    pre: (_, given) => not given.is_empty(),
    post: (_, _, weight) => weight > 0,
    body: _ => answer,
    show_result: shown,
  )
}

fn add_then_weigh(edit number: Int, answer: Int, name: Str = "fig") {
  _ = add_weight(edit number, () => weigh_by_name(name, answer))
}

// Calls a method, and returns the violation that it fails with, if any.
fn run(edit bag: Bag, name: Str, body: fn(edit Int) fails Violation | GaveUp) -> Violation? {
  bag.call(
    Method { name },
    (),
    is_balanced,
    (edit number, _) => body(edit number),
  ) catch Violation(violation) {
    return violation
  }

  none
}

fn report(edit bag: Bag, name: Str, body: fn(edit Int) fails Violation | GaveUp) -> Text {
  if run(edit bag, name, body) is some(violation) { "{violation}" } else { "kept" }
}

test "the host's bad answer is what every later call reports" {
  var bag = new_bag(), bodies = 0, violations = List<Violation?>()
  for answer in [-1, 1, 1] {
    violations.push(run(edit bag, "add", (edit number) => {
      bodies += 1
      add_then_weigh(edit number, answer)
    }))
  }

  violations.push(run(edit bag, "size", (edit _) => bodies += 1))
  first = violations[0] else panic("the first answer is bad")
  expect "{first}" == bad_weight_shown
  expect violations == [some(first), some(first), some(first), some(first)]
  expect bodies == 1
  expect bag.into_state() == 1
}

fn weigh_then_add(edit number: Int, answer: Int) { number += 1 + weigh_by_name("fig", answer) }

test "a violation that did no damage is no excuse for later damage" {
  var bag = new_bag()
  expect report(edit bag, "add", (edit number) => weigh_then_add(edit number, -1))
    == bad_weight_shown
  expect bag.state == 0
  expect report(edit bag, "add", (edit number) => weigh_then_add(edit number, 1)) == "kept"
  expect bag.state == 2
  expect report(edit bag, "spoil", (edit number) => number += 1)
    == "plugin broke a promise to host at bag > method spoil: invariant balanced isn't met"
  expect report(edit bag, "add", (edit number) => weigh_then_add(edit number, 1))
    == "{unbalanced} on entry"
}

test "a violation of the plugin's own is repeated too" {
  var bag = new_bag()
  for _ in 0..2 {
    expect report(edit bag, "add", (edit number) => add_then_weigh(edit number, 1, name: ""))
      == "plugin broke a promise to host at bag > method add > argument weigh: precondition named isn't met"
  }
}

test "a method that catches a violation answers for the state that it leaves" {
  var bag = new_bag()
  expect report(edit bag, "add", (edit number) => add_then_weigh(edit number, -1) catch _ {})
    == unbalanced
  expect report(edit bag, "add", (edit number) => add_then_weigh(edit number, 1))
    == "{unbalanced} on entry"
}

test "so does one that fails for a reason of its own" {
  var bag = new_bag()
  expect report(edit bag, "add", (edit number) => {
    number += 1
    fail GaveUp {}
  }) == unbalanced

  expect report(edit bag, "add", (edit number) => add_then_weigh(edit number, 1))
    == "{unbalanced} on entry"
}

test "the violation outlasts a failed evaluator, and comes ahead of a bad argument" {
  var bag = new_bag()
  first = run(edit bag, "add", (edit number) => add_then_weigh(edit number, -1))
    else panic("the answer is bad")

  expect bag.call(add, 1, (_, _) => busy() > 0, add_then_weigh) fails Busy {}
  expect bag.call(
    Method<Text> { name: "add", requires: :rule("positive") },
    -1,
    sound: is_balanced,
    pre: (_, _, amount) => amount > 0,
    body: (edit number, amount) => add_then_weigh(edit number, amount),
  ) fails first
}

// What an evaluator says. It's drawn anew each time, since one may look beyond the state.
type Verdict = met | unmet | fails_busy | fails_with(Violation)
type Ending = returns | gives_up | stopped(Violation) | hidden(Violation)
data Call { entry: Verdict, is_allowed: Bool, ending: Ending, exit: Verdict, is_result_good: Bool }

fn Verdict.say(self) -> Bool fails Violation | Busy {
  match self {
    :met => true
    :unmet => false
    :fails_busy => fail Busy {}
    :fails_with(violation) => fail violation
  }
}

// Lets `callback` stop the body from inside a bare E, where no violation can be recognized.
fn Call.make_with<E>(self, edit bag: Bag, callback: fn() fails E)
    fails Violation | Busy | GaveUp | E {
  prior = bag.state
  bag.call(
    Method<Text, Text> { name: "add", requires: :rule("named"), ensures: :rule("grows") },
    (),
    sound: (_, runs) => if runs == prior { @entry.say() } else { @exit.say() },
    pre: (_, _, _) => @is_allowed,
    post: (_, _) => @is_result_good,
    body: (edit runs, _) => {
      runs += 1
      match @ending {
        :returns => {}
        :gives_up => fail GaveUp {}
        :stopped(violation) => fail violation
        :hidden(_) => callback()
      }
    },
  )
}

fn Call.make(self, edit bag: Bag) {
  @make_with(edit bag, () => if @ending is :hidden(violation) { _ = raise(violation) })
}

// The object broke during or after the last call that found it sound.
fn cause_of_damage(history: [Call]) -> Violation? {
  last_sound = try history.last_where(call => call.entry is :met)
  :stopped(violation) = last_sound.ending else return none
  if last_sound.is_allowed { violation } else { none }
}

// What the next call would report, if it found the invariant unmet.
fn report_if_broken(take bag: Bag) -> Violation {
  bag.call(Method { name: "size" }, (), (_, _) => false, (edit _, _) => {}) catch violation {
    return violation
  }

  panic("a broken object was called")
}

test "whatever calls came before, a broken object reports what broke it" (calls: List<Call>) {
  var bag = new_bag()
  for at, call in calls {
    call.make(edit bag) catch _ {}
    violation = report_if_broken(bag)
    if cause_of_damage(calls[..at + 1]) is some(cause) {
      expect violation == cause
    } else {
      expect "{violation}"
        == "plugin broke a promise to host at bag > method size: invariant balanced isn't met on entry"
    }
  }

  expect bag.state == calls.count(call => call.entry is :met and call.is_allowed)
}
