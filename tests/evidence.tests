import contracts {
  Evidence, Function, Method, Object, Place, Promise, Seen, Sequence, Value, Violation,
  keep_nothing, no_rules, rules, shown,
}
import ./fixtures/common { parties }

type Rule = positive

const positive = rules([Rule.positive])

test "a value is only in a report if it's asked for" {
  pin = Value { place: Place("pin"), meets: positive }
  expect pin.check(parties, -7, (_, n) => n > 0) fails Violation {
    evidence: Evidence { value: none, .. },
    ..,
  }

  expect pin.check(parties, -7, (_, n) => n > 0, shown) fails Violation {
    evidence: Evidence { value: "-7", .. },
    ..,
  }
}

test "nothing is shown while promises are kept" {
  pin = Value { place: Place("pin"), meets: positive }
  expect pin.check(parties, 7, (_, n) => n > 0, _ => panic("shown for nothing")) == 7
}

fn call_report(argument: Int) -> Text {
  contract = Function { place: Place("less"), requires: positive, ensures: positive }
  _ = contract.call(
    parties,
    argument,
    (_, n) => n > 0,
    (_, _, n) => n > 0,
    n => n - 5,
    show_argument: shown,
    show_result: shown,
  ) catch e {
    return "{e}"
  }

  "kept"
}

test call_report {
  0 => "host broke a promise to plugin at less: precondition positive isn't met (argument: 0)"
  2 => "plugin broke a promise to host at less: postcondition positive isn't met (argument: 2, result: -3)"
}

fn is_named(_rule: Text, word: Str, _seen: Seen) -> Bool { not word.is_empty() }
fn quoted(word: Str) -> Text? { "'{word}'" }

test "a sequence shows its bad item" {
  contract = Sequence<Text> { place: Place("names"), items: :rule("named") }
  names = contract.start(parties).over("a,,b".split(','), is_named, no_rules, keep_nothing, quoted)
  expect names.list() fails Violation { evidence: Evidence { value: "''", .. }, .. }
}

// Takes `amount` from a balance, and returns what's left less a fee of 3.
fn withdrawal_evidence(opening: Int, amount: Int) -> Evidence? {
  {
    var account = Object { place: Place("account"), invariant: positive }.guard(
      parties,
      opening,
      (_, balance) => balance > 0,
      shown,
    )
    _ = account.call(
      Method { name: "withdraw", requires: positive, ensures: positive },
      amount,
      sound: (_, balance) => balance > 0,
      pre: (_, _, taken) => taken > 0,
      post: (_, change) => change.result > 0,
      body: (edit balance, taken) => {
        balance -= taken
        balance - 3
      },
      show_argument: shown,
      show_result: shown,
      show_state: shown,
    )

    none
  } catch violation {
    violation.evidence
  }
}

test "an object shows what each kind of promise was about" {
  expect withdrawal_evidence(9, 1) is none
  expect withdrawal_evidence(0, 1) == Evidence { state: "0" }
  expect withdrawal_evidence(9, -1) == Evidence { argument: "-1", state: "9" }
  expect withdrawal_evidence(9, 11) == Evidence { state: "-2" }
  expect withdrawal_evidence(9, 7) == Evidence { argument: "7", result: "-1", state: "2" }
}

fn never_shown<T>(_value: T) -> Text? { panic("shown for nothing") }

test "no function, sequence or object shows anything while its promises are kept" {
  function = Function { place: Place("same"), requires: positive, ensures: positive }
  expect function.call(
    parties,
    1,
    (_, n) => n > 0,
    (_, _, n) => n > 0,
    n => n,
    never_shown,
    never_shown,
  ) == 1

  var cursor = Sequence { place: Place("ids"), items: positive }.start(parties)
  expect cursor.pull((_, n, _) => n > 0, source: () => 1, show: never_shown) == 1

  contract = Object { place: Place("account"), invariant: positive }
  var account = contract.guard(parties, 1, (_, balance) => balance > 0, never_shown)
  expect account.call(
    Method { name: "balance", requires: positive, ensures: positive },
    1,
    sound: (_, balance) => balance > 0,
    pre: (_, _, n) => n > 0,
    post: (_, change) => change.result > 0,
    body: (edit balance, _) => balance,
    show_argument: never_shown,
    show_result: never_shown,
    show_state: never_shown,
  ) == 1
}

data Declined {}

fn overdraw(edit balance: Int, amount: Int) {
  balance -= amount
  fail Declined {}
}

test "a state that a failed method left broken is shown then, and at the next call" {
  contract = Object { place: Place("account"), invariant: positive }
  var account = contract.guard(parties, 1, (_, balance) => balance > 0)
  for promise in [Promise.invariant, :invariant_on_entry] {
    expect account.call(
      Method { name: "withdraw" },
      5,
      sound: (_, balance) => balance > 0,
      body: overdraw,
      show_state: shown,
    ) fails Violation { promise: promise, evidence: Evidence { state: "-4", .. }, .. }
  }
}
