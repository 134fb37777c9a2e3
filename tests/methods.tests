// What a method's call runs, in what order, and exactly what it reports, for each way to go wrong.
import contracts { Function, Guarded, Method, NoRule, Object, Parties, Place, Violation }
import ./fixtures/common { GaveUp }

// Evaluators can't edit a variable, so they say that they ran through a port.
port Trace {
  ran(step: Str) readonly
}

type Fault =
  | no_fault
  | broken_on_entry
  | interrupted_earlier
  | bad_argument
  | breaks_invariant
  | bad_result
  | gives_up
  | breaks_and_gives_up
  | breaks_and_meets_violation

const parties = Parties { provider: "bank", client: "teller" }
const account = Object<Text> { place: Place("account"), invariant: :rule("solvent") }

const withdraw = Method<Text, Text> {
  name: "withdraw",
  requires: :rule("positive"),
  ensures: :rule("paid_out"),
}

const approve = Function<NoRule, Text> {
  place: account.place.method("withdraw").argument("approve"),
  ensures: :rule("signed"),
}

fn noted(step: Str, answer: Bool) -> Bool {
  Trace.ran(step)
  answer
}

// The state only says whether it's sound.
fn open_account() -> Guarded<Text, Bool> { account.guard(parties, true, (_, is_sound) => is_sound) }

fn bad_approval() {
  approve.call(parties, (), post: (_, _, _) => false, _ => {})
}

fn misbehave(edit is_sound: Bool, fault: Fault) {
  is_sound = fault is not :breaks_invariant | :breaks_and_gives_up | :breaks_and_meets_violation
  if fault is :gives_up | :breaks_and_gives_up { fail GaveUp {} }
  if fault is :breaks_and_meets_violation { bad_approval() }
}

fn call_with(fault: Fault) {
  var object = open_account()
  if fault is :broken_on_entry | :interrupted_earlier {
    object.call(
      Method { name: "wreck" },
      if fault is :broken_on_entry { Fault.breaks_invariant } else { :breaks_and_meets_violation },
      (_, ok) => ok,
      misbehave,
    ) catch _ {}
  }

  object.call(
    withdraw,
    fault,
    sound: (_, is_sound) => noted("invariant", is_sound),
    pre: (_, _, _) => noted("pre", fault is not :bad_argument),
    remember: is_sound => noted("remember", is_sound),
    post: (_, _) => noted("post", fault is not :bad_result),
    body: (edit is_sound, _) => {
      Trace.ran("body")
      misbehave(edit is_sound, fault)
    },
  )
}

test "each step runs in its turn, and none runs once a promise is broken" {
  (fault, steps) = each(
    (Fault.no_fault, "invariant pre remember body invariant post"),
    (:broken_on_entry, "invariant"),
    (:interrupted_earlier, "invariant"),
    (:bad_argument, "invariant pre"),
    (:breaks_invariant, "invariant pre remember body invariant"),
    (:bad_result, "invariant pre remember body invariant post"),
    (:gives_up, "invariant pre remember body invariant"),
    (:breaks_and_gives_up, "invariant pre remember body invariant"),
    (:breaks_and_meets_violation, "invariant pre remember body"),
  )

  call_with(fault) catch _ {}
  expect Trace.ran.calls.map(call => call.args.step).join(" ") == steps
}

fn report(fault: Fault) -> Text {
  call_with(fault) catch problem {
    return match problem {
      Violation(violation) => "{violation}"
      GaveUp(_) => "gave up"
    }
  }

  "kept"
}

test report {
  :no_fault                   => "kept"
  :broken_on_entry            => "bank broke a promise to teller at account > method withdraw: invariant solvent isn't met on entry"
  :interrupted_earlier        => "teller broke a promise to bank at account > method withdraw > argument approve: postcondition signed isn't met"
  :bad_argument               =>
    "teller broke a promise to bank at account > method withdraw: precondition positive isn't met"
  :breaks_invariant           =>
    "bank broke a promise to teller at account > method withdraw: invariant solvent isn't met"
  :bad_result                 =>
    "bank broke a promise to teller at account > method withdraw: postcondition paid_out isn't met"
  :gives_up                   => "gave up"
  :breaks_and_gives_up        =>
    "bank broke a promise to teller at account > method withdraw: invariant solvent isn't met"
  :breaks_and_meets_violation => "teller broke a promise to bank at account > method withdraw > argument approve: postcondition signed isn't met"
}

// Two methods that are interrupted halfway by their callback. They differ only in its type.
fn with_declared<E>(edit object: Guarded<Text, Bool>, callback: fn() fails Violation | E)
    fails Violation | E {
  object.call(
    Method { name: "withdraw" },
    (),
    (_, ok) => ok,
    (edit is_sound, _) => {
      is_sound = false
      callback()
    },
  )
}

fn with_opaque<E>(edit object: Guarded<Text, Bool>, callback: fn() fails E) fails Violation | E {
  object.call(
    Method { name: "withdraw" },
    (),
    (_, ok) => ok,
    (edit is_sound, _) => {
      is_sound = false
      callback()
    },
  )
}

// No code can look inside an E, so a violation in one counts as an ordinary failure.
test "a violation only comes ahead of the invariant if the callback's type lists it" {
  var first = open_account(), second = open_account()
  expect with_declared(edit first, bad_approval) fails Violation { culprit: "teller", .. }
  expect with_opaque(edit second, bad_approval) fails Violation {
    culprit: "bank",
    promise: :invariant,
    ..,
  }

  // The same goes for later calls.
  expect with_declared(edit first, bad_approval) fails Violation { culprit: "teller", .. }
  expect with_opaque(edit second, bad_approval) fails Violation {
    culprit: "bank",
    promise: :invariant_on_entry,
    ..,
  }
}
