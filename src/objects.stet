part of contracts

// A contract on a stateful object. Its supplier owes `invariant` whenever no method is running.
pub data Object<Invariant = NoRule> { place: Place, invariant: Condition<Invariant> = :always }

// A contract on one of an object's methods. It has no place of its own, since its roles are always
// those of the object that it's called on.
pub data Method<Pre = NoRule, Post = NoRule> {
  name: Text,
  requires: Condition<Pre> = :always,
  ensures: Condition<Post> = :always,
}

// What a method's postcondition is about. `before` is what `remember` kept of the prior state.
pub data Transition<Before, State, Argument, Result> {
  before: read Before,
  after: read State,
  argument: read Argument,
  result: read Result,
}

// An object's state, under its contract. Only a checked call can edit the state, which is what
// makes it fair to blame the supplier for a broken invariant.
pub type Guarded<Invariant, State> {
  pub readonly contract: Object<Invariant>,
  pub readonly parties: Parties,
  pub readonly state: State,
  // The violation that stopped the last body to run, until a call finds the invariant met.
  pub readonly interruption: Violation? = none,
}

// Puts a state under the contract, provided that it starts out meeting the invariant.
pub fn Object.guard<Invariant: Copy + Shown, State, E>(
  self,
  parties: Parties,
  take state: State,
  sound: readonly fn(Invariant, State) -> Bool fails Violation | E = no_rules,
  show: readonly fn(State) -> Text? = hidden,
) -> Guarded<Invariant, State> fails Violation | E {
  if @invariant.unmet_part(rule => sound(rule, state)) is some(unmet) {
    fail blame(parties, @place, :invariant, unmet, Evidence { state: show(state) })
  }

  Guarded { contract: self, parties, state }
}

// Ends the checking, and gives the state back.
pub fn Guarded.into_state(take self) -> State { take @state }

// Two ways to remember the prior state: keep nothing, which is the default, or keep all of it.
pub fn no_snapshot<State>(_state: State) {}
pub fn snapshot<State: Copy>(state: State) -> State { state }

// Runs `body` on the state. It checks the invariant and the precondition first, and the invariant
// and the postcondition afterward. So neither evaluator is ever shown a broken state, over which it
// might panic, or blame the wrong party.
//
// Nothing is rolled back, and an object that's left broken refuses further calls. If a violation
// stopped the body that left it so, they fail with that violation. Otherwise they blame its
// supplier.
pub fn Guarded.call<Invariant: Shown, State, Pre: Shown, Post: Shown, Argument, Before: Owned, Result: Owned, E>(
  edit self,
  method: Method<Pre, Post>,
  argument: Argument,
  sound: readonly fn(Invariant, State) -> Bool fails Violation | E = no_rules,
  pre: readonly fn(Pre, State, Argument) -> Bool fails Violation | E = no_rules_of_two,
  remember: readonly fn(State) -> Before = no_snapshot,
  post: readonly fn(Post, Transition<Before, State, Argument, Result>) -> Bool fails Violation | E =
    no_rules,
  body: fn(edit State, Argument) -> Result fails Violation | E,
  show_argument: readonly fn(Argument) -> Text? = hidden,
  show_result: readonly fn(Result) -> Text? = hidden,
  show_state: readonly fn(State) -> Text? = hidden,
) -> Result fails Violation | E {
  @check_invariant(method.name, :invariant_on_entry, sound, show_state)

  // The state is sound, so no earlier violation can excuse later damage. Testing first is faster.
  if @interruption is not none { @interruption = none }
  if method.requires.unmet_part(rule => pre(rule, @state, argument)) is some(unmet) {
    evidence = Evidence { argument: show_argument(argument), state: show_state(@state) }
    fail blame(@parties, @contract.place.method(method.name), :precondition, unmet, evidence)
  }

  before = remember(@state)
  returned = body(edit @state, argument) catch problem {
    // A method owes the invariant even when it fails. But if a violation stopped it, as when a
    // callback misbehaved, that came first and is the one to report.
    if problem is Violation(violation) {
      @interruption = violation
    } else {
      @check_invariant(method.name, :invariant, sound, show_state)
    }

    fail problem
  }

  @check_invariant(method.name, :invariant, sound, show_state)
  transition = Transition { before, after: @state, argument, result: returned }
  if method.ensures.unmet_part(rule => post(rule, transition)) is some(unmet) {
    evidence = Evidence {
      argument: show_argument(argument),
      result: show_result(returned),
      state: show_state(@state),
    }

    fail blame(@parties, @contract.place.method(method.name), :postcondition, unmet, evidence)
  }

  returned
}

fn Guarded.check_invariant<Invariant: Shown, State, E>(
  self,
  method_name: Str,
  promise: Promise,
  holds: readonly fn(Invariant, State) -> Bool fails Violation | E,
  show: readonly fn(State) -> Text?,
) fails Violation | E {
  if @contract.invariant.unmet_part(rule => holds(rule, @state)) is some(unmet) {
    if @interruption is some(violation) { fail violation }
    evidence = Evidence { state: show(@state) }
    fail blame(@parties, @contract.place.method(method_name), promise, unmet, evidence)
  }
}
