part of contracts

// A contract on a stateful object. Its supplier owes `invariant` whenever no method is running.
pub data Object<Invariant = NoRule> { place: Place, invariant: Condition<Invariant> = :always }

// A contract on one of an object's methods. It has no place of its own, since its roles are always
// those of the object that it's called on.
pub data Method<Pre = NoRule, Post = NoRule> {
  name: Text,
  requires: Condition<Pre> = :always,
  ensures: Condition<Post> = :always,
}

// What a method's postcondition is about. `before` is what `remember` kept of the prior state.
pub data Transition<Before, State, Argument, Result> {
  before: read Before,
  after: read State,
  argument: read Argument,
  result: read Result,
}

// An object's state, under its contract. Only a checked call can edit the state, which is what
// makes it fair to blame the supplier for a broken invariant.
pub type Guarded<Invariant, State, W: Watcher = Unmonitored> {
  pub readonly contract: Object<Invariant>,
  pub readonly parties: Parties,
  pub readonly state: State,
  // The violation that stopped the last body to run, until a call finds the invariant met. It alone
  // decides who's blamed for damage, which is the supplier's own if there's none.
  pub readonly interruption: Violation? = none,
  internal watcher: W,
  // Its monitor has been told of the supplier's own damage, and no call has found the invariant met
  // since. This changes no report, and only keeps one from being recorded again.
  internal is_damage_recorded: Bool = false,
}

Guarded is Equal

// Puts a state under the contract, provided that it starts out meeting the invariant.
pub fn Object.guard<Invariant: Copy + Shown, State, E>(
  self,
  parties: Parties,
  take state: State,
  sound: readonly fn(Invariant, State) -> Bool fails Violation | E = no_rules,
  show: readonly fn(State) -> Text? = hidden,
) -> Guarded<Invariant, State> fails Violation | E {
  check = Check { watcher: Unmonitored {}, parties, contract_place: @place }
  check.first_state(self, state, sound, show)
  Guarded { contract: self, parties, state, watcher: Unmonitored {} }
}

// `Object.guard`, for an object that's under this monitor from now on.
pub fn Monitor.guard<Invariant: Copy + Shown, State, E>(
  self,
  contract: Object<Invariant>,
  take state: State,
  sound: readonly fn(
    Invariant,
    State,
  ) -> Bool fails Violation | Unconfirmed | ShutOut | E allowing Monitoring = no_rules,
  show: readonly fn(State) -> Text? = hidden,
) -> Guarded<Invariant, State, Monitor> fails Violation | Unconfirmed | ShutOut | E uses Monitors {
  check = Check { watcher: self, parties: @parties, contract_place: contract.place }
  check.first_state(contract, state, sound, show)
  Guarded { contract, parties: @parties, state, watcher: self }
}

fn Check.first_state<W: Watcher, Invariant: Shown, State, E>(
  self,
  contract: Object<Invariant>,
  state: State,
  sound: readonly fn(Invariant, State) -> Bool fails Violation | W.Failure | E allowing Monitoring,
  show: readonly fn(State) -> Text?,
) fails Violation | W.Failure | E {
  if @unmet_part(contract.invariant, rule => sound(rule, state)) is some(unmet) {
    fail @accuse(:invariant, unmet, Evidence { state: show(state) })
  }
}

// Ends the checking, and gives the state back.
pub fn Guarded.into_state(take self) -> State { take @state }

// Two ways to remember the prior state: keep nothing, which is the default, or keep all of it.
pub fn no_snapshot<State>(_state: State) {}
pub fn snapshot<State: Copy>(state: State) -> State { state }

// Runs `body` on the state. It checks the invariant and the precondition first, and the invariant
// and the postcondition afterward. So neither evaluator is ever shown a broken state, over which it
// might panic, or blame the wrong party.
//
// Nothing is rolled back, and an object that's left broken refuses further calls. If a violation
// stopped the body that left it so, they fail with that violation, even if `sound` finds the damage
// by a check of its own. Otherwise they blame its supplier.
pub fn Guarded.call<Invariant: Shown, State, W: Watcher, Pre: Shown, Post: Shown, Argument, Before: Owned, Result: Owned, E>(
  edit self,
  method: Method<Pre, Post>,
  argument: Argument,
  sound: readonly fn(Invariant, State) -> Bool fails Violation | W.Failure | E allowing Monitoring =
    no_rules,
  pre: readonly fn(
    Pre,
    State,
    Argument,
  ) -> Bool fails Violation | W.Failure | E allowing Monitoring = no_rules_of_two,
  remember: readonly fn(State) -> Before = no_snapshot,
  post: readonly fn(
    Post,
    Transition<Before, State, Argument, Result>,
  ) -> Bool fails Violation | W.Failure | E allowing Monitoring = no_rules,
  body: fn(edit State, Argument) -> Result fails Violation | W.Failure | E,
  show_argument: readonly fn(Argument) -> Text? = hidden,
  show_result: readonly fn(Result) -> Text? = hidden,
  show_state: readonly fn(State) -> Text? = hidden,
) -> Result fails Violation | W.Failure | E {
  check = Check {
    watcher: @watcher,
    parties: @parties,
    contract_place: @contract.place,
    method_name: method.name,
  }

  check.admit()
  if @find_damage(check, :invariant_on_entry, sound, show_state) is some(violation) {
    fail @note_damage(violation)
  }

  // The state is sound, so no earlier violation can excuse later damage. Testing first is faster.
  if @interruption is not none { @interruption = none }
  @is_damage_recorded = false
  if check.unmet_part(method.requires, rule => pre(rule, @state, argument)) is some(unmet) {
    evidence = Evidence { argument: show_argument(argument), state: show_state(@state) }
    fail check.accuse(:precondition, unmet, evidence)
  }

  before = remember(@state)
  check.admit()  // The provider may have been shut out while the evaluators ran.
  returned = check.run(() => body(edit @state, argument)) catch problem {
    // A method owes the invariant even when it fails. But if a violation stopped it, as when a
    // callback misbehaved, that came first and is the one to report.
    if problem is Violation(violation) {
      @interruption = violation
    } else if @find_damage(check, :invariant, sound, show_state) is some(violation) {
      fail @note_damage(violation)
    }

    fail problem
  }

  if @find_damage(check, :invariant, sound, show_state) is some(violation) {
    fail @note_damage(violation)
  }

  transition = Transition { before, after: @state, argument, result: returned }
  if check.unmet_part(method.ensures, rule => post(rule, transition)) is some(unmet) {
    evidence = Evidence {
      argument: show_argument(argument),
      result: show_result(returned),
      state: show_state(@state),
    }

    fail check.accuse(:postcondition, unmet, evidence)
  }

  returned
}

// The violation to fail with, if the invariant is unmet. This leaves the edit to `note_damage`,
// since `check` borrows from the object.
fn Guarded.find_damage<Invariant: Shown, State, W: Watcher, E>(
  self,
  check: Check<W>,
  promise: Promise,
  holds: readonly fn(Invariant, State) -> Bool fails Violation | W.Failure | E allowing Monitoring,
  show: readonly fn(State) -> Text?,
) -> Violation? fails Violation | W.Failure | E {
  finding = check.judge(@contract.invariant, @interruption, rule => holds(rule, @state))
  check.enforce(finding, unmet => {
    evidence = Evidence { state: show(@state) }
    if @is_damage_recorded {
      check.repeat(blame(@parties, check.place(), promise, unmet, evidence))
    } else {
      check.accuse(promise, unmet, evidence)
    }
  }) catch violation {
    return violation
  }

  none
}

// Notes that a call is failing over damage, and hands its violation back. An object with no monitor
// notes nothing, since it has no record, and has to stay equal to its copy when it's found broken.
fn Guarded.note_damage(edit self, take violation: Violation) -> Violation {
  if W.keeps_record and @interruption is none { @is_damage_recorded = true }
  violation
}
