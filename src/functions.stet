part of contracts

// A contract on a function or a callback. Its caller owes `requires`, and its supplier `ensures`.
pub data Function<Pre = NoRule, Post = NoRule> {
  place: Place,
  requires: Condition<Pre> = :always,
  ensures: Condition<Post> = :always,
}

// Returns `body(argument)`, checking the argument first and the result afterward. Pass several
// arguments as a tuple or a record.
//
// A failure of the body passes through as it is, and there's then no result to check. So a
// violation in a callback keeps its culprit on the way out.
pub fn Function.call<Pre: Shown, Post: Shown, Argument, Result, E>(
  self,
  parties: Parties,
  argument: Argument,
  pre: readonly fn(Pre, Argument) -> Bool fails Violation | E = no_rules,
  post: readonly fn(Post, Argument, Result) -> Bool fails Violation | E = no_rules_of_two,
  body: fn(Argument) -> Result fails Violation | E,
  show_argument: readonly fn(Argument) -> Text? = hidden,
  show_result: readonly fn(Result) -> Text? = hidden,
) -> Result fails Violation | E {
  check = Check { watcher: Unmonitored {}, parties, contract_place: @place }
  check.call(self, argument, pre, post, body, show_argument, show_result, default: none)
}

// `Function.call`, under this monitor.
//
// Where this call would be refused because the provider is shut out, it returns `default` instead,
// if that meets the postcondition. The caller still owes the precondition. A refusal that comes out
// of the body or an evaluator still passes through.
pub fn Monitor.call<Pre: Shown, Post: Shown, Argument, Result, E>(
  self,
  contract: Function<Pre, Post>,
  argument: Argument,
  pre: readonly fn(
    Pre,
    Argument,
  ) -> Bool fails Violation | Unconfirmed | ShutOut | E allowing Monitoring = no_rules,
  post: readonly fn(
    Post,
    Argument,
    Result,
  ) -> Bool fails Violation | Unconfirmed | ShutOut | E allowing Monitoring = no_rules_of_two,
  body: fn(Argument) -> Result fails Violation | Unconfirmed | ShutOut | E,
  show_argument: readonly fn(Argument) -> Text? = hidden,
  show_result: readonly fn(Result) -> Text? = hidden,
  take default: Result? = none,
) -> Result fails Violation | Unconfirmed | ShutOut | E uses Monitors {
  check = Check { watcher: self, parties: @parties, contract_place: contract.place }
  check.call(contract, argument, pre, post, body, show_argument, show_result, default)
}

fn Check.call<W: Watcher, Pre: Shown, Post: Shown, Argument, Result, E>(
  self,
  contract: Function<Pre, Post>,
  argument: Argument,
  pre: readonly fn(Pre, Argument) -> Bool fails Violation | W.Failure | E allowing Monitoring,
  post: readonly fn(
    Post,
    Argument,
    Result,
  ) -> Bool fails Violation | W.Failure | E allowing Monitoring,
  body: fn(Argument) -> Result fails Violation | W.Failure | E,
  show_argument: readonly fn(Argument) -> Text?,
  show_result: readonly fn(Result) -> Text?,
  take default: Result?,
) -> Result fails Violation | W.Failure | E {
  // A default is judged by `post`, which may rely on the precondition.
  if default is none { @admit() }
  if @unmet_part(contract.requires, rule => pre(rule, argument)) is some(unmet) {
    fail @accuse(:precondition, unmet, Evidence { argument: show_argument(argument) })
  }

  // The provider may have been shut out while `pre` ran, or before that if there's a default.
  @admit() catch refusal {
    return @usable_default(contract.ensures, argument, post, default) else fail refusal
  }

  returned = @run(() => body(argument))
  if @unmet_part(contract.ensures, rule => post(rule, argument, returned)) is some(unmet) {
    evidence = Evidence { argument: show_argument(argument), result: show_result(returned) }
    fail @accuse(:postcondition, unmet, evidence)
  }

  returned
}

// The default, unless it breaks the postcondition. That's no offense, since it never passed from
// one party to the other.
fn Check.usable_default<W: Watcher, Post, Argument, Result, E>(
  self,
  ensures: Condition<Post>,
  argument: Argument,
  post: readonly fn(
    Post,
    Argument,
    Result,
  ) -> Bool fails Violation | W.Failure | E allowing Monitoring,
  take default: Result?,
) -> Result? fails Violation | W.Failure | E {
  from default

  value = try take default
  if not @is_met_excusing_supplier(ensures, rule => post(rule, argument, value)) { return none }
  some(value)
}
