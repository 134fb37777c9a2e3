part of contracts

// The rule type of a condition that a contract leaves out. Its evaluator can be left out too, while
// leaving out the evaluator for any other rule type doesn't compile.
pub type NoRule = no_rule

// The default evaluators, for a rule about one thing or about two.
pub fn no_rules<A>(_rule: NoRule, _a: A) -> Bool { true }
pub fn no_rules_of_two<A, B>(_rule: NoRule, _a: A, _b: B) -> Bool { true }

// A contract on a function or a callback. Its caller owes `requires`, and its supplier `ensures`.
pub data Function<Pre = NoRule, Post = NoRule> {
  place: Place,
  requires: Condition<Pre> = :always,
  ensures: Condition<Post> = :always,
}

// Returns `body(argument)`, checking the argument first and the result afterward. Pass several
// arguments as a tuple or a record.
//
// A failure of the body passes through as it is, and there's then no result to check. So a
// violation in a callback keeps its culprit on the way out.
pub fn Function.call<Pre: Shown, Post: Shown, Argument, Result, E>(
  self,
  parties: Parties,
  argument: Argument,
  pre: readonly fn(Pre, Argument) -> Bool fails Violation | E = no_rules,
  post: readonly fn(Post, Argument, Result) -> Bool fails Violation | E = no_rules_of_two,
  body: fn(Argument) -> Result fails Violation | E,
  show_argument: readonly fn(Argument) -> Text? = hidden,
  show_result: readonly fn(Result) -> Text? = hidden,
) -> Result fails Violation | E {
  if @requires.unmet_part(rule => pre(rule, argument)) is some(unmet) {
    fail blame(parties, @place, :precondition, unmet, Evidence {
      argument: show_argument(argument),
    })
  }

  returned = body(argument)
  if @ensures.unmet_part(rule => post(rule, argument, returned)) is some(unmet) {
    evidence = Evidence { argument: show_argument(argument), result: show_result(returned) }
    fail blame(parties, @place, :postcondition, unmet, evidence)
  }

  returned
}
