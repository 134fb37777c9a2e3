part of contracts

// What a contract asks of something. A Rule only names a test, and is usually a variant of the
// user's, such as `type SizeRule = non_empty | at_most(Int)`.
//
// Parts are evaluated from left to right, and only until the answer is known. So a rule can take
// for granted the ones before it in an `all_of`, and the premise of a `when`.
pub type Condition<Rule> =
  | always
  | rule(Rule)
  | all_of(List<Condition<Rule>>)
  | any_of(List<Condition<Rule>>)
  | opposite(Condition<Rule>)
  | when(Condition<Rule>, Condition<Rule>)  // If the first is met, the second has to be.

// The rule type of a condition that a contract leaves out. Its evaluator can be left out too, while
// leaving out the evaluator for any other rule type doesn't compile.
pub type NoRule = no_rule

// The default evaluators, for a rule about one thing or about two.
pub fn no_rules<A>(_rule: NoRule, _a: A) -> Bool { true }
pub fn no_rules_of_two<A, B>(_rule: NoRule, _a: A, _b: B) -> Bool { true }

// The condition that all of these rules hold.
pub fn rules<Rule: Copy>(required: [Rule]) -> Condition<Rule> {
  claim every truths: List<Rule> {
    result.is_met(truths) == every rule in required { is_among(rule, truths) }
  }

  :all_of(required.map(rule => Condition.rule(rule)))
}

// Returns the part that's to blame if the condition isn't met, and none if it is. That's the first
// unmet part of an `all_of`, or the consequence of a `when`. No single part of an `any_of` or an
// `opposite` is at fault, so those are returned whole.
pub fn Condition.unmet_part<Rule, E>(
  self,
  holds: readonly fn(Rule) -> Bool fails E allowing Monitoring,
) -> read Condition<Rule>? fails E {
  from self
  claim if self is :always { succeeds and result is none }

  // It only fails as the evaluator does.
  claim if fails problem {
    any rule: Rule { holds(rule) fails raised and identical(raised, problem) }
  }

  // If evaluating any of `traps` would fail, this fails just when one of them is needed.
  claim every truths: List<Rule>, traps: List<Rule> {
    if (every rule: Rule {
      if is_among(rule, traps) {
        holds(rule) fails
      } else {
        holds(rule) returns is_among(rule, truths)
      }
    }) {
      fails == @needs_any(traps, truths) and if succeeds { (result is none) == @is_met(truths) }
    }
  }

  claim every truths: List<Rule> {
    if (every rule: Rule { holds(rule) returns is_among(rule, truths) }) {
      succeeds
        and (result is none) == @is_met(truths)
        and if result is some(unmet) { identical(unmet, @part_at_fault(truths)) }
    }
  }

  match self {
    :always => none
    :rule(rule) => if holds(rule) { none } else { self }
    :all_of(parts) => {
      for part in parts {
        if part.unmet_part(holds) is some(unmet) { return unmet }
      }

      none
    }
    :any_of(parts) => {
      for part in parts {
        if part.unmet_part(holds) is none { return none }
      }

      self
    }
    :opposite(inner) => if inner.unmet_part(holds) is none { self } else { none }
    :when(premise, consequence) => {
      if premise.unmet_part(holds) is none { consequence.unmet_part(holds) } else { none }
    }
  }
}

Condition<Rule: Shown> is Shown {
  fn text(self) -> Text {
    match self {
      :always => "always"
      :rule(rule) => "{rule}"
      :all_of(parts) => "all_of({parts.map(part => "{part}").join(", ")})"
      :any_of(parts) => "any_of({parts.map(part => "{part}").join(", ")})"
      :opposite(inner) => "opposite({inner})"
      :when(premise, consequence) => "when({premise}, {consequence})"
    }
  }
}

// What a condition means in Boolean logic, if `truths` are the rules that hold.
pub spec fn Condition.is_met(self, truths: [Rule]) -> Bool {
  match self {
    :always => true
    :rule(rule) => is_among(rule, truths)
    :all_of(parts) => every part in parts { part.is_met(truths) }
    :any_of(parts) => any part in parts { part.is_met(truths) }
    :opposite(inner) => not inner.is_met(truths)
    :when(premise, consequence) => not premise.is_met(truths) or consequence.is_met(truths)
  }
}

// The part that a report should name, if the condition isn't met.
pub spec fn Condition.part_at_fault(self, truths: [Rule]) -> Condition<Rule> {
  // Nobody is accused over a part that they kept.
  claim if not @is_met(truths) { not result.is_met(truths) }

  match self {
    :all_of(parts) => {
      first = parts.find_where(part => not part.is_met(truths)) else return self
      parts[first].part_at_fault(truths)
    }
    :when(_, consequence) => consequence.part_at_fault(truths)
    :always | :rule(_) | :any_of(_) | :opposite(_) => self
  }
}

// Whether one of `wanted` has to be evaluated, going from left to right until the answer is known.
pub spec fn Condition.needs_any(self, wanted: [Rule], truths: [Rule]) -> Bool {
  match self {
    :always => false
    :rule(rule) => is_among(rule, wanted)
    :all_of(parts) => any at in 0..parts.size {
      parts[at].needs_any(wanted, truths)
        and every earlier in 0..at { parts[earlier].is_met(truths) }
    }
    :any_of(parts) => any at in 0..parts.size {
      parts[at].needs_any(wanted, truths)
        and every earlier in 0..at { not parts[earlier].is_met(truths) }
    }
    :opposite(inner) => inner.needs_any(wanted, truths)
    :when(premise, consequence) => premise.needs_any(wanted, truths)
      or (premise.is_met(truths) and consequence.needs_any(wanted, truths))
  }
}

// A Rule needn't have `==`, so this can't use `has`.
spec fn is_among<Rule>(rule: Rule, truths: [Rule]) -> Bool {
  any truth in truths { identical(truth, rule) }
}
