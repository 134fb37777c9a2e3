part of contracts

// A contract on a value that can be checked all at once.
pub data Value<Rule> { place: Place, meets: Condition<Rule> }

// Returns the value if it meets the contract, and otherwise blames whoever supplied it.
pub fn Value.check<Rule: Shown, T, E>(
  self,
  parties: Parties,
  take value: T,
  holds: readonly fn(Rule, T) -> Bool fails Violation | E,
  show: readonly fn(T) -> Text? = hidden,
) -> T fails Violation | E {
  if @meets.unmet_part(rule => holds(rule, value)) is some(unmet) {
    fail blame(parties, @place, :value, unmet, Evidence { value: show(value) })
  }

  value
}
