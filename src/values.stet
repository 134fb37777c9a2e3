part of contracts

// A contract on a value that can be checked all at once.
pub data Value<Rule> { place: Place, meets: Condition<Rule> }

// Returns the value if it meets the contract, and otherwise blames whoever supplied it.
pub fn Value.check<Rule: Shown, T, E>(
  self,
  parties: Parties,
  take value: T,
  holds: readonly fn(Rule, T) -> Bool fails Violation | E,
  show: readonly fn(T) -> Text? = hidden,
) -> T fails Violation | E {
  check = Check { watcher: Unmonitored {}, parties, contract_place: @place }
  check.value(self, value, holds, show)
}

// `Value.check`, under this monitor.
pub fn Monitor.check<Rule: Shown, T, E>(
  self,
  contract: Value<Rule>,
  take value: T,
  holds: readonly fn(
    Rule,
    T,
  ) -> Bool fails Violation | Unconfirmed | ShutOut | E allowing Monitoring,
  show: readonly fn(T) -> Text? = hidden,
) -> T fails Violation | Unconfirmed | ShutOut | E uses Monitors {
  check = Check { watcher: self, parties: @parties, contract_place: contract.place }
  check.value(contract, value, holds, show)
}

fn Check.value<W: Watcher, Rule: Shown, T, E>(
  self,
  contract: Value<Rule>,
  take value: T,
  holds: readonly fn(Rule, T) -> Bool fails Violation | W.Failure | E allowing Monitoring,
  show: readonly fn(T) -> Text?,
) -> T fails Violation | W.Failure | E {
  from value

  if @unmet_part(contract.meets, rule => holds(rule, value)) is some(unmet) {
    fail @accuse(:value, unmet, Evidence { value: show(value) })
  }

  value
}
