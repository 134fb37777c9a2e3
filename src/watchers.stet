part of contracts

// What a check needs of its monitor. Each check is written once, for either kind of watcher, and
// one that's unmonitored needs no port.
internal trait Watcher: Copy + Owned {
  type Failure
  const keeps_record: Bool

  // Fails if the code that's supplied at `contract_place` mustn't be started.
  admit(self, contract_place: Place, place: pure fn() -> Place) fails Self.Failure

  // A check is about to fail with this violation, which is a new offense unless it's excused.
  record(self, violation: Violation)

  // A check is about to fail with this violation, for an offense that was already reported.
  note_repeat(self, violation: Violation)

  // Runs `evaluate`. What this watcher's checks find against `role` inside it is no offense (see
  // excuses.stet).
  excusing<E>(self, role: Role, evaluate: fn() -> Bool fails E) -> Bool fails E

  now(self) -> Int

  // Fails if the check at `place` mustn't pass on this report, from code that began at `since`.
  confirm(self, report: Violation, since: Int, place: pure fn() -> Place) fails Self.Failure
}

// Stands in for the monitor of a check that has none.
pub type Unmonitored {}

Unmonitored is Equal

pub Unmonitored is Watcher {
  keeps_record = false

  fn admit(self, _contract_place: Place, _place: pure fn() -> Place) fails nothing {}
  fn record(self, _violation: Violation) {}
  fn note_repeat(self, _violation: Violation) {}
  fn excusing<E>(self, _role: Role, evaluate: fn() -> Bool fails E) -> Bool fails E { evaluate() }
  fn now(self) -> Int { 0 }
  fn confirm(self, _report: Violation, _since: Int, _place: pure fn() -> Place) fails nothing {}
}
