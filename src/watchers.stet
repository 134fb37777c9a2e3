part of contracts

// What a check needs of its monitor. Each check is written once, for either kind of watcher, and
// one that's unmonitored needs no port.
trait Watcher: Copy + Owned {
  // A check is about to fail with this violation, which is a new offense.
  record(self, violation: Violation)
}

// Stands in for the monitor of a check that has none.
pub type Unmonitored {}

Unmonitored is Equal

pub Unmonitored is Watcher {
  fn record(self, _violation: Violation) {}
}

// One checked call that's under way.
type Check<W: Watcher> { watcher: read W, parties: read Parties, place: read Place }

// Reports a new offense.
fn Check.accuse(self, promise: Promise, unmet: any Shown, take evidence: Evidence) -> Violation {
  violation = blame(@parties, @place, promise, unmet, evidence)
  @watcher.record(violation)
  violation
}
