part of contracts

// Where monitors keep what they know. Provide it around all of their uses, by
// `with Monitors = Ledgers() { … }`.
//
// It's a port because a plugin may be handed several callbacks, or run them in tasks, and those
// couldn't all edit one variable.
pub locked port Monitors = Ledgers

// A ledger for each monitor. Only a Monitor has the key to one. The operations on `excuses` are in
// excuses.stet.
pub port type Ledgers { by_key: Map<tasks.Notify, Ledger> = Map(), excuses: Excuses = Excuses {} }

pub fn Ledgers.new() -> Ledgers { Ledgers {} }

internal type Ledger {
  internal readonly violations: List<Violation> = [],
  // When a check last failed with each violation, by the tally's clock.
  last_failed: Map<Violation, Int> = Map(),
  internal readonly tally: Tally,
}
  claim @tally.provider_total == @violations.count(each => each.role is :provider)
  claim @tally.client_total == @violations.count(each => each.role is :client)
  claim every _, time in @last_failed { time <= @tally.clock }

// A ledger's numbers, which are cheap to read however long its record is.
internal data Tally {
  limit: Size?,
  provider_total: Size = 0,
  client_total: Size = 0,
  forgiven: Size = 0,  // The provider's total when it was last readmitted.
  clock: Int = 0,      // Ticks each time that a check finds or repeats a violation.
}

internal fn Tally.is_shut_out(self) -> Bool {
  @limit is some(limit) and @provider_total - @forgiven >= limit
}

internal fn Ledger.new(limit: Size?) -> Ledger { Ledger { tally: Tally { limit } } }

internal fn Ledger.record(edit self, violation: Violation) {
  claim @violations == old @violations + [violation]
  claim @tally.limit == old @tally.limit and @tally.forgiven == old @tally.forgiven

  @note_failure(violation)
  @violations.push(violation)
  match violation.role {
    :provider => @tally.provider_total += 1
    :client => @tally.client_total += 1
  }
}

internal fn Ledger.note_failure(edit self, violation: Violation) {
  @tally.clock += 1
  @last_failed[violation] = @tally.clock
}

internal fn Ledger.has_failed_with(self, violation: Violation, since: Int) -> Bool {
  @last_failed.get(violation) is some(time) and time > since
}

internal fn Ledger.readmit(edit self) { @tally.forgiven = @tally.provider_total }

// The operations fail with this and leave the panic to their caller, since one under the lock would
// end the whole process.
internal data UnknownMonitor {}

internal fn Ledgers.open(edit self, key: tasks.Notify, limit: Size?) {
  @by_key[key] = Ledger(limit)
}

internal fn Ledgers.violations(self, key: tasks.Notify) -> List<Violation> fails UnknownMonitor {
  @by_key.get(key)?.violations else fail UnknownMonitor {}
}

internal fn Ledgers.tally(self, key: tasks.Notify) -> Tally fails UnknownMonitor {
  @by_key.get(key)?.tally else fail UnknownMonitor {}
}

internal fn Ledgers.record(edit self, key: tasks.Notify, violation: Violation)
    fails UnknownMonitor {
  edit ledger = @by_key.get(key) else fail UnknownMonitor {}
  ledger.record(violation)
}

internal fn Ledgers.note_failure(edit self, key: tasks.Notify, violation: Violation)
    fails UnknownMonitor {
  edit ledger = @by_key.get(key) else fail UnknownMonitor {}
  ledger.note_failure(violation)
}

internal fn Ledgers.has_failed_with(
  self,
  key: tasks.Notify,
  violation: Violation,
  since: Int,
) -> Bool fails UnknownMonitor {
  ledger = @by_key.get(key) else fail UnknownMonitor {}
  ledger.has_failed_with(violation, since)
}

internal fn Ledgers.readmit(edit self, key: tasks.Notify) fails UnknownMonitor {
  edit ledger = @by_key.get(key) else fail UnknownMonitor {}
  ledger.readmit()
}
