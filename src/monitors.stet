part of contracts

// Watches the checks between one pair of parties. It's a handle, so each copy is the same monitor.
// Whoever has one can add to its record, so don't give it to a party that you don't trust.
pub type Monitor { pub readonly parties: Parties, key: tasks.Notify }

Monitor is Equal

// With a limit, the provider is shut out while it has at least that many violations since it was
// last admitted.
pub fn Monitor.new(parties: Parties, limit: Size? = none) -> Monitor uses Monitors, tasks {
  // With a counter for a key, a plugin could get the same one from Ledgers of its own.
  key = tasks.Notify.new()
  Monitors.open(key, limit)
  Monitor { parties, key }
}

// A copy of the whole record, which has each offense once, in the order that they were found. A
// violation that was excused, or that repeats an earlier report, isn't an offense.
pub fn Monitor.violations(self) -> List<Violation> uses Monitors {
  Monitors.violations(@key) catch _ { out_of_scope() }
}

// How many of the violations in the record blame this role.
pub fn Monitor.total(self, role: Role) -> Size uses Monitors {
  match role {
    :provider => @tally().provider_total
    :client => @tally().client_total
  }
}

pub fn Monitor.is_shut_out(self) -> Bool uses Monitors { @tally().is_shut_out() }

// Starts the provider's count toward the limit again. The record and the totals stay.
pub fn Monitor.readmit(self) uses Monitors {
  Monitors.readmit(@key) catch _ { out_of_scope() }
}

fn Monitor.tally(self) -> Tally {
  Monitors.tally(@key) catch _ { out_of_scope() }
}

// A violation came out of the code that the check at `place` ran, but none of its monitor's checks
// failed with it meanwhile. This blames nobody.
pub type Unconfirmed { pub readonly place: Place, pub readonly report: Violation }

pub Unconfirmed is Shown {
  fn text(self) -> Text {
    claim is_one_plain_line(result)

    on_one_line("unconfirmed report at {@place}: {@report}")
  }
}

// The call or the pull at `place` was refused. This blames nobody.
pub type ShutOut { pub readonly provider: Text, pub readonly place: Place }

pub ShutOut is Shown {
  fn text(self) -> Text {
    claim is_one_plain_line(result)

    on_one_line("{@provider} is shut out at {@place}")
  }
}

// Lets an evaluator make monitored checks of its own, though it's `readonly`.
pub type Monitoring {}

fn out_of_scope() -> never {
  panic("a monitor was used outside the `with Monitors` that it was made in")
}

pub Monitor is Watcher {
  keeps_record = true

  fn admit(self, contract_place: Place, place: pure fn() -> Place) fails ShutOut uses Monitors {
    if contract_place.supplier() is :provider and @is_shut_out() {
      fail ShutOut { provider: @parties.provider, place: place() }
    }
  }

  fn record(self, violation: Violation) as Monitoring uses Monitors {
    if @is_excusing(violation.role) {
      // The checks that it passes through still have to confirm it.
      Monitors.note_failure(@key, violation) catch _ { out_of_scope() }
    } else {
      Monitors.record(@key, violation) catch _ { out_of_scope() }
    }
  }

  fn note_repeat(self, violation: Violation) as Monitoring uses Monitors {
    Monitors.note_failure(@key, violation) catch _ { out_of_scope() }
  }

  fn excusing<E>(self, role: Role, evaluate: fn() -> Bool fails E) -> Bool fails E uses Monitors {
    @run_excusing(role, evaluate)
  }

  fn now(self) -> Int uses Monitors { @tally().clock }

  fn confirm(self, report: Violation, since: Int, place: pure fn() -> Place) fails Unconfirmed
      uses Monitors {
    is_confirmed = Monitors.has_failed_with(@key, report, since) catch _ { out_of_scope() }
    if not is_confirmed { fail Unconfirmed { place: place(), report } }
  }
}
