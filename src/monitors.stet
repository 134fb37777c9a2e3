part of contracts

// Watches the checks between one pair of parties. It's a handle, so each copy is the same monitor.
// Whoever has one can add to its record, so don't give it to a party that you don't trust.
pub type Monitor { pub readonly parties: Parties, internal key: tasks.Notify }

Monitor is Equal

pub fn Monitor.new(parties: Parties) -> Monitor uses Monitors, tasks {
  // With a counter for a key, a plugin could get the same one from Ledgers of its own.
  key = tasks.Notify.new()
  Monitors.open(key)
  Monitor { parties, key }
}

// A copy of the record, which has each violation that was found, in order.
pub fn Monitor.violations(self) -> List<Violation> uses Monitors {
  Monitors.violations(@key) catch _ { out_of_scope() }
}

// How many of the violations in the record blame this role.
pub fn Monitor.total(self, role: Role) -> Size uses Monitors {
  match role {
    :provider => @tally().provider_total
    :client => @tally().client_total
  }
}

fn Monitor.tally(self) -> Tally {
  Monitors.tally(@key) catch _ { out_of_scope() }
}

// A violation came out of the code that the check at `place` ran, but none of its monitor's checks
// failed with it meanwhile. This blames nobody.
pub type Unconfirmed { pub readonly place: Place, pub readonly report: Violation }

pub Unconfirmed is Shown {
  fn text(self) -> Text {
    claim is_one_plain_line(result)

    on_one_line("unconfirmed report at {@place}: {@report}")
  }
}

// Lets an evaluator make monitored checks of its own, though it's `readonly`.
pub type Monitoring {}

fn out_of_scope() -> never {
  panic("a monitor was used outside the `with Monitors` that it was made in")
}

pub Monitor is Watcher {
  keeps_record = true

  fn record(self, violation: Violation) as Monitoring uses Monitors {
    Monitors.record(@key, violation) catch _ { out_of_scope() }
  }

  fn note_repeat(self, violation: Violation) as Monitoring uses Monitors {
    Monitors.note_failure(@key, violation) catch _ { out_of_scope() }
  }

  fn now(self) -> Int uses Monitors { @tally().clock }

  fn confirm(self, report: Violation, since: Int, place: pure fn() -> Place) fails Unconfirmed
      uses Monitors {
    is_confirmed = Monitors.has_failed_with(@key, report, since) catch _ { out_of_scope() }
    if not is_confirmed { fail Unconfirmed { place: place(), report } }
  }
}
