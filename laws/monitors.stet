// The laws of a monitor, whose ledger may have any past. They're for one task at a time.
part of proved

// Real Ledgers, with no lock. A proof has to suppose that other tasks change whatever is locked.
pub type Unshared { ledgers: Ledgers }

Unshared is Monitors {
  fn open(edit self, key: tasks.Notify, limit: Size?) { @ledgers.open(key, limit) }
  fn violations(self, key: tasks.Notify) -> List<Violation> { @ledgers.violations(key) }
  fn tally(self, key: tasks.Notify) -> Tally { @ledgers.tally(key) }
  fn record(edit self, key: tasks.Notify, violation: Violation) { @ledgers.record(key, violation) }
  fn readmit(edit self, key: tasks.Notify) { @ledgers.readmit(key) }

  fn note_failure(edit self, key: tasks.Notify, violation: Violation) {
    @ledgers.note_failure(key, violation)
  }

  fn has_failed_with(self, key: tasks.Notify, violation: Violation, since: Int) -> Bool {
    @ledgers.has_failed_with(key, violation, since)
  }
}

fn Unshared.knows(self, monitor: Monitor) -> Bool { @ledgers.by_key.has(monitor.key) }

spec fn Unshared.ledger(self, monitor: Monitor) -> Ledger {
  require @knows(monitor)

  @ledgers.by_key[monitor.key]
}

spec fn is_at_limit(ledger: Ledger) -> Bool {
  ledger.tally.limit is some(limit)
    and ledger.violations.count(each => each.role is :provider) - ledger.tally.forgiven >= limit
}

// Just these were added to the record, and nothing else moved the provider toward its limit.
spec fn gained(before: Ledger, after: Ledger, found: [Violation]) -> Bool {
  after.violations == before.violations + found
    and after.tally.forgiven == before.tally.forgiven
    and after.tally.limit == before.tally.limit
}

pub fn open_monitor(edit world: Unshared, parties: Parties, limit: Size?) -> Monitor {
  claim result.parties == parties and world.knows(result)
  claim world.ledger(result).violations.is_empty()
  claim world.ledger(result).tally.forgiven == 0 and world.ledger(result).tally.limit == limit

  with Monitors = edit world { Monitor(parties, limit) }
}

pub data Reading { violations: List<Violation>, total: Size, is_shut_out: Bool }

pub fn read_monitor(edit world: Unshared, monitor: Monitor, role: Role) -> Reading {
  require world.knows(monitor)
  claim identical(world, old world)
  claim result.violations == world.ledger(monitor).violations
  claim result.total == result.violations.count(each => each.role == role)
  claim result.is_shut_out == is_at_limit(world.ledger(monitor))

  with Monitors = edit world {
    Reading {
      violations: monitor.violations(),
      total: monitor.total(role),
      is_shut_out: monitor.is_shut_out(),
    }
  }
}

pub fn readmit_provider(edit world: Unshared, monitor: Monitor) {
  require world.knows(monitor)
  spec before = (old world).ledger(monitor)

  claim world.knows(monitor)
  claim world.ledger(monitor).violations == before.violations
  claim world.ledger(monitor).tally
    == Tally { ..before.tally, forgiven: before.tally.provider_total }

  with Monitors = edit world { monitor.readmit() }
}

pub type Outcome = kept | failed(Failure) | unconfirmed(Place, Violation) | shut_out(Text, Place)

fn outcome_of(call: fn() fails Violation | Unconfirmed | ShutOut | Trouble) -> Outcome {
  call() catch problem {
    return match problem {
      Violation(violation) => :failed(:violation(violation))
      Trouble(trouble) => :failed(:trouble(trouble))
      Unconfirmed(doubt) => :unconfirmed(doubt.place, doubt.report)
      ShutOut(refusal) => :shut_out(refusal.provider, refusal.place)
    }
  }

  :kept
}

// A body or a source that can't be trusted. It sends a value through a monitored check, and catches
// any violation. Then it may fail with that one, with any other, or with a failure of its own.
pub data Trickster { sends: Value<Int>, truths: List<Int>, failure: Failure? }

// How a check ended, whether its trickster ran, and what that caught.
pub data Witnessed { outcome: Outcome = :kept, has_run: Bool = false, caught: List<Violation> = [] }

fn Trickster.run(self, monitor: Monitor, edit seen: Witnessed) fails Violation | Trouble {
  seen.has_run = true
  sent = outcome_of(() => monitor.check(@sends, (), (rule, _) => @truths.has(rule)))
  if sent is :failed(:violation(violation)) { seen.caught = [violation] }
  if @failure is some(failure) { _ = failure.raise() }
}

// A trickster's failure comes out as it is, unless it's a violation that it didn't just catch.
spec fn Witnessed.was_judged(self, failure: Failure, place: Place) -> Bool {
  if failure is :violation(report) and not @caught.has(report) {
    @outcome == :unconfirmed(place, report)
  } else {
    @outcome == :failed(failure)
  }
}

// The record gained what the trickster caught, then the check's own violation if it had a new one.
spec fn Witnessed.was_recorded(self, before: Ledger, after: Ledger, is_offense: Bool) -> Bool {
  if is_offense {
    @outcome is :failed(:violation(violation)) and gained(before, after, @caught + [violation])
  } else {
    gained(before, after, @caught)
  }
}

pub fn check_monitored(
  edit world: Unshared,
  monitor: Monitor,
  contract: Value<Int>,
  truths: List<Int>,
) -> Outcome {
  require world.knows(monitor)
  spec before = (old world).ledger(monitor)

  claim world.knows(monitor)
  claim if contract.meets.is_met(truths) {
    result is :kept and gained(before, world.ledger(monitor), [])
  } else {
    result is :failed(:violation(violation))
      and gained(before, world.ledger(monitor), [violation])
      and blames_supplier(violation, monitor.parties, contract.place)
  }

  with Monitors = edit world {
    outcome_of(() => monitor.check(contract, (), (rule, _) => truths.has(rule)))
  }
}

pub fn call_monitored(
  edit world: Unshared,
  monitor: Monitor,
  contract: Function<Int, Int>,
  pre_truths: List<Int>,
  post_truths: List<Int>,
  body: Trickster,
) -> Witnessed {
  require world.knows(monitor)
  spec before = (old world).ledger(monitor)
  spec is_refused = contract.place.supplier() is :provider and is_at_limit(before)
  spec is_allowed = contract.requires.is_met(pre_truths)
  spec has_bad_result = body.failure is none and not contract.ensures.is_met(post_truths)

  claim world.knows(monitor)
  claim is_refused == (result.outcome == :shut_out(monitor.parties.provider, contract.place))
  claim result.has_run == (not is_refused and is_allowed)
  claim if result.has_run and body.failure is some(failure) {
    result.was_judged(failure, contract.place)
  }

  claim result.was_recorded(
    before,
    world.ledger(monitor),
    not is_refused and (not is_allowed or has_bad_result),
  )

  // The host never hears an accusation that isn't in the record.
  claim if result.outcome is :failed(:violation(violation)) {
    world.ledger(monitor).violations.has(violation)
  }

  var seen = Witnessed {}
  outcome = with Monitors = edit world {
    outcome_of(
      () => monitor.call(
        contract,
        (),
        pre: (rule, _) => pre_truths.has(rule),
        post: (rule, _, _) => post_truths.has(rule),
        body: _ => body.run(monitor, edit seen),
      )
    )
  }

  Witnessed { ..seen, outcome }
}
