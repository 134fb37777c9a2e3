// The laws of a monitor, whose ledger may have any past. They're for one task at a time.
part of proved

// One real ledger, with no lock. A proof has to suppose that other tasks change whatever is locked.
pub type Unshared { ledger: Ledger }

Unshared is Monitors {
  fn open(edit self, _key: tasks.Notify, limit: Size?) { @ledger = Ledger(limit) }
  fn violations(self, _key: tasks.Notify) -> List<Violation> { @ledger.violations }
  fn tally(self, _key: tasks.Notify) -> Tally { @ledger.tally }
  fn record(edit self, _key: tasks.Notify, violation: Violation) { @ledger.record(violation) }
  fn readmit(edit self, _key: tasks.Notify) { @ledger.readmit() }

  fn note_failure(edit self, _key: tasks.Notify, violation: Violation) {
    @ledger.note_failure(violation)
  }

  fn has_failed_with(self, _key: tasks.Notify, violation: Violation, since: Int) -> Bool {
    @ledger.has_failed_with(violation, since)
  }

  // No evaluator in these laws makes a check, so none is excused.
  fn begin_excuse(edit self, outer: Int, _excuse: Excuse) -> Int { outer }
  fn end_excuse(edit self, _depth: Int) {}
  fn has_excuse(self, _excuse: Excuse) -> Bool { false }
}

spec fn is_at_limit(ledger: Ledger) -> Bool {
  ledger.tally.limit is some(limit)
    and ledger.violations.count(each => each.role is :provider) - ledger.tally.forgiven >= limit
}

// The code that's supplied at `place` mustn't be started.
spec fn refuses(ledger: Ledger, place: Place) -> Bool {
  place.supplier() is :provider and is_at_limit(ledger)
}

// Just these were added to the record, and nothing else moved the provider toward its limit.
spec fn gained(before: Ledger, after: Ledger, found: [Violation]) -> Bool {
  after.violations == before.violations + found
    and after.tally.forgiven == before.tally.forgiven
    and after.tally.limit == before.tally.limit
}

pub fn open_monitor(edit world: Unshared, parties: Parties, limit: Size?) -> Monitor {
  claim result.parties == parties
  claim world.ledger.violations.is_empty()
  claim world.ledger.tally.forgiven == 0 and world.ledger.tally.limit == limit

  with Monitors = edit world { Monitor(parties, limit) }
}

pub data Reading { violations: List<Violation>, total: Size, is_shut_out: Bool }

pub fn read_monitor(edit world: Unshared, monitor: Monitor, role: Role) -> Reading {
  claim identical(world, old world)
  claim result.violations == world.ledger.violations
  claim result.total == result.violations.count(each => each.role == role)
  claim result.is_shut_out == is_at_limit(world.ledger)

  with Monitors = edit world {
    Reading {
      violations: monitor.violations(),
      total: monitor.total(role),
      is_shut_out: monitor.is_shut_out(),
    }
  }
}

pub fn readmit_provider(edit world: Unshared, monitor: Monitor) {
  spec before = old world.ledger

  claim world.ledger.violations == before.violations
  claim world.ledger.tally == Tally { ..before.tally, forgiven: before.tally.provider_total }

  with Monitors = edit world { monitor.readmit() }
}

pub type Outcome = kept | failed(Failure) | unconfirmed(Place, Violation) | shut_out(Text, Place)

fn outcome_of(call: fn() fails Violation | Unconfirmed | ShutOut | Trouble) -> Outcome {
  call() catch problem {
    return match problem {
      Violation(violation) => :failed(:violation(violation))
      Trouble(trouble) => :failed(:trouble(trouble))
      Unconfirmed(doubt) => :unconfirmed(doubt.place, doubt.report)
      ShutOut(refusal) => :shut_out(refusal.provider, refusal.place)
    }
  }

  :kept
}

// A body or a source that can't be trusted. It sends a value through a monitored check, and catches
// any violation. Then it may fail with that one, with any other, or with a failure of its own.
pub data Trickster { sends: Value<Int>, truths: List<Int>, failure: Failure? }

// How a check ended, whether its trickster ran, and what that caught.
pub data Witnessed { outcome: Outcome = :kept, has_run: Bool = false, caught: List<Violation> = [] }

fn Trickster.run(self, monitor: Monitor, edit seen: Witnessed) fails Violation | Trouble {
  claim seen.has_run
  claim succeeds == (@failure is none)
  claim if fails Violation(violation) { identical(@failure, some(:violation(violation))) }
  claim if fails Trouble(trouble) { @failure == some(:trouble(trouble)) }

  seen.has_run = true
  sent = outcome_of(() => monitor.check(@sends, (), (rule, _) => @truths.has(rule)))
  if sent is :failed(:violation(violation)) { seen.caught = [violation] }
  if @failure is some(failure) { _ = failure.raise() }
}

// A trickster's failure comes out as it is, unless it's a violation that it didn't just catch.
spec fn Witnessed.was_judged(self, failure: Failure, place: Place) -> Bool {
  if failure is :violation(report) and not @caught.has(report) {
    @outcome == :unconfirmed(place, report)
  } else {
    @outcome == :failed(failure)
  }
}

// The record gained what the trickster caught, then the check's own violation if it had a new one.
spec fn Witnessed.was_recorded(self, before: Ledger, after: Ledger, is_offense: Bool) -> Bool {
  if is_offense {
    @outcome is :failed(:violation(violation)) and gained(before, after, @caught + [violation])
  } else {
    gained(before, after, @caught)
  }
}

pub fn check_monitored(
  edit world: Unshared,
  monitor: Monitor,
  contract: Value<Int>,
  truths: List<Int>,
) -> Outcome {
  spec before = old world.ledger

  claim if contract.meets.is_met(truths) {
    result is :kept and gained(before, world.ledger, [])
  } else {
    result is :failed(:violation(violation))
      and gained(before, world.ledger, [violation])
      and blames_supplier(violation, monitor.parties, contract.place)
  }

  with Monitors = edit world {
    outcome_of(() => monitor.check(contract, (), (rule, _) => truths.has(rule)))
  }
}

pub fn call_monitored(
  edit world: Unshared,
  monitor: Monitor,
  contract: Function<Int, Int>,
  pre_truths: List<Int>,
  post_truths: List<Int>,
  body: Trickster,
) -> Witnessed {
  spec before = old world.ledger
  spec is_refused = refuses(before, contract.place)
  spec is_allowed = contract.requires.is_met(pre_truths)
  spec has_bad_result = body.failure is none and not contract.ensures.is_met(post_truths)

  claim is_refused == (result.outcome == :shut_out(monitor.parties.provider, contract.place))
  claim result.has_run == (not is_refused and is_allowed)
  claim if result.has_run and body.failure is some(failure) {
    result.was_judged(failure, contract.place)
  }

  claim result.was_recorded(
    before,
    world.ledger,
    not is_refused and (not is_allowed or has_bad_result),
  )

  // The host never hears an accusation that isn't in the record.
  claim if result.outcome is :failed(:violation(violation)) {
    world.ledger.violations.has(violation)
  }

  var seen = Witnessed {}
  outcome = with Monitors = edit world {
    outcome_of(
      () => monitor.call(
        contract,
        (),
        pre: (rule, _) => pre_truths.has(rule),
        post: (rule, _, _) => post_truths.has(rule),
        body: _ => body.run(monitor, edit seen),
      )
    )
  }

  Witnessed { ..seen, outcome }
}

// The violation that a cursor or an object would repeat, if any, is in the record.
spec fn is_on_record(interruption: Violation?, ledger: Ledger) -> Bool {
  interruption is not some(violation) or ledger.violations.has(violation)
}

pub fn start_monitored(
  monitor: Monitor,
  contract: Sequence<Int, Int>,
) -> Cursor<Int, Int, (), Monitor> {
  claim result.watcher == monitor and result.parties == monitor.parties
  claim result.contract == contract
    and result.interruption is none
    and result.lasting_interruption is none

  monitor.start(contract)
}

// `truths` are the rules that hold of the source's answer, whether that's an item or the end.
pub fn pull_monitored(
  edit world: Unshared,
  edit cursor: Cursor<Int, Int, (), Monitor>,
  source: Trickster,
  answer: Int?,
  truths: List<Int>,
) -> Witnessed {
  spec watcher = old cursor.watcher
  spec contract = old cursor.contract
  spec before = old world.ledger
  spec is_refused = refuses(before, contract.place)
  spec owed = if answer is none { contract.at_end } else { contract.items }
  spec has_bad_answer = not is_refused and source.failure is none and not owed.is_met(truths)
  spec is_repeat = repeated_by(old cursor, answer) is not none

  claim cursor.watcher == watcher
  claim is_refused == (result.outcome == :shut_out(watcher.parties.provider, contract.place))
  claim result.has_run == not is_refused
  claim if result.has_run {
    result.caught.is_empty() == source.sends.meets.is_met(source.truths)
  }

  claim if result.has_run and source.failure is some(failure) {
    result.was_judged(failure, contract.place)
  }

  claim result.was_recorded(before, world.ledger, has_bad_answer and not is_repeat)
  claim if is_on_record(old cursor.interruption, before)
      and is_on_record(old cursor.lasting_interruption, before) {
    is_on_record(cursor.interruption, world.ledger)
      and is_on_record(cursor.lasting_interruption, world.ledger)
      and if result.outcome is :failed(:violation(violation)) {
        world.ledger.violations.has(violation)
      }
  }

  monitor = copy cursor.watcher
  var seen = Witnessed {}
  outcome = with Monitors = edit world {
    outcome_of(
      () => _ = cursor.pull(
        items: (rule, _, _) => truths.has(rule),
        at_end: (rule, _) => truths.has(rule),
        source: () => {
          source.run(monitor, edit seen)
          answer
        },
      )
    )
  }

  Witnessed { ..seen, outcome }
}

pub fn guard_monitored(
  edit world: Unshared,
  monitor: Monitor,
  contract: Object<Int>,
  truths: List<Int>,
) -> Guarded<Int, Int, Monitor> {
  spec before = old world.ledger

  claim if contract.invariant.is_met(truths) {
    succeeds and gained(before, world.ledger, [])
  } else {
    fails Violation(violation) and gained(before, world.ledger, [violation])
  }

  claim if succeeds {
    result.watcher == monitor and result.parties == monitor.parties and result.contract == contract
  }

  claim if succeeds {
    result.interruption is none and not result.is_damage_recorded
  }

  with Monitors = edit world { monitor.guard(contract, 0, (rule, _) => truths.has(rule)) }
}

// A method's call up to its body. Each rule that's asked after that is met.
pub fn enter_monitored_method(
  edit world: Unshared,
  edit object: Guarded<Int, Int, Monitor>,
  name: Str,
  requires: Condition<Int>,
  truths: MethodTruths,
) -> Witnessed {
  spec watcher = old object.watcher
  spec contract = old object.contract
  spec place = contract.place.method(name)
  spec before = old world.ledger
  spec is_refused = refuses(before, contract.place)
  spec was_sound = contract.invariant.is_met(truths.before)
  spec is_allowed = requires.is_met(truths.pre)
  spec is_repeat =
    not was_sound and (old object.interruption is not none or old object.is_damage_recorded)
  spec is_offense = not is_repeat and not (was_sound and is_allowed)

  claim object.watcher == watcher
  claim result.has_run == (not is_refused and was_sound and is_allowed)
  claim if is_refused { result.outcome == :shut_out(watcher.parties.provider, place) }
  claim result.caught.is_empty()
  claim result.was_recorded(before, world.ledger, not is_refused and is_offense)
  claim if is_refused or is_repeat {
    identical(object, old object)
  } else {
    object.interruption is none and object.is_damage_recorded == not was_sound
  }

  claim if not is_refused and not was_sound {
    result.outcome is :failed(:violation(violation))
      and if old object.interruption is some(earlier) {
        violation == earlier
      } else {
        violation.promise is :invariant_on_entry
      }
  }

  var has_run = false
  outcome = with Monitors = edit world {
    outcome_of(
      () => object.call(
        Method<Int> { name, requires },
        (),
        sound: (rule, _) => truths.before.has(rule),
        pre: (rule, _, _) => truths.pre.has(rule),
        body: (edit _, _) => has_run = true,
      )
    )
  }

  Witnessed { outcome, has_run }
}

// A method's call from its body on, for one that gets that far. The state counts the body's runs.
pub fn leave_monitored_method(
  edit world: Unshared,
  edit object: Guarded<Int, Int, Monitor>,
  name: Str,
  ensures: Condition<Int>,
  truths: MethodTruths,
  body: Trickster,
) -> Witnessed {
  spec watcher = old object.watcher
  spec contract = old object.contract
  spec before = old world.ledger
  spec is_refused = refuses(before, contract.place)
  spec is_interrupted = body.failure is some(:violation(report)) and result.caught.has(report)
  spec is_at_fault = not is_interrupted and not contract.invariant.is_met(truths.after)
  spec has_bad_result = body.failure is none and not ensures.is_met(truths.post)

  claim object.watcher == watcher
  claim result.has_run == (not is_refused and contract.invariant.is_met(truths.before))
  claim if result.has_run {
    result.caught.is_empty() == body.sends.meets.is_met(body.truths)
  }

  claim if result.has_run and not is_at_fault and body.failure is some(failure) {
    result.was_judged(failure, contract.place.method(name))
  }

  claim if result.has_run and is_at_fault {
    result.outcome is :failed(:violation(violation)) and violation.promise is :invariant
  }

  claim if result.has_run {
    result.was_recorded(before, world.ledger, is_at_fault or has_bad_result)
  }

  claim if result.has_run { object.is_damage_recorded == is_at_fault }
  claim if result.has_run { (object.interruption is not none) == is_interrupted }
  claim if result.has_run and object.interruption is some(kept) { result.caught.has(kept) }

  monitor = copy object.watcher
  prior = object.state
  var seen = Witnessed {}
  outcome = with Monitors = edit world {
    outcome_of(
      () => object.call(
        Method<NoRule, Int> { name, ensures },
        (),
        sound: (rule, runs) => if runs == prior {
          truths.before.has(rule)
        } else {
          truths.after.has(rule)
        },
        post: (rule, _) => truths.post.has(rule),
        body: (edit runs, _) => {
          runs += 1
          body.run(monitor, edit seen)
        },
      )
    )
  }

  Witnessed { ..seen, outcome }
}
