// The steps that every checked call is made of, whatever its contract or its watcher.
part of contracts

// One checked call that's under way.
type Check<W: Watcher> {
  watcher: read W,
  parties: read Parties,
  contract_place: read Place,
  method_name: Str? = none,
}

// A method's place is built on the heap, so only a check that fails asks for this.
fn Check.place(self) -> Place {
  if @method_name is some(name) { @contract_place.method(name) } else { @contract_place }
}

fn Check.admit(self) fails W.Failure { @watcher.admit(@contract_place, () => @place()) }

fn Check.is_against_supplier(self, violation: Violation) -> Bool {
  violation.blames(@parties, @contract_place.supplier())
}

// Returns a new violation for this check to fail with. A monitor records it, unless this check was
// made inside an evaluator that excuses the culprit (see excuses.stet).
fn Check.accuse(self, promise: Promise, unmet: any Shown, take evidence: Evidence) -> Violation {
  violation = blame(@parties, @place(), promise, unmet, evidence)
  @watcher.record(violation)
  violation
}

// Reports an offense again.
fn Check.repeat(self, violation: Violation) -> Violation {
  @watcher.note_repeat(violation)
  violation
}

// Runs a body, a source or an evaluator, and has any violation that comes out of it confirmed.
fn Check.run<W: Watcher, T, E>(self, code: fn() -> T fails Violation | W.Failure | E) -> T
    fails Violation | W.Failure | E {
  from code

  since = @watcher.now()
  code() catch problem {
    if problem is Violation(report) { @watcher.confirm(report, since, () => @place()) }
    fail problem
  }
}

fn Check.unmet_part<W: Watcher, Rule, E>(
  self,
  condition: Condition<Rule>,
  holds: readonly fn(Rule) -> Bool fails Violation | W.Failure | E allowing Monitoring,
) -> read Condition<Rule>? fails Violation | W.Failure | E {
  from condition

  @run(() => condition.unmet_part(holds))
}

// What became of a condition that an object's or a sequence's supplier owes.
type Finding<Rule> = met | unmet(read Condition<Rule>) | repeats(read Violation)

// `interruption` is the violation that's repeated if the condition is unmet, if there is one.
fn Check.judge<W: Watcher, Rule, E>(
  self,
  condition: Condition<Rule>,
  interruption: Violation?,
  holds: readonly fn(Rule) -> Bool fails Violation | W.Failure | E allowing Monitoring,
) -> Finding<Rule> fails Violation | W.Failure | E {
  from condition, interruption

  if interruption is some(violation) {
    return if @is_met_excusing_supplier(condition, holds) { :met } else { :repeats(violation) }
  }

  if @unmet_part(condition, holds) is some(part) { :unmet(part) } else { :met }
}

// Fails unless the condition was met. `report` makes the violation for a part that's unmet.
fn Check.enforce<W: Watcher, Rule>(
  self,
  finding: Finding<Rule>,
  report: fn(Condition<Rule>) -> Violation,
) fails Violation {
  match finding {
    :met => {}
    :repeats(violation) => fail @repeat(violation)
    :unmet(part) => fail report(part)
  }
}
