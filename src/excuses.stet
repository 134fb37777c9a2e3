// An excuse keeps a supplier from being blamed, by an evaluator's own checks, for what it didn't
// do. This file follows one from start to end:
//
// 1. A check asks for it, by `Check.is_met_excusing_supplier`. That's for a default, which the
//    supplier never gave, or for a condition that would repeat an interruption if it's unmet.
// 2. `Monitor.run_excusing` begins it. `Excuses` picks a depth to stand for it, and the evaluator
//    is run at that depth. So it reaches the checks that the evaluator makes, even in tasks that it
//    starts, and no other task's. depths.stet says what a depth is.
// 3. One of those checks finds a violation against the supplier. Its monitor asks `is_excusing`,
//    which looks up the current depth, and leaves the violation out of the record. That check still
//    fails with it.
// 4. The evaluator returns or fails, and `run_excusing` ends the excuse. After a panic, it lapses
//    when the unit of work ends.
// 5. If the violation came out of the evaluator, the first check takes its condition to be unmet.
//
// With no monitor there's no record, so only the first and the last steps happen.
part of contracts

// The violations that one monitor finds against one role are no offenses.
internal data Excuse { key: tasks.Notify, role: Role }

// Evaluates a condition for which the supplier can't be blamed, even by the evaluator's own checks.
// If one of their violations against the supplier comes out, the condition is unmet.
fn Check.is_met_excusing_supplier<W: Watcher, Rule, E>(
  self,
  condition: Condition<Rule>,
  holds: readonly fn(Rule) -> Bool fails Violation | W.Failure | E allowing Monitoring,
) -> Bool fails Violation | W.Failure | E {
  supplier = @contract_place.supplier()
  @run(() => @watcher.excusing(supplier, () => condition.unmet_part(holds) is none)) catch problem {
    if problem is Violation(found) and @is_against_supplier(found) { return false }
    fail problem
  }
}

// The excuse has to end however `evaluate` does, or it would keep its depth from other excuses.
fn Monitor.run_excusing<E>(self, role: Role, evaluate: fn() -> Bool fails E) -> Bool fails E {
  depth = @begin_excuse(role)
  is_met = depths.run_at(depth, evaluate) catch problem {
    end_excuse(depth)
    fail problem
  }

  end_excuse(depth)
  is_met
}

fn Monitor.begin_excuse(self, role: Role) -> Int as Monitoring {
  Monitors.begin_excuse(depths.current(), Excuse { key: @key, role })
}

fn end_excuse(depth: Int) as Monitoring { Monitors.end_excuse(depth) }

// Whether the calling code is inside an evaluator in which this monitor excuses `role`.
fn Monitor.is_excusing(self, role: Role) -> Bool { Monitors.has_excuse(Excuse { key: @key, role }) }

// Those three reach the excuses through `Monitors`, under its lock.
internal fn Ledgers.begin_excuse(edit self, outer: Int, excuse: Excuse) -> Int uses tasks {
  @excuses.begin(outer, excuse)
}

internal fn Ledgers.end_excuse(edit self, depth: Int) uses tasks { @excuses.end(depth) }

internal fn Ledgers.has_excuse(self, excuse: Excuse) -> Bool uses tasks { @excuses.has(excuse) }

// What each depth stands for, among all the monitors of one `Ledgers`. The depths themselves aren't
// its own, so it can mistake one that another `Ledgers` picked (see Limits in README.md).
type Excuses { by_depth: Map<Int, InForce> = Map() }

// The excuses at one depth, which last while an evaluator is running there.
type InForce {
  excuses: Set<Excuse> = Set(),
  // How many evaluators are running. They're counted by unit of work, since a panic can end one
  // without a word.
  running: Map<tasks.UnitId, Int> = Map(),
}

// Returns the depth at which to run an evaluator that has this excuse, and those of `outer`.
fn Excuses.begin(edit self, outer: Int, excuse: Excuse) -> Int {
  var wanted = Set.of([excuse])

  // From the greatest depth it can only stay there, where those already are.
  if outer < depths.deepest and @at(outer) is some(inherited) { wanted.add_all(inherited) }
  depth = @depth_for(wanted, outer)
  if @at(depth) is none { @by_depth[depth] = InForce {} }
  edit in_force = @by_depth[depth]
  in_force.excuses.add_all(wanted)
  in_force.running.increment(tasks.current_unit())
  depth
}

// Evaluators with the same excuses share a depth. Only the deepest is shared by different ones, if
// the rest are taken, so that a party is then excused too often and not too seldom.
fn Excuses.depth_for(self, wanted: Set<Excuse>, outer: Int) -> Int {
  for depth in outer + 1..depths.deepest {
    if @at(depth) is not some(taken) or taken == wanted { return depth }
  }

  depths.deepest
}

fn Excuses.end(edit self, depth: Int) {
  edit running = @by_depth[depth].running
  unit = tasks.current_unit()
  running[unit] -= 1
  if running[unit] == 0 { _ = running.swap_remove(unit) }
  if running.is_empty() { _ = @by_depth.swap_remove(depth) }
}

// Whether the calling task has this excuse. Finding its depth takes longer than the rest.
fn Excuses.has(self, excuse: Excuse) -> Bool {
  not @by_depth.is_empty() and @at(depths.current()) is some(excuses) and excuses.has(excuse)
}

fn Excuses.at(self, depth: Int) -> read Set<Excuse>? {
  in_force = try @by_depth.get(depth)
  if in_force.running.all((unit, _) => unit.has_ended()) { none } else { in_force.excuses }
}
