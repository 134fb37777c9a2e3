part of contracts

// The violations that one monitor finds against one role are no offenses.
internal data Excuse { key: tasks.Notify, role: Role }

// The excuses that are in force at each depth. An evaluator that has an excuse is run at a depth
// that stands for it, so it reaches that evaluator's checks, and no other task's.
type Excuses { by_depth: Map<Int, Level> = Map() }

type Level {
  excuses: Set<Excuse> = Set(),
  // How many evaluators are running here. They're counted by unit of work, since a panic can end
  // one without a word.
  running: Map<tasks.UnitId, Int> = Map(),
}

// Returns the depth at which to run an evaluator that has this excuse, and those of `outer`.
fn Excuses.begin(edit self, outer: Int, excuse: Excuse) -> Int {
  var wanted = Set.of([excuse])

  // From the deepest level it can only stay there, where those already are.
  if outer < depths.deepest and @at(outer) is some(inherited) { wanted.add_all(inherited) }
  depth = @depth_for(wanted, outer)
  if @at(depth) is none { @by_depth[depth] = Level {} }
  edit level = @by_depth[depth]
  level.excuses.add_all(wanted)
  level.running.increment(tasks.current_unit())
  depth
}

// Evaluators with the same excuses share a depth. Only the deepest is shared by different ones, if
// the rest are taken, so that a party is then excused too often and not too seldom.
fn Excuses.depth_for(self, wanted: Set<Excuse>, outer: Int) -> Int {
  for depth in outer + 1..depths.deepest {
    if @at(depth) is not some(taken) or taken == wanted { return depth }
  }

  depths.deepest
}

fn Excuses.end(edit self, depth: Int) {
  edit running = @by_depth[depth].running
  unit = tasks.current_unit()
  running[unit] -= 1
  if running[unit] == 0 { _ = running.swap_remove(unit) }
  if running.is_empty() { _ = @by_depth.swap_remove(depth) }
}

// Whether the calling task has this excuse. Finding its depth takes longer than the rest.
fn Excuses.has(self, excuse: Excuse) -> Bool {
  not @by_depth.is_empty() and @at(depths.current()) is some(in_force) and in_force.has(excuse)
}

fn Excuses.at(self, depth: Int) -> read Set<Excuse>? {
  level = try @by_depth.get(depth)
  if level.running.all((unit, _) => unit.has_ended()) { none } else { level.excuses }
}
