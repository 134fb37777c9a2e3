// A depth is a small number that code inherits from its callers, and passes on to the tasks that it
// starts. It's how a check learns which evaluator it's running in (see excuses.stet).
//
// The number is how many calls of `descend` are under way, which `max_depth` counts for each task.
// A port won't do, since a closure doesn't see the `with` of the function that it's passed to. A
// `serving.Note` would, but then every program would have to trust this package with all its
// rights.

// `max_depth` needs a constant, and this one is a compromise. It's how many different excuses can
// be told apart at once, but the cost of `current` grows with its square. At 64 that's up to about
// a thousand calls, which may be made under the ledgers' lock.
pub const deepest = 64

pub fn current() -> Int {
  for depth in 0..deepest {
    has_room = descend(deepest - depth, () => true) catch TooDeep { false }
    if has_room { return depth }
  }

  deepest
}

// Runs `code` at `depth`, which has to be from the current one to `deepest`.
pub fn run_at<E>(depth: Int, code: fn() -> Bool fails E) -> Bool fails E {
  claim if succeeds { code() returns answer and answer == result } else { code() fails }

  steps = depth - current()
  if steps == 0 { return code() }
  descend(steps, code) catch TooDeep { panic("there's no such depth") }
}

fn descend<E>(steps: Int, code: fn() -> Bool fails E) -> Bool fails TooDeep | E {
  require steps >= 1
  max_depth deepest
  claim if succeeds {
    code() returns answer and answer == result
  } else {
    fails TooDeep or code() fails
  }

  if steps == 1 { code() } else { descend(steps - 1, code) }
}
