// A small number that code inherits from its callers, and passes on to the tasks that it starts.
// It's how a check learns which evaluator it's running in.
//
// The number is how many calls of `descend` are under way, which `max_depth` counts for each task.
// A port won't do, since a closure doesn't see the `with` of the function that it's passed to. A
// `serving.Note` would, but then every program would have to trust this package with all its
// rights.

pub const deepest = 64

pub fn current() -> Int {
  for depth in 0..deepest {
    has_room = descend(deepest - depth, () => true) catch TooDeep { false }
    if has_room { return depth }
  }

  deepest
}

// Runs `code` at `depth`, which has to be from the current one to `deepest`.
pub fn run_at<E>(depth: Int, code: fn() -> Bool fails E) -> Bool fails E {
  claim if succeeds { code() returns answer and answer == result } else { code() fails }

  levels = depth - current()
  if levels == 0 { return code() }
  descend(levels, code) catch TooDeep { panic("there's no such depth") }
}

fn descend<E>(levels: Int, code: fn() -> Bool fails E) -> Bool fails TooDeep | E {
  require levels >= 1
  max_depth deepest
  claim if succeeds {
    code() returns answer and answer == result
  } else {
    fails TooDeep or code() fails
  }

  if levels == 1 { code() } else { descend(levels - 1, code) }
}
