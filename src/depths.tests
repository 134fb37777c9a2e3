import cores
import tasks

test "code runs at the depth that's asked for, and leaves its caller's as it was" {
  outer = each(0..=deepest)
  inner = each(outer, deepest)
  expect run_at(outer, () => run_at(inner, () => current() == inner) and current() == outer)
  expect current() == 0
}

test "tasks inherit a depth, on any core" {
  expect run_at(5, () => tasks.map_index(2, _ => current()) == [5, 5])
  expect run_at(5, () => cores.map([1, 2, 3], _ => current()) == [5, 5, 5])
}

test "tasks that take turns each keep their own" {
  simulate(only: [], () => {
    expect tasks.map([0, 3, 7], depth => run_at(depth, () => {
      _ = tasks.sleep(1s)
      current() == depth
    })) == [true, true, true]
  })
}

fn recurse_forever() -> Bool fails TooDeep {
  max_depth 3

  recurse_forever()
}

test "the code's own TooDeep passes through, and the depth is restored" {
  expect run_at(5, recurse_forever) fails TooDeep
  expect current() == 0
}
