// What a monitor records.
import contracts { Ledgers, Monitor, Monitors, Parties, Violation, shown }
import sim
import tasks
import ./fixtures/common { call, parties, totals }
import ./fixtures/renderer {
  misuse_read, not_allowed, not_found, read_bad_answer, read_well, render, width,
}

with Monitors = Ledgers()

test "each offense is recorded once, whether it's caught or passed outward" {
  monitor = Monitor(parties)
  other = Monitor(parties)
  expect call(monitor, render, 1, () => {
    for _ in 0..2 { expect misuse_read(monitor) fails Violation(not_allowed) }
    call(other, render, 1, () => read_well(other))
  }) == 5

  expect call(monitor, render, 1, () => read_bad_answer(monitor)) fails Violation(not_found)
  expect monitor.violations() == [not_allowed, not_allowed, not_found]
  expect totals(monitor) == (2, 1)
  expect other.violations().is_empty() and totals(other) == (0, 0)
}

test "a value's violation is recorded whole" {
  monitor = Monitor(parties)
  expect monitor.check(width, 3, (_, n) => n > 0) == 3
  expect monitor.check(width, -3, (_, n) => n > 0, shown) fails Violation { .. }
  [recorded] = monitor.violations() else panic("there was one offense")
  expect width.check(parties, -3, (_, n) => n > 0, shown) fails recorded
}

test "totals go by role, even if the parties share a name" {
  monitor = Monitor(Parties { provider: "twin", client: "twin" })
  expect read_bad_answer(monitor) fails Violation { .. }
  expect totals(monitor) == (0, 1)
}

test "an evaluator can make monitored checks" {
  monitor = Monitor(parties)
  expect monitor.check(width, 3, (_, _) => (misuse_read(monitor) catch _ { 1 }) > 0) == 3
  expect monitor.violations() == [not_allowed]
}

fn use_both<E>(first: fn() -> Int fails E, second: fn() -> Int fails E) -> Int {
  (first() catch _ { 1 }) + (second() catch _ { 1 })
}

test "a plugin can be handed two monitored callbacks at once" {
  monitor = Monitor(parties)
  expect call(monitor, render, 1, () => {
    use_both(() => read_bad_answer(monitor), () => misuse_read(monitor))
  }) == 2

  expect monitor.violations() == [not_found, not_allowed]
}

// Runs its callback under Ledgers of its own, and returns a monitor from those.
fn divert<E>(callback: fn() -> Int fails E) -> Monitor {
  with Monitors = Ledgers() {
    decoy = Monitor(parties)
    _ = callback() catch _ {}
    decoy
  }
}

test "a plugin's own Ledgers can't take the host's reports, or give it the host's monitor" {
  monitor = Monitor(parties)
  sim.allow_panics(1)
  decoy = divert(() => misuse_read(monitor))
  expect tasks.isolated(() => read_bad_answer(decoy)) fails tasks.StopReport { reason: :panic, .. }
  expect monitor.violations() == [not_allowed]
}
