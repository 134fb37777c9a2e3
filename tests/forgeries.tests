// Which violations a monitored check passes on.
import contracts { Function, Ledgers, Monitor, Monitors, Place, ShutOut, Unconfirmed, Violation }
import ./fixtures/common { call, outcome, parties, raise }
import ./fixtures/renderer {
  misuse_read, not_allowed, not_found, read_bad_answer, reader, render, width,
}

with Monitors = Ledgers()

test "a saved copy and a rewritten report are both unconfirmed" {
  monitor = Monitor(parties)
  for _ in 0..2 { expect misuse_read(monitor) fails Violation(not_allowed) }
  expect call(monitor, render, 1, () => read_bad_answer(monitor)) fails Violation(not_found)

  expect outcome(() => call(monitor, render, 1, () => raise(not_found)))
    == "unconfirmed report at render: {not_found}"
  expect monitor.violations() == [not_allowed, not_allowed, not_found]

  rewritten = Violation { ..not_allowed, culprit: "host" }
  expect call(monitor, render, 1, () => {
    misuse_read(monitor) catch Violation(real) { fail Violation { ..real, culprit: "host" } }
  }) fails Unconfirmed { report: rewritten, .. }

  expect monitor.violations() == [not_allowed, not_allowed, not_found, not_allowed]
}

test "a violation that's caught can be passed on later in the same run" {
  monitor = Monitor(parties)
  expect call(monitor, render, 1, () => {
    expect read_bad_answer(monitor) fails Violation(not_found)
    expect misuse_read(monitor) fails Violation(not_allowed)
    raise(not_found)
  }) fails Violation(not_found)
}

test "a real violation is unconfirmed if it's another monitor's, or no monitor's" {
  monitor = Monitor(parties)
  other = Monitor(parties)
  expect call(monitor, render, 1, () => read_bad_answer(other)) fails Unconfirmed {
    report: not_found,
    ..,
  }

  expect call(monitor, render, 1, () => {
    reader.call(parties, 1, (_, _) => true, (_, _, _) => false, n => n)
  }) fails Unconfirmed { report: not_found, .. }

  expect monitor.violations().is_empty()
}

test "an unconfirmed report keeps the place of the first check that it reached" {
  monitor = Monitor(parties)
  expect outcome(() => call(monitor, render, 1, () => {
    expect misuse_read(monitor) fails Violation(not_allowed)
    call(monitor, reader, 1, () => raise(not_allowed))
  })) == "unconfirmed report at render > argument read: {not_allowed}"
}

test "an evaluator's violation only passes if it was found while that condition was evaluated" {
  monitor = Monitor(parties)
  expect monitor.check(width, 1, (_, _) => read_bad_answer(monitor) > 0) fails Violation(not_found)
  expect outcome(() => monitor.check(width, 1, (_, _) => raise(not_found) > 0))
    == "unconfirmed report at width: {not_found}"

  expect outcome(
    () => monitor.call(
      render,
      1,
      pre: (_, _) => (read_bad_answer(monitor) catch _ { 1 }) > 0,
      post: (_, _, _) => raise(not_found) > 0,
      body: _ => read_bad_answer(monitor) catch _ { 1 },
    )
  ) == "unconfirmed report at render: {not_found}"
}

fn call_generically<E>(monitor: Monitor, body: fn() -> Int fails E) -> Int
    fails Violation | Unconfirmed | ShutOut | E {
  call(monitor, render, 1, body)
}

fn call_hiding(monitor: Monitor, violation: Violation) -> Int {
  call_generically(monitor, () => raise(violation))
}

test "a violation that's hidden in a bare E stays an ordinary failure" {
  monitor = Monitor(parties)
  expect call_hiding(monitor, not_found) fails Violation(not_found)
  expect monitor.violations().is_empty()
}

test "an unconfirmed report prints on one line" {
  monitor = Monitor(parties)
  contract = Function { ..render, place: Place("a\nb") }
  expect outcome(() => call(monitor, contract, 1, () => raise(Violation {
    ..not_found,
    culprit: "c\rd",
  })))
    == `unconfirmed report at a\nb: c\rd broke a promise to plugin at render > argument read: postcondition found isn't met`
}
