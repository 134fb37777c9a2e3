// When a monitor shuts its provider out.
import contracts {
  Function, Ledgers, Monitor, Monitors, Parties, Place, Sequence, ShutOut, Violation,
}
import ./fixtures/bags { add, monitored_bag }
import ./fixtures/common { call, must_not_run, outcome, parties, totals }
import ./fixtures/renderer {
  bad_render, misuse_read, not_allowed, read_well, reader, render, width,
}

with Monitors = Ledgers()

fn shut_out_by_three_offenses() -> Monitor {
  monitor = Monitor(parties, limit: 2)
  expect call(monitor, render, 1, () => {
    for _ in 0..3 { expect misuse_read(monitor) fails Violation(not_allowed) }
    read_well(monitor)
  }) == 5

  monitor
}

test "a call that's under way finishes, and new ones are refused before anything runs" {
  monitor = shut_out_by_three_offenses()
  expect monitor.is_shut_out()
  expect outcome(
    () => monitor.call(
      render,
      -1,
      pre: (_, _) => must_not_run() > 0,
      post: (_, _, _) => must_not_run() > 0,
      body: _ => must_not_run(),
    )
  ) == "plugin is shut out at render"

  var object = monitored_bag(monitor)
  expect outcome(
    () => object.call(add, (), (_, _) => must_not_run() > 0, (edit _, _) => must_not_run())
  ) == "plugin is shut out at bag > method add"

  var cursor = monitor.start(Sequence { place: Place("ids") })
  expect outcome(() => cursor.pull(() => must_not_run())) == "plugin is shut out at ids"
  expect cursor.seen.count == 0
  expect totals(monitor) == (3, 0)
}

test "after a readmission, only the provider's new violations count" {
  monitor = shut_out_by_three_offenses()
  monitor.readmit()
  expect monitor.violations() == [not_allowed, not_allowed, not_allowed]
  for _ in 0..2 {
    expect call(monitor, render, -1, () => 1) fails Violation { culprit: "host", .. }
  }

  for _ in 0..2 {
    expect not monitor.is_shut_out()
    expect outcome(() => call(monitor, render, 1, () => -1)) == bad_render
  }

  expect monitor.is_shut_out() and totals(monitor) == (5, 2)
}

test "just what the provider supplies is refused, at any depth" {
  monitor = Monitor(parties, limit: 0)
  (place, expected) = each(
    (reader.place, "1"),
    (reader.place.result("next"), "1"),
    (render.place.result("next"), "plugin is shut out at render > result next"),
    (reader.place.argument("done"), "plugin is shut out at render > argument read > argument done"),
  )

  var cursor = monitor.start(Sequence { place })
  expect outcome(() => cursor.pull(() => 1)) == expected
  expect outcome(() => monitor.call(Function { place }, (), _ => 1)) == expected
}

test "a shut-out provider's values are still checked and recorded" {
  monitor = shut_out_by_three_offenses()
  expect monitor.check(width, 1, (_, n) => n > 0) == 1
  expect monitor.check(width, 0, (_, n) => n > 0) fails Violation { .. }
  expect totals(monitor) == (4, 0)
}

test "a body isn't started if its own evaluator shut the provider out" {
  monitor = Monitor(parties, limit: 1)
  expect monitor.call(
    render,
    1,
    pre: (_, _) => (misuse_read(monitor) catch _ { 1 }) > 0,
    post: (_, _, _) => true,
    body: _ => must_not_run(),
  ) fails ShutOut { .. }

  monitor.readmit()
  var object = monitored_bag(monitor)
  expect object.call(
    add,
    (),
    sound: (_, _) => (misuse_read(monitor) catch _ { 1 }) > 0,
    body: (edit _, _) => must_not_run(),
  ) fails ShutOut { .. }
}

test "a refusal passes outward unchanged, and isn't recorded" {
  monitor = Monitor(parties, limit: 0)
  expect outcome(() => call(monitor, reader, 1, () => call(monitor, render, 1, must_not_run)))
    == "plugin is shut out at render"
  expect monitor.violations().is_empty()
}

test "a refusal prints on one line" {
  monitor = Monitor(Parties { provider: "a\nb", client: "host" }, limit: 0)
  expect outcome(() => monitor.call(Function { place: Place("c\u{1b}") }, (), _ => 1))
    == `a\nb is shut out at c\u{1b}`
}

test "monitors with the same parties shut out and readmit separately" {
  first = shut_out_by_three_offenses()
  second = shut_out_by_three_offenses()
  second.readmit()
  expect first.is_shut_out() and not second.is_shut_out()
}
