// Several tasks under one monitor.
import contracts { Ledgers, Monitor, Monitors, Violation }
import cores
import tasks
import ./fixtures/common { call, outcome, parties, raise, totals }
import ./fixtures/renderer {
  bad_render, misuse_read, not_allowed, not_found, read_bad_answer, render,
}

test "offenses on several cores are each recorded once, and no forgery passes" {
  forged = Violation { ..not_found, condition: "fair" }
  simulate(only: [], () => with Monitors = Ledgers() {
    monitor = Monitor(parties)
    outcomes = cores.map(
      [false, true, false],
      does_forge => outcome(() => call(monitor, render, 1, () => {
        _ = misuse_read(monitor) catch _ {}
        if does_forge { raise(forged) } else { read_bad_answer(monitor) }
      })),
    )

    expect outcomes == ["{not_found}", "unconfirmed report at render: {forged}", "{not_found}"]
    expect totals(monitor) == (3, 2) and monitor.violations().size == 5
  })
}

fn after(delay: Duration) -> Int {
  _ = tasks.sleep(delay)
  1
}

test "when another task shuts the provider out, a running body finishes and no other starts"
    with Monitors = Ledgers() {
  monitor = Monitor(parties, limit: 1)
  (running, waiting, offending) = tasks.all(
    () => outcome(() => call(monitor, render, 1, () => after(2s))),
    () => outcome(
      () => monitor.call(render, 1, (_, _) => after(2s) > 0, (_, _, _) => true, n => n)
    ),
    () => outcome(() => after(1s) + misuse_read(monitor)),
  )

  expect running == "1"
  expect waiting == "plugin is shut out at render"
  expect offending == "{not_allowed}"
}

test "when another task shuts the provider out, just the calls that haven't started get defaults"
    with Monitors = Ledgers() {
  monitor = Monitor(parties, limit: 1)
  (running, waiting, late, _) = tasks.all(
    () => call(monitor, render, 1, () => after(2s), default: 7),
    () => monitor.call(render, 1, (_, _) => after(2s) > 0, (_, _, _) => true, n => n, default: 8),
    () => call(monitor, render, after(2s), () => 1, default: 9),
    () => outcome(() => after(1s) + misuse_read(monitor)),
  )

  expect (running, waiting, late) == (1, 8, 9)
  expect monitor.violations() == [not_allowed] and monitor.is_shut_out()
}

test "when another task readmits the provider while `pre` runs, the body runs after all"
    with Monitors = Ledgers() {
  monitor = Monitor(parties, limit: 1)
  expect outcome(() => call(monitor, render, 1, () => -1)) == bad_render
  (answer, _) = tasks.all(
    () => monitor.call(render, 1, (_, _) => after(2s) > 0, (_, _, n) => n > 0, _ => 5, default: 7),
    () => {
      _ = after(1s)
      monitor.readmit()
    },
  )

  expect answer == 5 and totals(monitor) == (1, 0) and not monitor.is_shut_out()
}
