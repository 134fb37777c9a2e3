// Calls that answer with a default while the provider is shut out.
import contracts {
  Function, Ledgers, Monitor, Monitors, NoRule, Place, ShutOut, Unconfirmed, Value, Violation,
}
import ./fixtures/common { Busy, call, must_not_run, outcome, parties, raise, reports, totals }
import ./fixtures/renderer {
  bad_render, misuse_read, not_allowed, not_found, reader, render, width,
}

with Monitors = Ledgers()

const done = Function { place: reader.place.argument("done") }

test "each call returns its own default, from the shutting out until the readmission" {
  monitor = Monitor(parties, limit: 1)
  expect call(monitor, render, 1, () => 5, default: 7) == 5
  expect outcome(() => call(monitor, render, 1, () => -1, default: 7)) == bad_render
  expect call(monitor, render, 1, must_not_run, default: 7) == 7
  expect call(monitor, render, 1, must_not_run, default: 9) == 9
  expect reports(monitor) == [bad_render]
  expect totals(monitor) == (1, 0) and monitor.is_shut_out()

  expect outcome(() => call(monitor, render, 1, must_not_run)) == "plugin is shut out at render"
  monitor.readmit()
  expect call(monitor, render, 1, () => 5, default: 7) == 5
}

test "a body that shuts its provider out still gives its own result" {
  monitor = Monitor(parties, limit: 1)
  expect call(monitor, render, 1, () => misuse_read(monitor) catch _ { 5 }, default: 7) == 5
  expect call(monitor, render, 1, must_not_run, default: 7) == 7
}

// Fails with a refusal that has the same monitor and place as an outer `render`'s own would.
fn offend_then_render(monitor: Monitor) -> Int {
  _ = misuse_read(monitor) catch _ {}
  call(monitor, render, 1, must_not_run)
}

test "a body that shuts its provider out still gives its own failure" {
  monitor = Monitor(parties, limit: 1)
  expect call(monitor, render, 1, () => misuse_read(monitor), default: 7) fails Violation(
    not_allowed
  )

  monitor.readmit()
  expect call(monitor, render, 1, () => offend_then_render(monitor), default: 7) fails ShutOut {
    ..,
  }
}

fn read_then_done(monitor: Monitor, done_default: Int?) -> Int {
  call(monitor, reader, 1, default: 3, () => {
    monitor.call(done, (), _ => must_not_run(), default: done_default)
  })
}

test "a callback's refusal is replaced by its own default, and not by its caller's" {
  monitor = Monitor(parties, limit: 0)
  expect outcome(() => read_then_done(monitor, done_default: none))
    == "plugin is shut out at render > argument read > argument done"
  expect read_then_done(monitor, done_default: 4) == 4
  expect monitor.violations().is_empty()
}

test "another monitor's refusal passes through a body, as its other failures do" {
  monitor = Monitor(parties)
  other = Monitor(parties, limit: 0)
  expect call(
    monitor,
    render,
    1,
    () => call(other, render, 1, must_not_run),
    default: 7,
  ) fails ShutOut { .. }
  expect call(monitor, render, 1, () => fail Busy {}, default: 7) fails Busy {}
  expect call(monitor, render, 1, () => raise(not_found), default: 7) fails Unconfirmed { .. }
}

// The evaluator for `ready` finds a bad value of the plugin's, and catches the violation.
fn render_after_bad_width(monitor: Monitor, is_ready: Bool, default: Int = 7) -> Int {
  monitor.call(
    render,
    1,
    pre: (_, _) => {
      _ = monitor.check(width, 0, (_, n) => n > 0) catch _ {}
      is_ready
    },
    post: (_, _, n) => n > 0,
    body: _ => must_not_run(),
    default: default,
  )
}

test "a call returns its default if its own evaluator shut the provider out" {
  monitor = Monitor(parties, limit: 1)
  expect render_after_bad_width(monitor, is_ready: true) == 7
  expect monitor.violations() is [Violation { culprit: "plugin", promise: :value, .. }]
}

test "a precondition that's found unmet is reported, though the provider was shut out meanwhile" {
  monitor = Monitor(parties, limit: 1)
  expect render_after_bad_width(monitor, is_ready: false) fails Violation { culprit: "host", .. }
  expect totals(monitor) == (1, 1)
}

test "a refusal that comes out of an evaluator passes on" {
  monitor = Monitor(parties, limit: 1)
  refused_rule = each("ready", "positive")
  expect monitor.call(
    render,
    1,
    pre: (rule, _) => rule != refused_rule or offend_then_render(monitor) > 0,
    post: (_, _, _) => offend_then_render(monitor) > 0,
    body: _ => 5,
    default: 7,
  ) fails ShutOut { .. }
}

test "a default doesn't hide a bad argument, whether or not the provider is shut out" {
  monitor = Monitor(parties, limit: each(0, 1))
  expect call(monitor, render, -1, must_not_run, default: 7) fails Violation { culprit: "host", .. }
  expect monitor.violations() is [Violation { culprit: "host", promise: :precondition, .. }]
}

test "a default that breaks the postcondition leaves the call refused, and blames nobody" {
  monitor = Monitor(parties, limit: 1)

  // The provider is shut out during the first call, and before the second. Each `pre` finds one
  // offense.
  for calls in 1..=2 {
    expect outcome(() => render_after_bad_width(monitor, is_ready: true, default: -7))
      == "plugin is shut out at render"
    expect totals(monitor) == (calls, 0)
  }
}

test "a default is judged with its call's argument" {
  monitor = Monitor(parties, limit: 0)
  grow = Function<NoRule, Text> { place: Place("grow"), ensures: :rule("larger") }
  (size, expected) = each((6, "7"), (7, "plugin is shut out at grow"))
  expect outcome(
    () => monitor.call(
      grow,
      size,
      post: (_, given, n) => n > given,
      body: _ => must_not_run(),
      default: 7,
    )
  ) == expected
}

test "an evaluator that's judging a default can fail, but can't make a violation up" {
  monitor = Monitor(parties, limit: 0)
  (is_busy, expected) = each((true, "busy"), (false, "unconfirmed report at render: {not_found}"))
  expect outcome(
    () => monitor.call(
      render,
      1,
      pre: (_, _) => true,
      post: (_, _, _) => if is_busy { fail Busy {} } else { raise(not_found) > 0 },
      body: _ => must_not_run(),
      default: 7,
    )
  ) == expected
}

test "a default isn't judged while the provider is admitted" {
  expect Monitor(parties).call(
    render,
    1,
    pre: (_, _) => true,
    post: (_, _, n) => n == 5 or must_not_run() > 0,
    body: _ => 5,
    default: -7,
  ) == 5
}

test "a default makes no difference to a function that the client supplies" {
  monitor = Monitor(parties, limit: 0)
  expect call(monitor, reader, 1, () => 5, default: 3) == 5
  expect call(monitor, reader, -1, () => 5, default: 3) fails Violation(not_allowed)
  expect call(monitor, reader, 1, () => -1, default: 3) fails Violation(not_found)
}

test "an optional result can default to none, and a call with no result can be skipped" {
  monitor = Monitor(parties, limit: 0)
  expect monitor.call(done, (), _ => some(must_not_run()), default: some(none)) is none
  expect monitor.call(done, (), _ => some(must_not_run()), default: some(some(4))) == 4
  expect monitor.call(done, (), _ => some(must_not_run()), default: none) fails ShutOut { .. }
  monitor.call(done, (), _ => _ = must_not_run(), default: ())
}

// The postcondition would panic on an empty list.
fn pick_from(monitor: Monitor, offered: [Int], default: Int?) -> Int {
  monitor.call(
    Function<Text, Text> {
      place: Place("pick"),
      requires: :rule("has_offers"),
      ensures: :rule("at_most_first"),
    },
    offered,
    pre: (_, offers) => if default is none { must_not_run() > 0 } else { not offers.is_empty() },
    post: (_, offers, picked) => picked <= offers[0],
    body: _ => must_not_run(),
    default: default,
  )
}

test "a call with a default blames its caller for a bad argument, and doesn't judge the default" {
  monitor = Monitor(parties, limit: 0)
  expect outcome(() => pick_from(monitor, [], default: 0))
    == "host broke a promise to plugin at pick: precondition has_offers isn't met"
  expect pick_from(monitor, [4], default: 0) == 0
  expect outcome(() => pick_from(monitor, [], default: none)) == "plugin is shut out at pick"
  expect totals(monitor) == (0, 1)
}

// The postcondition's evaluator checks the result against a contract of its own.
fn render_width(monitor: Monitor, answer: Int, default: Int, does_catch: Bool = false) -> Int {
  result_width = Value { ..width, place: render.place.result("width") }
  monitor.call(
    render,
    1,
    pre: (_, _) => true,
    post: (_, _, columns) => {
      _ = monitor.check(result_width, columns, (_, n) => n > 0) catch problem {
        if not does_catch { fail problem }
      }

      true
    },
    body: _ => answer,
    default: default,
  )
}

test "a check that a default fails doesn't blame the provider, caught or not" {
  monitor = Monitor(parties, limit: 1)
  expect [5, -1, 5, 5].map(answer => outcome(() => render_width(monitor, answer, default: 0))) == [
    "5",
    "plugin broke a promise to host at render > result width: positive isn't met",
    "plugin is shut out at render",
    "plugin is shut out at render",
  ]

  expect render_width(monitor, 5, default: 7) == 7
  expect render_width(monitor, 5, default: 0, does_catch: true) == 0
  expect totals(monitor) == (1, 0)
}

// The postcondition's evaluator gives the result to the host's callback, which answers `points`.
fn pick_and_score(monitor: Monitor, default: Int, points: Int) -> Int {
  pick = Function<NoRule, Text> { place: Place("pick"), ensures: :rule("scores") }
  score = Function<Text, Text> {
    place: pick.place.argument("score"),
    requires: :rule("was_offered"),
    ensures: :rule("positive"),
  }

  monitor.call(
    pick,
    [1, 2],
    post: (_, offers, picked) => {
      monitor.call(score, picked, (_, n) => offers.has(n), (_, _, n) => n > 0, _ => points) > 0
    },
    body: _ => must_not_run(),
    default: default,
  )
}

test "a callback that's given a default blames the host for its answer, and the plugin for nothing" {
  monitor = Monitor(parties, limit: 0)
  expect outcome(() => pick_and_score(monitor, default: 7, points: 1))
    == "plugin is shut out at pick"
  expect pick_and_score(monitor, default: 2, points: 1) == 2
  expect monitor.violations().is_empty()

  bad_score =
    "host broke a promise to plugin at pick > argument score: postcondition positive isn't met"
  expect outcome(() => pick_and_score(monitor, default: 2, points: -1)) == bad_score
  expect reports(monitor) == [bad_score]
}
