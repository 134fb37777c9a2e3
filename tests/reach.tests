// Which checks an evaluator's excuse reaches.
import contracts {
  Function, Ledgers, Method, Monitor, Monitoring, Monitors, NoRule, Object, Place, ShutOut,
  Unconfirmed, Violation,
}
import sim
import tasks
import ./fixtures/bags { check_even, check_even_after, not_even }
import ./fixtures/common { outcome, parties, raise, reports, totals }
import ./fixtures/renderer { misuse_read, not_allowed, read_bad_answer }

with Monitors = Ledgers()

const sized = Function<NoRule, Text> { place: Place("size"), ensures: :rule("good") }

// Has `post` judge a default, which excuses the provider.
fn judge<E>(
  monitor: Monitor,
  post: readonly fn() -> Bool fails Violation | Unconfirmed | ShutOut | E allowing Monitoring,
) -> Int fails Violation | Unconfirmed | ShutOut | E {
  monitor.call(sized, (), post: (_, _, _) => post(), body: _ => 1, default: 0)
}

fn offend(monitor: Monitor, after: Duration = 0s) -> Bool {
  check_even_after(after, monitor, 1) catch _ { true }
}

test "it reaches the tasks that the evaluator starts, and ends with the evaluator" {
  monitor = Monitor(parties, limit: 0)
  expect judge(monitor, () => tasks.map_index(2, _ => offend(monitor)).size == 2) == 0
  expect totals(monitor) == (0, 0)
  _ = offend(monitor)
  expect reports(monitor) == [not_even]
}

test "an inner evaluator keeps the outer one's excuse, and doesn't leave its own behind" {
  outer = Monitor(parties, limit: 0)
  inner = Monitor(parties, limit: 0)
  expect judge(outer, () => {
    judge(inner, () => offend(outer) and offend(inner)) == 0 and offend(outer) and offend(inner)
  }) == 0

  expect totals(outer) == (0, 0) and totals(inner) == (1, 0)
}

// A task offends under one monitor, perhaps while it judges a default under one.
type Which = Int where 0 <= it < 3
data Errand { judges_under: Which?, offends_under: Which, seconds: u8 }

test "each task's offense is recorded unless that task's own evaluator excuses it" (
  errands: [Errand; 8],
) {
  monitors = List.filled_by(3, _ => Monitor(parties, limit: 0))
  _ = tasks.map(errands, errand => {
    monitor = monitors[errand.offends_under]
    delay = Duration.from_seconds(errand.seconds)
    which = errand.judges_under else return offend(monitor, delay)
    judge(monitors[which], () => offend(monitor, delay)) == 0
  })

  for which, monitor in monitors {
    expect monitor.total(:provider)
      == errands.count(errand => errand.offends_under == which and errand.judges_under != which)
  }
}

test "any number of evaluators are each excused at once, and the tasks beside them aren't" {
  monitors = List.filled_by(200, _ => Monitor(parties, limit: 0))
  _ = tasks.map(
    monitors,
    monitor => tasks.all(
      () => judge(monitor, () => offend(monitor, 2s)),
      () => offend(monitor, 1s),
    ),
  )

  expect monitors.all(monitor => totals(monitor) == (1, 0))
}

// A hundred excuses that didn't end would use up the depths, and the last evaluator would share
// some.
test "evaluators that return or fail leave no excuse behind" {
  (number, expected) = each((2, "0"), (1, "plugin is shut out at size"))
  monitors = List.filled_by(100, _ => Monitor(parties, limit: 0))
  for monitor in monitors {
    expect outcome(() => judge(monitor, () => check_even(monitor, number))) == expected
  }

  expect judge(Monitor(parties, limit: 0), () => monitors.all(monitor => offend(monitor))) == 0
  expect monitors.all(monitor => totals(monitor) == (1, 0))
}

test "evaluators that panic leave no excuse behind" {
  sim.allow_panics(100)
  monitors = List.filled_by(100, _ => Monitor(parties, limit: 0))
  for monitor in monitors {
    expect tasks.isolated(() => judge(monitor, () => panic("a bug"))) fails tasks.StopReport { .. }
  }

  expect judge(Monitor(parties, limit: 0), () => monitors.all(monitor => offend(monitor))) == 0
  expect monitors.all(monitor => totals(monitor) == (1, 0))
}

test "a made-up report against the provider is unconfirmed, and not excused" {
  expect outcome(() => judge(Monitor(parties, limit: 0), () => raise(not_allowed) > 0))
    == "unconfirmed report at size: {not_allowed}"
}

test "a plugin can't hide an offense in the evaluator of an interrupted object of its own" {
  monitor = Monitor(parties)
  decoy = Monitor(parties)
  contract = Object<Text> { place: Place("decoy"), invariant: :rule("sound") }
  var object = decoy.guard(contract, (), (_, _) => true)
  poke = Method { name: "poke" }
  expect object.call(
    poke,
    (),
    (_, _) => true,
    (edit _, _) => read_bad_answer(decoy),
  ) fails Violation { .. }
  expect object.call(
    poke,
    (),
    (_, _) => misuse_read(monitor) > 0,
    (edit _, _) => 1,
  ) fails Unconfirmed { .. }
  expect monitor.violations() == [not_allowed]
}

// The checks in `post` stay under the caller's Ledgers, as a host's callback would. stet warns of
// that, but it's what this is for.
fn judge_under_own_ledgers(post: readonly fn() -> Bool allowing Monitoring) -> Int {
  with Monitors = Ledgers() { judge(Monitor(parties, limit: 0), post) }
}

// README.md lists this among the package's limits.
test "an evaluator under other Ledgers is mistaken for one that the host's monitor is running" {
  (host_takes, total) = each((0s, 1), (2s, 0))
  monitor = Monitor(parties, limit: 0)
  expect tasks.all(
    () => judge(monitor, () => check_even_after(host_takes, monitor, 2)),
    () => judge_under_own_ledgers(() => offend(monitor, 1s)),
  ) == (0, 0)

  expect monitor.total(:provider) == total
}
