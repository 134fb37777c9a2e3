// The interface that the tests of monitors share. A plugin's `render` is handed the host's `read`.
import contracts { Function, Monitor, Parties, Place, ShutOut, Unconfirmed, Violation }

pub const parties = Parties { provider: "plugin", client: "host" }

pub const render = Function<Text, Text> {
  place: Place("render"),
  requires: :rule("ready"),
  ensures: :rule("positive"),
}

pub const reader = Function<Text, Text> {
  place: render.place.argument("read"),
  requires: :rule("allowed"),
  ensures: :rule("found"),
}

pub const not_allowed = Violation {
  culprit: "plugin",
  victim: "host",
  role: :provider,
  place: reader.place,
  promise: :precondition,
  condition: "allowed",
}

pub const not_found = Violation {
  culprit: "host",
  victim: "plugin",
  role: :client,
  place: reader.place,
  promise: :postcondition,
  condition: "found",
}

expect "{not_allowed}"
  == "plugin broke a promise to host at render > argument read: precondition allowed isn't met"

expect "{not_found}"
  == "host broke a promise to plugin at render > argument read: postcondition found isn't met"

// Each rule says that a number is positive.
pub fn call<E>(
  monitor: Monitor,
  contract: Function<Text, Text>,
  argument: Int,
  body: fn() -> Int fails Violation | Unconfirmed | ShutOut | E,
  default: Int? = none,
) -> Int fails Violation | Unconfirmed | ShutOut | E {
  monitor.call(
    contract,
    argument,
    (_, n) => n > 0,
    (_, _, n) => n > 0,
    _ => body(),
    default: default,
  )
}

pub fn read_well(monitor: Monitor) -> Int { call(monitor, reader, 1, () => 5) }
pub fn misuse_read(monitor: Monitor) -> Int { call(monitor, reader, -1, () => 5) }
pub fn read_bad_answer(monitor: Monitor) -> Int { call(monitor, reader, 1, () => -1) }

// The provider's and then the client's.
pub fn totals(monitor: Monitor) -> (Int, Int) { (monitor.total(:provider), monitor.total(:client)) }

// A failure of the user's own.
pub data Busy {}

pub fn raise(violation: Violation) -> Int { fail violation }
pub fn must_not_run() -> Int { panic("the plugin is shut out") }

// What `work` returns or fails with, as it prints.
pub fn outcome(work: fn() -> Int? fails Violation | Unconfirmed | ShutOut | Busy) -> Text {
  answer = work() catch problem {
    return if problem is Busy(_) { "busy" } else { "{problem}" }
  }

  answer.map(number => "{number}") else "end"
}
