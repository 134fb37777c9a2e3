import contracts { Place, Value, Violation, rules }
import ./fixtures/common { Ticket, parties }

type PortRule = unprivileged | at_most(Int)

fn port_holds(rule: PortRule, number: Int) -> Bool {
  match rule {
    :unprivileged => number >= 1024
    :at_most(limit) => number <= limit
  }
}

fn port_at(place: Place) -> Value<PortRule> {
  Value { place, meets: rules([:unprivileged, :at_most(65535)]) }
}

test "a good value comes back, and a bad one is blamed on its provider" (number: Int) {
  contract = port_at(Place("port"))
  if 1024 <= number <= 65535 {
    expect contract.check(parties, number, port_holds) == number
  } else {
    expect contract.check(parties, number, port_holds) fails Violation { culprit: "plugin", .. }
  }
}

test "a report says who, where and what" {
  place = Place("listen").argument("port")
  expect port_at(place).check(parties, 70_000, port_holds) fails Violation {
    culprit: "host",
    victim: "plugin",
    role: :client,
    place: Place { root: "listen", steps: [:argument("port")] },
    promise: :value,
    condition: "at_most(65535)",
    evidence: _,
  }
}

fn report(place: Place) -> Text {
  _ = port_at(place).check(parties, 80, port_holds) catch violation { return "{violation}" }
  "kept"
}

test report {
  Place("port")                    => "plugin broke a promise to host at port: unprivileged isn't met"
  Place("open").result("port")     =>
    "plugin broke a promise to host at open > result port: unprivileged isn't met"
  Place("listen").argument("port") =>
    "host broke a promise to plugin at listen > argument port: unprivileged isn't met"
}

test "a value that can't be copied passes through" {
  ticket = port_at(Place("ticket"))
    .check(parties, Ticket { number: 2000 }, (rule, held) => port_holds(rule, held.number))

  expect ticket.number == 2000
}
