import contracts { Function, Parties, Place, Violation }

type Rule = positive
type Positive = Function<Rule, Rule>

const parties = Parties { provider: "library", client: "app" }

fn positive_at(place: Place) -> Positive {
  Function { place, requires: :rule(:positive), ensures: :rule(:positive) }
}

fn call(
  contract: Positive,
  between: Parties,
  argument: Int,
  body: fn(Int) -> Int fails Violation,
) -> Int {
  contract.call(between, argument, (_, n) => n > 0, (_, _, n) => n > 0, body)
}

const apply = positive_at(Place("apply"))
const callback = positive_at(apply.place.argument("f"))

test "a callback's argument is owed by the provider, and its result by the client" {
  expect call(apply, parties, 1, n => call(callback, parties, n, m => m + 1)) == 2

  expect call(apply, parties, 1, n => call(callback, parties, -n, m => m)) fails Violation {
    culprit: "library",
    promise: :precondition,
    ..,
  }

  expect call(apply, parties, 1, n => call(callback, parties, n, m => -m)) fails Violation {
    culprit: "app",
    promise: :postcondition,
    ..,
  }
}

// A provider that misuses its callback, and catches the violation.
fn cover_up(does_rewrite: Bool, call_back: fn(Int) -> Int fails Violation) -> Int {
  call_back(0) catch violation {
    if does_rewrite {
      fail Violation { ..violation, culprit: "app", victim: "library" }
    }

    1
  }
}

// A violation is an ordinary failure, and only a monitor keeps a record of them.
test "a provider can hide or rewrite a violation, but not one that the client recorded first" {
  does_rewrite = each(false, true)
  var recorded = List<Text>(), reported = List<Text>()
  _ = call(apply, parties, 1, _ => cover_up(does_rewrite, n => {
    call(callback, parties, n, m => m) catch violation {
      recorded.push(violation.culprit)
      fail violation
    }
  })) catch violation {
    reported.push(violation.culprit)
  }

  expect reported.join(" ") == if does_rewrite { "app" } else { "" }
  expect recorded == ["library"]
}

test "a function that's returned keeps the roles of the one that returned it" {
  (place, caller, supplier) = each(
    (apply.place.result("g"), "app", "library"),
    (callback.place.result("g"), "library", "app"),
  )

  expect call(positive_at(place), parties, 0, _ => 1) fails Violation { culprit: caller, .. }
  expect call(positive_at(place), parties, 1, _ => 0) fails Violation { culprit: supplier, .. }
}

// What the two parties send at one level of nesting.
data Exchange { argument: Int, result: Int }

// `caller` calls a function of `callee`'s and passes it a callback, which `callee` calls with
// another callback, and so on. Each party signs `liars` as it sends a bad number, so the test knows
// who's at fault without working it out from the place.
fn play(place: Place, caller: Str, callee: Str, script: [Exchange], edit liars: List<Text>) {
  exchange = script.first() else return
  if exchange.argument <= 0 { liars.push(caller) }
  _ = call(positive_at(place), parties, exchange.argument, _ => {
    play(place.argument("next"), caller: callee, callee: caller, script[1..], edit liars)
    if exchange.result <= 0 { liars.push(callee) }
    exchange.result
  })
}

fn expect_first_liar_is_blamed(script: [Exchange]) {
  var liars = List<Text>()
  play(Place("start"), caller: "app", callee: "library", script, edit liars) catch violation {
    expect liars == [violation.culprit] and violation.victim != violation.culprit
    return
  }

  expect liars.is_empty()
}

test "the first party to send a bad value is blamed, and nothing more runs" (
  script: List<Exchange>,
) {
  expect_first_liar_is_blamed(script)
}

test "a single lie is traced to its teller at every depth" {
  var script = List.filled(12, Exchange { argument: 1, result: 1 })
  script[each(0..12)] =
    each(Exchange { argument: 0, result: 1 }, Exchange { argument: 1, result: 0 })
  expect_first_liar_is_blamed(script)
}

test "a go-between passes the blame on by having a contract with each side" {
  upstream = Parties { provider: "library", client: "host" }
  downstream = Parties { provider: "host", client: "app" }

  expect call(apply, downstream, 1, n => call(apply, upstream, n, _ => 0)) fails Violation {
    culprit: "library",
    victim: "host",
    ..,
  }

  expect call(apply, downstream, 0, n => call(apply, upstream, n, _ => 1)) fails Violation {
    culprit: "app",
    victim: "host",
    ..,
  }
}
