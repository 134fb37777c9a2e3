// The harm that blame must never do, stated by who sent what, and not by roles or places.
part of proved

// The client calls the provider's function and hands it a callback. The provider calls that, and
// hands it a callback of its own, which the client calls. The lists say which rules hold of what
// each party sends, in the order that it's sent.
pub data Sent {
  client_calls: List<Int>,
  provider_calls_back: List<Int>,
  client_calls_again: List<Int>,
  provider_answers_again: List<Int>,
  client_answers: List<Int>,
  provider_answers: List<Int>,
}

// All three functions have the same conditions, but each may fare differently under them.
pub fn call_with_callbacks(
  parties: Parties,
  name: Str,
  requires: Condition<Int>,
  ensures: Condition<Int>,
  sent: Sent,
) fails Violation {
  spec client_is_honest = requires.is_met(sent.client_calls)
    and requires.is_met(sent.client_calls_again)
    and ensures.is_met(sent.client_answers)
  spec provider_is_honest = requires.is_met(sent.provider_calls_back)
    and ensures.is_met(sent.provider_answers_again)
    and ensures.is_met(sent.provider_answers)

  // No broken promise goes unreported, and a party that keeps its own is never the culprit.
  claim succeeds == (client_is_honest and provider_is_honest)
  claim if client_is_honest and fails violation { violation.culprit == parties.provider }
  claim if provider_is_honest and fails violation { violation.culprit == parties.client }

  outer = Function { place: Place(name), requires, ensures }
  middle = Function { place: outer.place.argument(name), requires, ensures }
  inner = Function { place: middle.place.argument(name), requires, ensures }
  exchange(outer, parties, sent.client_calls, sent.provider_answers, () => {
    exchange(middle, parties, sent.provider_calls_back, sent.client_answers, () => {
      exchange(inner, parties, sent.client_calls_again, sent.provider_answers_again, () => {})
    })
  })
}

fn exchange(
  contract: Function<Int, Int>,
  parties: Parties,
  pre_truths: [Int],
  post_truths: [Int],
  body: fn() fails Violation,
) fails Violation {
  contract.call(
    parties,
    (),
    pre: (rule, _) => pre_truths.has(rule),
    post: (rule, _, _) => post_truths.has(rule),
    body: _ => body(),
  )
}
