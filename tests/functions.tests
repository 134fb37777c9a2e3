import contracts { Condition, Function, Parties, Place, Violation, rules }
import ./fixtures/common { Busy, busy }

type RootPre = non_negative
type RootPost = not_too_large | not_too_small

const parties = Parties { provider: "math", client: "app" }

const square_root = Function<RootPre, RootPost> {
  place: Place("square_root"),
  requires: :rule(:non_negative),
  ensures: rules([:not_too_large, :not_too_small]),
}

fn pre(_rule: RootPre, square: i16) -> Bool { square >= 0 }

fn post(rule: RootPost, square: i16, root: Int) -> Bool {
  match rule {
    :not_too_large => root * root <= square
    :not_too_small => (root + 1) * (root + 1) > square
  }
}

test "the body runs once on a good argument, and never on a bad one" (square: i16) {
  var runs = 0
  root = square_root.call(parties, square, pre, post, number => {
    runs += 1
    Int(number).isqrt()
  }) catch violation {
    expect square < 0 and runs == 0
    expect "{violation}"
      == "app broke a promise to math at square_root: precondition non_negative isn't met"

    return
  }

  expect root == Int(square).isqrt() and runs == 1
}

test "a bad result is blamed on the provider" {
  (root, broken) = each((2, "not_too_small"), (4, "not_too_large"))
  expect square_root.call(parties, 9, pre, post, _ => root) fails Violation {
    culprit: "math",
    victim: "app",
    role: :provider,
    promise: :postcondition,
    condition: broken,
    ..,
  }
}

test "parties that share a name are told apart by role" {
  same = Parties { provider: "me", client: "me" }
  expect square_root.call(same, -1, pre, post, _ => 0) fails Violation { role: :client, .. }
  expect square_root.call(same, 1, pre, post, _ => 0) fails Violation { role: :provider, .. }
}

test "a failure of the body or of an evaluator passes through, and blames nobody" {
  expect square_root.call(parties, 9, pre, post, _ => busy()) fails Busy {}
  expect square_root.call(parties, 9, (_, n) => busy() > 0, post, _ => 3) fails Busy {}
  expect square_root.call(parties, 9, pre, (_, n, _) => busy() > 0, _ => 3) fails Busy {}
}

test "a condition that's left out needs no evaluator" {
  only_pre = Function<RootPre> { place: Place("log"), requires: :rule(:non_negative) }
  expect only_pre.call(parties, 1, pre, n => "{n}") == "1"
  expect only_pre.call(parties, -1, pre, _ => {}) fails Violation { culprit: "app", .. }

  only_post = Function { place: Place("guess"), ensures: Condition.rule(RootPost.not_too_large) }
  expect only_post.call(parties, 9, post: post, _ => 1) == 1
  expect only_post.call(parties, 9, post: post, _ => 4) fails Violation { culprit: "math", .. }
}

test "a result may borrow from the argument" {
  line = "key=value"
  expect Function { place: Place("key") }.call(parties, line[..], text => text.cut('=').0) == "key"
}

port Mail {
  send(to: Str)
}

test "a body may use ports" {
  Function { place: Place("notify") }.call(parties, "ann", to => Mail.send(to))
  expect Mail.send.calls.size == 1
}
