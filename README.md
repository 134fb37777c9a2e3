# contracts
Run-time checks for values, callbacks, lazy sequences and stateful objects, which name the party who
broke a promise. While every promise is kept, you get just what unchecked code would give you.

Add it with `stet add DIR me/contracts`, where DIR is this folder. demo/main.stet is a plugin host
that uses it, and `stet build demo/main.stet -o tmp/demo` builds that.

## A first contract
A contract is plain data that only names its rules. You pass the code that evaluates them to each
checked call, which returns the body's result or fails with a `Violation`.
```stet
import me/contracts { Function, Parties, Place, Violation, rules, shown }

type RootPre = non_negative
type RootPost = not_too_large | not_too_small

const parties = Parties { provider: "math", client: "app" }

const root = Function<RootPre, RootPost> {
  place: Place("root"),
  requires: :rule(:non_negative),
  ensures: rules([:not_too_large, :not_too_small]),
}

fn checked_root(number: Int, body: fn(Int) -> Int) -> Int fails Violation {
  root.call(
    parties,
    number,
    pre: (_, square) => square >= 0,
    post: (rule, square, guess) => match rule {
      :not_too_large => guess * guess <= square
      :not_too_small => (guess + 1) * (guess + 1) > square
    },
    body,
    show_result: shown,
  )
}

expect checked_root(10, n => n.isqrt()) == 3
expect checked_root(-1, n => n.isqrt()) fails Violation { culprit: "app", .. }
expect checked_root(10, n => n / 2) fails Violation { culprit: "math", .. }
```
The last of those prints as:

    math broke a promise to app at root: postcondition not_too_large isn't met (result: 5)

A `Violation` also has each part of that as a field. It only includes the values involved if you
pass a `show` function, such as `shown`. Contracts and violations can be compared, and written as
JSON.

| Contract | It's checked by | Its conditions |
|-|-|-|
| `Value` | `check(parties, value, holds)` | `meets` |
| `Function` | `call(parties, argument, pre, post, body)` | `requires`, `ensures` |
| `Sequence` | `start(parties, memory)`, and then `pull(items, at_end, remember, source)` | `items`, `at_end` |
| `Object` | `guard(parties, state, sound)` | `invariant` |
| `Method` | a guarded object's `call(method, argument, sound, pre, remember, post, body)` | `requires`, `ensures` |

A condition is `:rule(r)`, `:always`, `:all_of([…])`, `:any_of([…])`, `:opposite(c)` or
`:when(premise, consequence)`, and `rules([…])` asks for all of some rules. If you leave a condition
and its rule type out of a contract, leave its evaluator out of the call. Evaluators are `readonly`,
so they can't edit your variables.

## Callbacks and blame
Each contract's `Place` says where it sits in the interface, and that decides who's blamed. So you
pass the same `Parties` everywhere. `.argument(name)` swaps the roles, while `.result(name)`,
`.item(name)` and `.method(name)` keep them. Any kind of contract can sit at any place.

| A function at | A bad argument blames | A bad result blames |
|-|-|-|
| `Place("walk")` | the client | the provider |
| `Place("walk").argument("visit")` | the provider | the client |
| `Place("walk").argument("visit").argument("descend")` | the client | the provider |

Check a callback by calling its contract in the closure that you hand over, as the demo does. Only
interactions that go through this package are checked.

## Sequences
Each pull calls the source once, and checks what it gave. A rule sees the item, how many came before
it, and whatever `remember` kept of those.
```stet
import me/contracts { Parties, Place, Sequence, Violation, keep_last }

type IdRule = rising

const ids = Sequence<IdRule> { place: Place("ids"), items: :rule(:rising) }

fn read_ids(line: Str, wanted: Int) -> List<Int> fails Violation {
  no_id: Int? = none
  var cursor = ids.start(Parties { provider: "database", client: "app" }, no_id)
  var words = line.words(), found = List<Int>()
  while found.size < wanted {
    next = cursor.pull(
      items: (_, id, seen) => seen.memory is not some(previous) or previous < id,
      remember: keep_last,
      source: () => words.next()?.to_int(),
    )

    found.push(next else break)
  }

  found
}

expect read_ids("2 7 4", 2) == [2, 7]
expect read_ids("2 7 4", 3) fails Violation { culprit: "database", promise: :item(2), .. }
```
For a `for` loop, or code that expects an Iterator, `cursor.over(iterator, items, at_end, remember)`
makes a checked one. It takes named functions, which can be `no_rules` and `keep_nothing`.

## Objects
`guard` takes over a state, which you can then read but only edit by a checked call. A postcondition
sees what `remember` kept of the prior state. Pass `snapshot` to keep all of it, or keep less to
avoid the copy.
```stet
import me/contracts { Method, Object, Parties, Place, Violation, snapshot }

type AccountRule = not_overdrawn
type WithdrawPre = positive
type WithdrawPost = takes_amount

const account = Object<AccountRule> { place: Place("account"), invariant: :rule(:not_overdrawn) }

const withdraw = Method<WithdrawPre, WithdrawPost> {
  name: "withdraw",
  requires: :rule(:positive),
  ensures: :rule(:takes_amount),
}

fn is_sound(_rule: AccountRule, balance: Int) -> Bool { balance >= 0 }

fn balance_after(withdrawn: Int) -> Int fails Violation {
  var guarded = account.guard(Parties { provider: "bank", client: "teller" }, 100, is_sound)
  guarded.call(
    withdraw,
    withdrawn,
    sound: is_sound,
    pre: (_, _balance, amount) => amount > 0,
    remember: snapshot,
    post: (_, change) => change.after == change.before - change.argument,
    body: (edit balance, amount) => balance -= amount,
  )

  guarded.state
}

expect balance_after(30) == 70
expect balance_after(-5) fails Violation { culprit: "teller", .. }
expect balance_after(101) fails Violation { culprit: "bank", promise: :invariant, .. }
```
A method that fails still owes the invariant, unless a violation stopped it. In a generic wrapper,
declare a callback as `fn() fails Violation | E`, since a violation can't be recognized inside a bare
`E`, and the invariant that it interrupted would be reported in its place.

## What's proved
- Conditions follow Boolean logic.
- The provider supplies what's at a new place. The supplier swaps at each `.argument`, and at no
  other step.
- `check`, `guard`, `pull` and both `call`s succeed exactly when their conditions are met, and then
  hand on the value, item or result unchanged.
- Otherwise they blame the caller for a precondition, and the supplier for anything else.
- A body runs exactly once, on the argument given, unless its precondition fails or its object is
  already broken. Then it never runs.
- Each `pull` calls its source exactly once. Its rules see the true count and, with `keep_last`, the
  last item that was accepted. With `snapshot`, a method's postcondition sees the true prior state.

The proofs (proved.stet) cover every contract, whichever of its rules hold. They're checked with Ints
for rules and values, for calls that return, for bodies, sources and evaluators that don't fail, and
for evaluators that always give the same answer to the same question.

These are only tested: other types; failures that pass through a checked call, including a nested
callback's violation; `over`; the order in which rules are evaluated; JSON; and all of a report apart
from its two parties and the culprit's role.

Conditions are evaluated by recursion, so one that's nested many thousands deep can overflow the
stack, which is a panic.
