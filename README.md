# contracts
This package checks, while a program runs, that two pieces of code keep their promises to each other,
and it names the one that didn't. A plugin host can use it to find a faulty extension, and a test
suite can use it to hold a container to its invariants. It checks values, functions and their
callbacks, lazy sequences and stateful objects. While every promise is kept, you get just what
unchecked code would give you.

Add it to your project with `stet add DIR me/contracts`, where DIR is this folder. demo/main.stet is a
plugin host that uses it, and `stet build demo/main.stet -o tmp/demo` builds that.

## A first contract
A contract is between two parties. The *provider* implements something, and the *client* uses it. The
contract is plain data that only names its rules. Each checked call is also passed an *evaluator*,
which is the code that says whether a rule holds, and the *body*, which is the code to be checked. It
returns the body's result, or fails with a `Violation` that blames whoever supplied the bad value.

Save this program as src/main.stet, and run it with `stet run`.
```stet
import me/contracts { Function, Parties, Place, Violation, rules, shown }

type RootPre = non_negative
type RootPost = not_too_large | not_too_small

const parties = Parties { provider: "math", client: "app" }

const root = Function<RootPre, RootPost> {
  place: Place("root"),
  requires: :rule(:non_negative),
  ensures: rules([:not_too_large, :not_too_small]),
}

fn checked_root(number: Int, body: fn(Int) -> Int) -> Int fails Violation {
  root.call(
    parties,
    number,
    pre: (_, square) => square >= 0,
    post: (rule, square, guess) => match rule {
      :not_too_large => guess * guess <= square
      :not_too_small => (guess + 1) * (guess + 1) > square
    },
    body,
    show_result: shown,
  )
}

fn report(number: Int, body: fn(Int) -> Int) -> Text {
  answer = checked_root(number, body) catch violation { return "{violation}" }
  "the root of {number} is {answer}"
}

fn main() {
  Console.print(report(10, n => n.isqrt()))
  Console.print(report(-1, n => n.isqrt()))
  Console.print(report(10, n => n / 2))
}
```
The first call keeps the contract. In the second, the app passes a bad argument, so the body never
runs. In the third, the body gives a wrong answer. So the program prints this:
```text
the root of 10 is 3
app broke a promise to math at root: precondition non_negative isn't met
math broke a promise to app at root: postcondition not_too_large isn't met (result: 5)
```

## Contracts and violations
There are five kinds of contract.

| Contract | It's checked by | Its conditions |
|-|-|-|
| `Value` | `check(parties, value, holds)` | `meets` |
| `Function` | `call(parties, argument, pre, post, body)` | `requires`, `ensures` |
| `Sequence` | `start(parties, memory)`, and then `pull(items, at_end, remember, source)` | `items`, `at_end` |
| `Object` | `guard(parties, state, sound)` | `invariant` |
| `Method` | a guarded object's `call(method, argument, sound, pre, remember, post, body)` | `requires`, `ensures` |

A condition is `:rule(r)`, `:always`, `:all_of([…])`, `:any_of([…])`, `:opposite(c)` or
`:when(premise, consequence)`, and `rules([…])` asks for all of some rules. If you leave a condition
and its rule type out of a contract, leave its evaluator out of the call. Evaluators are `readonly`,
so they can't edit your variables. If a body, a source or an evaluator fails, its failure comes out
of the checked call unchanged, except where the sections below say otherwise.

A `Violation` has each part of its report as a field, such as `culprit`. It only includes the values
involved if you pass a `show` function, such as `shown`.

A violation always prints as one line. A line feed, a carriage return or a tab anywhere in it prints as `\n`,
`\r` or `\t`. Any other character from U+0000 to U+001F or U+007F to U+009F, and U+2028 and U+2029,
prints like `\u{1b}`. The rest print as they are, even backslashes. Its fields and its JSON keep the
exact text, so a program should read those.

Contracts and violations can be compared, and written as JSON. Give your rule type a line such as
`RootPre is Json`, and write a contract with `json.encode_deep`. Read one with `json.decode_strict`,
since `json.decode` skips a misspelled `requires`, and so leaves that condition unchecked.

## Callbacks and blame
Each contract's `Place` says where it sits in the interface, and that decides who's blamed. So you
pass the same `Parties` everywhere. The party who supplies what's at a place is its *supplier*, which
at first is the provider. `.argument(name)` swaps the roles, while `.result(name)`, `.item(name)` and
`.method(name)` keep them. Any kind of contract can sit at any place.

| A function at | A bad argument blames | A bad result blames |
|-|-|-|
| `Place("walk")` | the client | the provider |
| `Place("walk").argument("visit")` | the provider | the client |
| `Place("walk").argument("visit").argument("descend")` | the client | the provider |

Check a callback by calling its contract in the closure that you hand over, as the demo does. Only
interactions that go through this package are checked.

A `Violation` is an ordinary failure, so code that it passes through can catch it, or fail with
another that blames someone else. If you don't trust that code, use a monitor (see Monitors).

## Sequences
Each pull calls the source once, and checks what it gave. A rule sees the item, how many came before
it, and whatever `remember` kept of those. An evaluator rejects an item by returning false, or by
failing with a violation that blames the supplier, and that item isn't remembered. One whose evaluator
failed in any other way is, so that its supplier isn't blamed for a gap, though it isn't handed on.
```stet
import me/contracts { Parties, Place, Sequence, Violation, keep_last }

type IdRule = rising

const ids = Sequence<IdRule> { place: Place("ids"), items: :rule(:rising) }

fn read_ids(stored: [Int], wanted: Int) -> List<Int> fails Violation {
  no_id: Int? = none
  var cursor = ids.start(Parties { provider: "database", client: "app" }, no_id)
  var found = List<Int>()
  while found.size < wanted {
    next = cursor.pull(
      items: (_, id, seen) => seen.memory is not some(previous) or previous < id,
      remember: keep_last,
      source: () => stored.get(found.size),
    )

    found.push(next else break)
  }

  found
}

expect read_ids([2, 7, 4], 2) == [2, 7]
expect read_ids([2, 7, 4], 3) fails Violation { culprit: "database", promise: :item(2), .. }
```
For a `for` loop, or code that expects an Iterator, `cursor.over(iterator, items, at_end, remember)`
makes a checked one. It takes named functions, which can be `no_rules` and `keep_nothing`.

A violation that stops a source, as when its callback gives a bad answer, may cost it an item. So the
cursor keeps the latest one in `interruption`. Until an item is accepted, each pull that would blame
the supplier for an item or the end fails with that violation instead. After that, and for the rest
of the pass, an unmet end repeats the latest one that blamed the other party, if any did. A checked
iterator's `next` does the same, except where generic code calls it, as another checked iterator
does. There its source's failures are a bare `E` (see Objects).

## Objects
`guard` takes over a state, which you can then read but only edit by a checked call. A postcondition
sees what `remember` kept of the prior state. Pass `snapshot` to keep all of it, or keep less to
avoid the copy.
```stet
import me/contracts { Method, Object, Parties, Place, Violation, snapshot }

type AccountRule = not_overdrawn
type WithdrawPre = positive
type WithdrawPost = takes_amount

const account = Object<AccountRule> { place: Place("account"), invariant: :rule(:not_overdrawn) }

const withdraw = Method<WithdrawPre, WithdrawPost> {
  name: "withdraw",
  requires: :rule(:positive),
  ensures: :rule(:takes_amount),
}

fn is_sound(_rule: AccountRule, balance: Int) -> Bool { balance >= 0 }

fn balance_after(withdrawn: Int) -> Int fails Violation {
  var guarded = account.guard(Parties { provider: "bank", client: "teller" }, 100, is_sound)
  guarded.call(
    withdraw,
    withdrawn,
    sound: is_sound,
    pre: (_, _balance, amount) => amount > 0,
    remember: snapshot,
    post: (_, change) => change.after == change.before - change.argument,
    body: (edit balance, amount) => balance -= amount,
  )

  guarded.state
}

expect balance_after(30) == 70
expect balance_after(-5) fails Violation { culprit: "teller", .. }
expect balance_after(101) fails Violation { culprit: "bank", promise: :invariant, .. }
```
The invariant is checked before and after each body, so a broken object runs no more of them. A
method that fails still owes the invariant, and breaking it is reported in place of that failure.

It's different if a violation stopped the method, as when its callback gives a bad answer. That
violation comes out, and the object keeps it in `interruption`. Each later call that finds the
invariant unmet fails with it again, and the first to find the invariant met forgets it. An object
that was broken in any other way blames its supplier.

An evaluator may make checks of its own. Wherever an unmet condition would repeat an interruption, in
an object or a sequence, a violation that those checks find against its supplier is *excused*. It has
to have the supplier's name and role. If it comes out of the evaluator, the interruption is repeated in
its place, and the object's or the sequence's monitor doesn't record it, caught or not.

In a generic wrapper, declare a callback as `fn() fails Violation | E`, since a violation can't be
recognized inside a bare `E`. The invariant that it interrupted would be reported in its place, then
and at later calls. Nothing is rolled back, so after a call fails, `state` and `into_state` may give
you a broken state.

## Monitors
A `Monitor` watches one pair of parties. It records each offense as it's found, even if that's then
caught, lets no made-up one through, and can shut the provider out. Call its `check`, `call`, `start`
or `guard` in place of the contract's, and pass the contract where you'd have passed the parties. A
cursor or an object from those stays under that monitor, and has a type such as
`Guarded<Rule, State, Monitor>`. Checked iterators can't be monitored, so such a cursor has no `over`.
```stet
import me/contracts { Function, Ledgers, Monitor, Monitors, Parties, Place, ShutOut }

type ReadPre = allowed

const render = Function { place: Place("render") }
const reader = Function<ReadPre> { place: render.place.argument("read"), requires: :rule(:allowed) }

// The plugin asks for what it mustn't, and covers that up.
fn plugin<E>(size_of: fn(Str) -> Int fails E) -> Int {
  size_of("secret") catch _ { 5 }
}

fn checked_render(monitor: Monitor) -> Int {
  monitor.call(render, (), _ => plugin(name => {
    monitor.call(reader, name, pre: (_, asked) => asked != "secret", body: asked => asked.size)
  }))
}

test "a plugin can't hide" {
  with Monitors = Ledgers() {
    monitor = Monitor(Parties { provider: "plugin", client: "host" }, limit: 2)
    for _ in 0..2 { expect checked_render(monitor) == 5 }
    expect monitor.violations().map(violation => violation.culprit) == ["plugin", "plugin"]
    expect monitor.is_shut_out()
    expect checked_render(monitor) fails ShutOut { .. }

    monitor.readmit()
    expect checked_render(monitor) == 5
    expect monitor.total(:provider) == 3 and monitor.total(:client) == 0
  }
}
```
One `with Monitors = Ledgers()` serves any number of monitors, tasks and cores, and keeps their
records until it ends. Using a monitor under any other panics. A program that makes a monitor has to
add `may use tasks` to this package's entry in its package.stet, since that's where each gets a key
that nobody can forge.

**In a long-running host, watch the totals.** A record can't be drained, even by `readmit`, and each
call of `violations` copies all of it. `total` takes the same time however long the record is.

**Hand the plugin only closures.** Whoever holds a monitor, or a monitored cursor or object, chooses
the evaluators, and so can have anyone blamed.

An evaluator may make monitored checks itself, though it's `readonly`. If you write a wrapper that
takes such an evaluator, declare it `allowing Monitoring`, as this one does.
```stet
import me/contracts {
  Ledgers, Monitor, Monitoring, Monitors, Parties, Place, ShutOut, Unconfirmed, Value, Violation,
}

const width = Value<Text> { place: Place("width"), meets: :rule("valid") }

fn checked_width(
  monitor: Monitor,
  columns: Int,
  is_valid: readonly fn(Int) -> Bool fails Violation | Unconfirmed | ShutOut allowing Monitoring,
) -> Int {
  monitor.check(width, columns, (_, given) => is_valid(given))
}

test "a wrapper's evaluator makes a monitored check" with Monitors = Ledgers() {
  monitor = Monitor(Parties { provider: "plugin", client: "host" })
  expect checked_width(monitor, 80, n => monitor.check(width, n, (_, m) => m > 0) < 100) == 80
}
```

A monitored check can fail in two more ways. Both are ordinary failures, which blame nobody, aren't
recorded and excuse no broken invariant. They print on one line, as violations do.

| Failure | It prints as | When |
|-|-|-|
| `Unconfirmed` | `unconfirmed report at PLACE: REPORT` | A violation came out of a body, a source or an evaluator, and none of this monitor's checks failed with an equal one while that code ran. |
| `ShutOut` | `NAME is shut out at PLACE` | The provider supplies what was called or pulled, and has at least `limit` violations since the start or the last `readmit`. |

A body or a source that has started still finishes, and `check` and `guard` always work. With no
limit nobody is shut out, and the client never is.

**Put every check inside a monitored call under the same monitor.** A real violation from an
unmonitored check, a checked iterator or another monitor comes out as `Unconfirmed`, and isn't
recorded. In a generic wrapper, declare a callback as
`fn() fails Violation | Unconfirmed | ShutOut | E`. A violation that's hidden in a bare `E` passes
through unexamined, even if it's made up.

### Defaults
Give a monitor's `call` a `default`, and it returns that where it would have been refused. That works
for a function or a callback at any depth, but not for a method or a pull.
```stet
import me/contracts { Function, Ledgers, Monitor, Monitors, NoRule, Parties, Place, Violation }

type WidthPost = positive

const width = Function<NoRule, WidthPost> { place: Place("width"), ensures: :rule(:positive) }

fn checked_width(monitor: Monitor, plugin: fn() -> Int) -> Int {
  monitor.call(width, (), post: (_, _, columns) => columns > 0, body: _ => plugin(), default: 80)
}

test "the host carries on without its plugin" {
  with Monitors = Ledgers() {
    monitor = Monitor(Parties { provider: "plugin", client: "host" }, limit: 1)
    expect checked_width(monitor, () => 5) == 5
    expect checked_width(monitor, () => -1) fails Violation { culprit: "plugin", .. }
    expect checked_width(monitor, () => 5) == 80
  }
}
```
Only the call's own refusal is replaced. One that comes out of its body or an evaluator passes on, as
all other failures do. Returning a default runs no body, records nothing and readmits nobody.

**A default has to meet the postcondition,** or the call is refused as if it had none, and nobody is
blamed. It's only checked when it's needed, and after the precondition, which the caller still owes.
A call with no default that's refused on entry runs no evaluator.

While a default is judged, what `post`'s checks find against the provider under this monitor is
excused, and so isn't recorded. If that comes out of `post`, the call is refused. If `post` catches it,
its answer stands.

`default: none` means that there's no default. For an optional result that should default to none,
write `default: some(none)`. For a function with no result, `default: ()` skips a refused call.

## Limits
- **A plugin can get the host blamed.** If a method of the host's object calls the plugin halfway
  through an edit, and the plugin makes up a violation or is refused, the host is blamed for the
  invariant. The unconfirmed report or the refusal is lost.
- **A refusal can be made up.** A body can pass one on from a monitor of its own, with any name. So ask
  `is_shut_out`, and don't trust the name in a `ShutOut`.
- **One piece of damage can count at every call.** If a supplier breaks its own invariant, and the
  evaluator finds that by a monitored check, each call records it again.
- **A plugin can be shut out for another plugin's fault.** A violation under another monitor is
  unconfirmed here, so it doesn't excuse the invariant that it interrupted.
- **A running plugin can fill the host's memory.** The limit doesn't stop a body that has started,
  which can add to the record without bound. Nothing trims a record, and a memory limit of
  `tasks.isolated` doesn't count it.
- **An end that the supplier really got wrong can be excused.** Once the other party's violation has
  stopped a source, no unmet end in that pass is a new offense, whatever its cause.
- **An excuse only reaches one monitor.** If an interrupted object or sequence has no monitor, or its
  evaluator checks under another, those checks are still recorded.
- **Only so many excuses are told apart at once.** One `Ledgers` has 64 depths for the evaluators that
  are excusing a party. Those with the same monitor and role share one, and a nested one takes a deeper
  one. Once they run out, the rest share the last, and each other's excuses. Tasks that are in no such
  evaluator are unaffected.
- **A plugin with `Ledgers` of its own can go unrecorded.** Two `Ledgers` can mistake each other's
  depths. Suppose that a plugin offends while it judges a default under its own, and the host's monitor
  is excusing it in another task just then. That offense can be left out of the host's record, so that
  the plugin's total is 0 in place of 1, and it comes no closer to its limit.
- **A very deep condition can panic.** Conditions are evaluated by recursion, so one that's nested many
  thousands deep can overflow the stack.

## What's proved
The proofs are in proved.stet and laws/, and on the functions of src/. They cover every contract,
whichever of its rules hold, for calls that return. They use Ints for rules and values, `keep_last` and
`snapshot` for remembering, and evaluators that always give the same answer to the same question. None
covers a violation inside a bare `E`.

**With no monitor:**
- Conditions follow Boolean logic, and the roles swap at each `.argument` and at no other step.
- If the code that you pass doesn't fail, a checked call succeeds exactly when its conditions are met,
  and then hands on its value unchanged.
- Otherwise it blames the caller for a precondition, and the supplier for anything else, unless it
  repeats an interruption. A new report names the place, the promise and a part that really is unmet.
- A body runs once, or never if its precondition is unmet or its object is broken. Each pull calls its
  source once, and so does a direct call of a checked iterator's `next`.
- A violation that comes out of a body or a source is passed on whole, so it keeps its culprit.
- In place of blaming its supplier, an interrupted object repeats its violation until a call finds it
  sound, and an interrupted sequence repeats its latest until an item is accepted. Once the other party
  has interrupted a pass, an unmet end only ever repeats an interruption.
- If an evaluator fails, so does its call, and no body runs after that.

**With a monitor,** the proofs are for one task at a time, evaluators that neither fail nor make
checks, and a body or a source that makes one check, or none if the call has a default:
- Each new offense is recorded once, caught or not, and nothing else is. The totals count the record.
- A violation only gets out of a body or a source if the monitor found an equal one while that code ran.
- A pull, or a call with no default, is refused before it starts a shut-out provider's code. Only the
  provider's violations since it was last readmitted count toward the limit.
- A call with a good argument that would be refused returns its default just if that meets the
  postcondition, and records nothing. A default never replaces the result or the failure of a body.

**Either way,** a violation, an unconfirmed report and a refusal each print with no control character,
line separator or paragraph separator.

## What's only tested
- Under a monitor, it's only tested that a function, a sequence or an object blames the right party,
  and that a `check`, a pull or a method hands on its value unchanged.
- `Ledgers` is only tested, since the proofs use a stand-in that holds one record. So are several
  monitors, several tasks, checks that are nested deeper, and evaluators that fail or make checks under
  a monitor.
- It's only tested that an excused violation isn't recorded, and which tasks an excuse reaches.
- It's only tested that an evaluator's failure comes out unchanged, other than in a pull or on a
  method's entry, and that a sequence's interruption outlasts such a failure.
- The order of a method's checks is only tested, and so is a checked iterator's `next` where generic
  code or a `for` loop calls it.
- So are other types, other ways to remember, `show` functions, the wording of reports, JSON and
  `into_state`, and that the compiler refuses any unchecked edit of a guarded state or a cursor.

Don't take anything else on this page to be proved.
