# contracts
Run-time checks for values, callbacks, lazy sequences and stateful objects, which name the party who
broke a promise. While every promise is kept, you get just what unchecked code would give you.

Add it with `stet add DIR me/contracts`, where DIR is this folder. demo/main.stet is a plugin host
that uses it, and `stet build demo/main.stet -o tmp/demo` builds that.

## A first contract
A contract is plain data that only names its rules. You pass the code that evaluates them to each
checked call, which returns the body's result or fails with a `Violation`.
```stet
import me/contracts { Function, Parties, Place, Violation, rules, shown }

type RootPre = non_negative
type RootPost = not_too_large | not_too_small

const parties = Parties { provider: "math", client: "app" }

const root = Function<RootPre, RootPost> {
  place: Place("root"),
  requires: :rule(:non_negative),
  ensures: rules([:not_too_large, :not_too_small]),
}

fn checked_root(number: Int, body: fn(Int) -> Int) -> Int fails Violation {
  root.call(
    parties,
    number,
    pre: (_, square) => square >= 0,
    post: (rule, square, guess) => match rule {
      :not_too_large => guess * guess <= square
      :not_too_small => (guess + 1) * (guess + 1) > square
    },
    body,
    show_result: shown,
  )
}

expect checked_root(10, n => n.isqrt()) == 3
expect checked_root(-1, n => n.isqrt()) fails Violation { culprit: "app", .. }
expect checked_root(10, n => n / 2) fails Violation { culprit: "math", .. }
```
The last of those prints as:

    math broke a promise to app at root: postcondition not_too_large isn't met (result: 5)

A `Violation` also has each part of that as a field. It only includes the values involved if you
pass a `show` function, such as `shown`.

It always prints as one line. A line feed, a carriage return or a tab anywhere in it prints as `\n`,
`\r` or `\t`. Any other character from U+0000 to U+001F or U+007F to U+009F, and U+2028 and U+2029,
prints like `\u{1b}`. The rest print as they are, even backslashes. Its fields and its JSON keep the
exact text, so a program should read those.

Contracts and violations can be compared, and written as JSON. Give your rule type a line such as
`RootPre is Json`, and write a contract with `json.encode_deep`. Read one with `json.decode_strict`,
since `json.decode` skips a misspelled `requires`, and so leaves that condition unchecked.

| Contract | It's checked by | Its conditions |
|-|-|-|
| `Value` | `check(parties, value, holds)` | `meets` |
| `Function` | `call(parties, argument, pre, post, body)` | `requires`, `ensures` |
| `Sequence` | `start(parties, memory)`, and then `pull(items, at_end, remember, source)` | `items`, `at_end` |
| `Object` | `guard(parties, state, sound)` | `invariant` |
| `Method` | a guarded object's `call(method, argument, sound, pre, remember, post, body)` | `requires`, `ensures` |

A condition is `:rule(r)`, `:always`, `:all_of([…])`, `:any_of([…])`, `:opposite(c)` or
`:when(premise, consequence)`, and `rules([…])` asks for all of some rules. If you leave a condition
and its rule type out of a contract, leave its evaluator out of the call. Evaluators are `readonly`,
so they can't edit your variables.

## Callbacks and blame
Each contract's `Place` says where it sits in the interface, and that decides who's blamed. So you
pass the same `Parties` everywhere. `.argument(name)` swaps the roles, while `.result(name)`,
`.item(name)` and `.method(name)` keep them. Any kind of contract can sit at any place.

| A function at | A bad argument blames | A bad result blames |
|-|-|-|
| `Place("walk")` | the client | the provider |
| `Place("walk").argument("visit")` | the provider | the client |
| `Place("walk").argument("visit").argument("descend")` | the client | the provider |

Check a callback by calling its contract in the closure that you hand over, as the demo does. Only
interactions that go through this package are checked.

A `Violation` is an ordinary failure, so code that it passes through can catch it, or fail with
another that blames someone else. If you don't trust that code, use a monitor (see Monitors).

## Sequences
Each pull calls the source once, and checks what it gave. A rule sees the item, how many came before
it, and whatever `remember` kept of those. An evaluator rejects an item by returning false, or by
failing with a violation that blames the supplier, and that item isn't remembered. One whose evaluator
failed in any other way is, so that its supplier isn't blamed for a gap, though it isn't handed on.
```stet
import me/contracts { Parties, Place, Sequence, Violation, keep_last }

type IdRule = rising

const ids = Sequence<IdRule> { place: Place("ids"), items: :rule(:rising) }

fn read_ids(stored: [Int], wanted: Int) -> List<Int> fails Violation {
  no_id: Int? = none
  var cursor = ids.start(Parties { provider: "database", client: "app" }, no_id)
  var found = List<Int>()
  while found.size < wanted {
    next = cursor.pull(
      items: (_, id, seen) => seen.memory is not some(previous) or previous < id,
      remember: keep_last,
      source: () => stored.get(found.size),
    )

    found.push(next else break)
  }

  found
}

expect read_ids([2, 7, 4], 2) == [2, 7]
expect read_ids([2, 7, 4], 3) fails Violation { culprit: "database", promise: :item(2), .. }
```
For a `for` loop, or code that expects an Iterator, `cursor.over(iterator, items, at_end, remember)`
makes a checked one. It takes named functions, which can be `no_rules` and `keep_nothing`.

A violation that stops a source, as when its callback gives a bad answer, may cost it an item. So the
cursor keeps the latest one in `interruption`. Until an item is accepted, each pull that would blame
the supplier for an item or the end fails with that violation instead. After that, and for the rest
of the pass, an unmet end repeats the latest one that blamed the other party, if any did. A checked
iterator's `next` does the same, except where generic code calls it, as another checked iterator
does. There its source's failures are a bare `E` (see Objects).

## Objects
`guard` takes over a state, which you can then read but only edit by a checked call. A postcondition
sees what `remember` kept of the prior state. Pass `snapshot` to keep all of it, or keep less to
avoid the copy.
```stet
import me/contracts { Method, Object, Parties, Place, Violation, snapshot }

type AccountRule = not_overdrawn
type WithdrawPre = positive
type WithdrawPost = takes_amount

const account = Object<AccountRule> { place: Place("account"), invariant: :rule(:not_overdrawn) }

const withdraw = Method<WithdrawPre, WithdrawPost> {
  name: "withdraw",
  requires: :rule(:positive),
  ensures: :rule(:takes_amount),
}

fn is_sound(_rule: AccountRule, balance: Int) -> Bool { balance >= 0 }

fn balance_after(withdrawn: Int) -> Int fails Violation {
  var guarded = account.guard(Parties { provider: "bank", client: "teller" }, 100, is_sound)
  guarded.call(
    withdraw,
    withdrawn,
    sound: is_sound,
    pre: (_, _balance, amount) => amount > 0,
    remember: snapshot,
    post: (_, change) => change.after == change.before - change.argument,
    body: (edit balance, amount) => balance -= amount,
  )

  guarded.state
}

expect balance_after(30) == 70
expect balance_after(-5) fails Violation { culprit: "teller", .. }
expect balance_after(101) fails Violation { culprit: "bank", promise: :invariant, .. }
```
A method that fails still owes the invariant, unless a violation stopped it, as when its callback
gives a bad answer. The object then keeps that violation in `interruption`. Each later call that finds
the invariant unmet fails with it again, and the first to find the invariant met forgets it. An object
that was broken in any other way blames its supplier.

An evaluator may make checks of its own. Wherever an unmet condition would repeat an interruption, in
an object or a sequence, a violation that those checks find against its supplier is *excused*. It has
to have the supplier's name and role. If it comes out of the evaluator, the interruption is repeated in
its place, and the object's or the sequence's monitor doesn't record it, caught or not.

In a generic wrapper, declare a callback as `fn() fails Violation | E`, since a violation can't be
recognized inside a bare `E`. The invariant that it interrupted would be reported in its place, then
and at later calls. Nothing is rolled back, so after a call fails, `state` and `into_state` may give
you a broken state.

## Monitors
A `Monitor` watches one pair of parties. It records each offense as it's found, even if that's then
caught, lets no made-up one through, and can shut the provider out. Call its `check`, `call`, `start`
or `guard` in place of the contract's, and pass the contract where you'd have passed the parties. A
cursor or an object from those stays under that monitor, and has a type such as
`Guarded<Rule, State, Monitor>`. Checked iterators can't be monitored, so such a cursor has no `over`.
```stet
import me/contracts { Function, Ledgers, Monitor, Monitors, Parties, Place, ShutOut }

type ReadPre = allowed

const render = Function { place: Place("render") }
const reader = Function<ReadPre> { place: render.place.argument("read"), requires: :rule(:allowed) }

// The plugin asks for what it mustn't, and covers that up.
fn plugin<E>(size_of: fn(Str) -> Int fails E) -> Int {
  size_of("secret") catch _ { 5 }
}

fn checked_render(monitor: Monitor) -> Int {
  monitor.call(render, (), _ => plugin(name => {
    monitor.call(reader, name, pre: (_, asked) => asked != "secret", body: asked => asked.size)
  }))
}

test "a plugin can't hide" {
  with Monitors = Ledgers() {
    monitor = Monitor(Parties { provider: "plugin", client: "host" }, limit: 2)
    for _ in 0..2 { expect checked_render(monitor) == 5 }
    expect monitor.violations().map(violation => violation.culprit) == ["plugin", "plugin"]
    expect monitor.is_shut_out()
    expect checked_render(monitor) fails ShutOut { .. }

    monitor.readmit()
    expect checked_render(monitor) == 5
    expect monitor.total(:provider) == 3 and monitor.total(:client) == 0
  }
}
```
One `with Monitors = Ledgers()` serves any number of monitors, tasks and cores, and keeps their
records until it ends. Using a monitor under any other panics. A program that makes a monitor has to
add `may use tasks` to this package's entry in its package.stet, since that's where each gets a key
that nobody can forge.

**Hand the plugin only closures.** Whoever holds a monitor, or a monitored cursor or object, chooses
the evaluators, and so can have anyone blamed. An evaluator may make monitored checks itself.

A monitored check can fail in two more ways. Both are ordinary failures, which blame nobody, aren't
recorded and excuse no broken invariant. They print on one line, as violations do.

| Failure | It prints as | When |
|-|-|-|
| `Unconfirmed` | `unconfirmed report at PLACE: REPORT` | A violation came out of a body, a source or an evaluator, and none of this monitor's checks failed with an equal one while that code ran. |
| `ShutOut` | `NAME is shut out at PLACE` | The provider supplies what was called or pulled, and has at least `limit` violations since the start or the last `readmit`. |

A body or a source that has started still finishes, and `check` and `guard` always work. With no
limit nobody is shut out, and the client never is.

**Put every check inside a monitored call under the same monitor.** A real violation from an
unmonitored check, a checked iterator or another monitor comes out as `Unconfirmed`, and isn't
recorded. In a generic wrapper, declare a callback as
`fn() fails Violation | Unconfirmed | ShutOut | E`. A violation that's hidden in a bare `E` passes
through unexamined, even if it's made up.

### Defaults
Give a monitor's `call` a `default`, and it returns that where it would have been refused. That works
for a function or a callback at any depth, but not for a method or a pull.
```stet
import me/contracts { Function, Ledgers, Monitor, Monitors, NoRule, Parties, Place, Violation }

type WidthPost = positive

const width = Function<NoRule, WidthPost> { place: Place("width"), ensures: :rule(:positive) }

fn checked_width(monitor: Monitor, plugin: fn() -> Int) -> Int {
  monitor.call(width, (), post: (_, _, columns) => columns > 0, body: _ => plugin(), default: 80)
}

test "the host carries on without its plugin" {
  with Monitors = Ledgers() {
    monitor = Monitor(Parties { provider: "plugin", client: "host" }, limit: 1)
    expect checked_width(monitor, () => 5) == 5
    expect checked_width(monitor, () => -1) fails Violation { culprit: "plugin", .. }
    expect checked_width(monitor, () => 5) == 80
  }
}
```
Only the call's own refusal is replaced. One that comes out of its body or an evaluator passes on, as
all other failures do. Returning a default runs no body, records nothing and readmits nobody.

**A default has to meet the postcondition,** or the call is refused as if it had none, and nobody is
blamed. It's only checked when it's needed, and after the precondition, which the caller still owes.
A call with no default that's refused on entry runs no evaluator.

While a default is judged, what `post`'s checks find against the provider under this monitor is
excused, and so isn't recorded. If that comes out of `post`, the call is refused. If `post` catches it,
its answer stands.

`default: none` means that there's no default. For an optional result that should default to none,
write `default: some(none)`. For a function with no result, `default: ()` skips a refused call.

## Limits
- **A plugin can get the host blamed.** If a method of the host's object calls the plugin halfway
  through an edit, and the plugin makes up a violation or is refused, the host is blamed for the
  invariant. The unconfirmed report or the refusal is lost.
- **A refusal can be made up.** A body can pass one on from a monitor of its own, with any name. So ask
  `is_shut_out`, and don't trust the name in a `ShutOut`.
- **One piece of damage can count at every call.** If a supplier breaks its own invariant, and the
  evaluator finds that by a monitored check, each call records it again.
- **A plugin can be shut out for another plugin's fault.** A violation under another monitor is
  unconfirmed here, so it doesn't excuse the invariant that it interrupted.
- **A running plugin can fill the host's memory.** The limit doesn't stop a body that has started,
  which can add to the record without bound. Nothing trims a record, and a memory limit of
  `tasks.isolated` doesn't count it.
- **An end that the supplier really got wrong can be excused.** Once the other party's violation has
  stopped a source, no unmet end in that pass is a new offense, whatever its cause.
- **An excuse only reaches one monitor.** If an interrupted object or sequence has no monitor, or its
  evaluator checks under another, those checks are still recorded.
- **Only so many excuses are told apart at once.** One `Ledgers` has 64 levels for the evaluators that
  are excusing a party. Those with the same monitor and role share one, and a nested one takes a deeper
  one. Once they run out, the rest share the last, and each other's excuses. Tasks that are in no such
  evaluator are unaffected. Two `Ledgers` can mistake each other's levels, so an evaluator's checks
  should be under its own.

## What's proved
**Conditions and places**
- Conditions follow Boolean logic, and `rules` asks for all of its rules.
- The provider supplies what's at a new place. The supplier swaps at each `.argument`, and at no
  other step. Each step is added to the end of the path, under the name that it was given.

**Checked calls, with no monitor**
- `check`, `guard`, `pull` and both `call`s succeed exactly when their conditions are met, and then
  hand on the value, item or result unchanged.
- Otherwise they blame the caller for a precondition, and the supplier for anything else, unless an
  interrupted object or sequence repeats its violation.
- A new report has the place and the promise that were broken, with an item's position. It names the
  part of the condition that's at fault, and that part really is unmet. It holds no values if no
  `show` function was passed.
- A printed violation holds no control character, line separator or paragraph separator, whatever is
  in its fields.
- A body runs exactly once, on the argument given, unless its precondition fails or its object is
  already broken. Then it never runs, and nor does a method's `remember`.
- Each `pull` calls its source exactly once. It remembers an accepted item once, and a rejected one
  never. Its rules see the true count and, with `keep_last`, the last item that wasn't rejected. With
  `snapshot`, a method's postcondition sees the true prior state.
- `over` pulls nothing. Each `next` calls the source exactly once, and ends just as `pull` would,
  with rules that look at the item, the count and the memory.

**Failures and callbacks, with no monitor**
- Any violation that comes out of a function's body, a method's body or a source is passed on whole,
  so a callback's violation keeps its culprit. That body or source isn't called again, and a failed
  source leaves its cursor's count and memory as they were.
- The same goes for any other failure, except that a method still owes the invariant. If it left
  that broken, its supplier is blamed instead.
- After a violation stops a method's body, every call that finds the object broken fails with that
  same violation, and runs no body. That holds until a call finds it sound, however many come first,
  and even if their evaluators fail.
- After a violation stops a source, every pull that finds a bad item or end fails with the latest
  such violation, until an item is accepted. That it outlasts a failed evaluator is only tested.
- Once the other party's violation has stopped a source, a bad end only ever repeats a violation that
  stopped that source, however many pulls come between.
- Once a call has found an object sound, no earlier violation is repeated. Unless a new one stops a
  body, later calls that find it broken blame its supplier.
- In a call with a callback that's handed a callback of its own, a broken promise always fails the
  call, and a party that kept all of its own is never the culprit. That's if neither party catches a
  violation or makes one up.
- If a condition needs a rule whose evaluator fails, the call fails, and no body runs after that. A
  rule that comes after the answer is known can't make it fail.
- If a good item couldn't be checked, its supplier isn't blamed for that at the next pull.
- In a pass that isn't interrupted, an item is remembered just if its pull doesn't blame its supplier,
  whatever its evaluator fails with. In any pass, an evaluator's failure rejects the item just if it's
  a violation with the supplier's name and role.
- Where an unmet invariant, item or end would repeat a violation, an evaluator that fails with one
  against the supplier has it repeated too. Any other failure of that evaluator comes out unchanged.

**Monitors**, for one task at a time, with evaluators that neither fail nor make checks. The body or
source in these proofs makes one monitored check, catches its violation, and then returns or fails
with anything.
- A check adds each new offense to the end of the record once, caught or not, and adds nothing else.
  Damage that was already reported isn't added again. The totals are the record's counts by role.
- A violation that comes out of a body or a source passes on if the monitor found an equal one while
  that code ran. Any other becomes `Unconfirmed`, and excuses no broken invariant.
- An interrupted cursor or object only repeats a violation that's in the record.
- A pull, or a call with no default, is refused if the provider supplies it and is at its limit, and
  its body or source then doesn't run. Otherwise that code runs just when it would with no monitor.
- Only the provider's violations since its last readmission count toward the limit. Readmitting keeps
  the record and the totals.
- `Unconfirmed` and `ShutOut` print with no control character, line separator or paragraph separator.

Under a monitor, only `check` is proved to blame the right party. For a function, a sequence or an
object, that's only tested. So is `Ledgers`, which finds and updates each monitor's record, since the
proofs use a stand-in that holds just one.

**Defaults**, with evaluators that neither fail nor make checks, and a body that makes no checks
- Whatever other tasks do, a call that succeeds returns its body's result if that ran, and otherwise
  its default. Either one meets the postcondition.
- If a body fails, so does its call. A refusal or a failure of the body's own comes out unchanged.
- The postcondition is never evaluated if the precondition is unmet.
- For one task at a time, a call with a good argument that would be refused returns its default if
  that meets the postcondition, and is otherwise refused. Either way, nothing is recorded and nobody
  is readmitted.
- For one task at a time, a default doesn't hide a broken promise. A bad argument blames the caller,
  even while the provider is shut out, and a bad result is still a violation. Each is recorded once.

**Where the proofs stop.** They're in proved.stet and laws/, and on the functions of src/. They cover
every contract, whichever of its rules hold, for calls that return. They're checked with Ints for
rules and values, with `keep_last` and `snapshot` for remembering, and with evaluators that always
give the same answer to the same question. Bodies and sources fail with a declared `Violation` or
with one sample type, so a violation inside a bare `E` isn't covered (see Objects).

**These are only tested:**
- that a monitor doesn't record an excused violation, so that the checks on a default add nothing to
  the provider's total; that a call is refused if one comes out of `post`; and which tasks an excuse
  reaches;
- monitored checks that are nested deeper, made by evaluators or made in several tasks at once; an
  evaluator's made-up report; that a call with no default that's refused on entry runs no evaluator;
  that a monitored `check`, `pull` or method hands on its value unchanged; and that monitors are kept
  apart;
- that a default doesn't replace an evaluator's failure, and is returned if the provider is shut out
  while `pre` runs;
- a checked iterator's `next` where generic code or a `for` loop calls it;
- other types, and other ways to remember;
- that an evaluator's failure comes out unchanged, other than in a pull or on a method's entry, and
  what happens when both a method and its invariant's evaluator fail;
- that an object never repeats a violation that came from an evaluator, and not from a body;
- the order of a method's checks, and that its `pre` and `post` never see a broken state;
- `show` functions, the wording of printed conditions and reports, how each character is escaped,
  JSON and `into_state`;
- that the compiler refuses to edit a guarded state or a cursor except by a checked call.

Conditions are evaluated by recursion, so one that's nested many thousands deep can overflow the
stack, which is a panic.
