# Reviews

## 2027-01-06, at 186176a
I read the code and the laws, ran the demo, and called the package from programs of my own. They tried
defaults at six depths, with optional, borrowed and empty results, and with evaluators that make
checks. They also tried four cores racing to the limit, a record of 400,000 violations, which didn't
slow checks down, control characters, deep conditions, JSON, and the gaps that are listed below.

I found one bug. The provider is `plugin` and the client is `host` throughout.

### Bug: a shut-out plugin is blamed for the host's default, and that's recorded
**Input.** The limit is 1. `render`'s postcondition is evaluated by a monitored check of the result,
as README.md allows.
```stet
const render = Function<NoRule, Text> { place: Place("render"), ensures: :rule("valid") }
const width = Value<Text> { place: render.place.result("width"), meets: :rule("positive") }

monitor.call(
  render,
  (),
  post: (_, _, n) => monitor.check(width, n, (_, w) => w > 0, shown) == n,
  body: _ => answer,
  default: 0,
)
```
Make that call four times, with `answer` as 5, -1, 5 and 5. The second rightly shuts the plugin out.

**Right answer.** The last two calls blame nobody, and the plugin's total stays 1. They return 0 by
the ticket, or are refused by README.md. The plugin didn't run and didn't supply the 0, and SPEC.md
and rule 1 of NOTES.md blame only whoever supplied the value. Of a bad default, NOTES.md says "Nobody
is blamed and nothing is recorded".

**What it did.** Each of the two fails with this and records it, so the plugin's total reaches 3:

    plugin broke a promise to host at render > result width: positive isn't met (value: 0)

I saw two more forms of it:
- If `post` catches that violation and answers true, each call returns 0 and still adds one to the
  plugin's total. README.md and the ticket say that returning a default records nothing.
- The limit is 0, so the plugin has never run. `pick` is offered 1 and 2, with a default of 7, and its
  `post` scores the result by the monitored callback `score`. The call fails with, and records,
  `plugin broke a promise to host at pick > argument score: precondition was_offered isn't met (argument: 7)`.

### For the owner to decide
README.md or NOTES.md allows each of these, but it could hurt a user. I saw them all.

Defaults:
1. **A default can turn a refusal into a panic.** `pick` requires `has_offers`, and its `post` reads
   `offers[0]`. With an empty list, the host is blamed while the plugin is admitted. Once it's shut
   out, the same call with a default panics in `post`, which ends the program.
2. **A good default isn't returned if `post` calls the plugin.** `encode` ensures `round_trips`, which
   is evaluated by a monitored call of `decode`. Once the plugin is shut out, a call with a correct
   default fails with `plugin is shut out at decode`.
3. **A stock answer is refused if the postcondition doesn't allow it.** `pick` has to return one of
   its offers, so a default of 0, for "no pick", gives `plugin is shut out at pick`. Nothing says that
   the default was at fault, and the host only finds out once a plugin is shut out. The ticket has it
   returned. This is the open question in NOTES.md, and the bug, 1 and 2 all bear on it.

Monitors:

4. **A plugin can get the host blamed by a made-up report.** A method of the host's object calls the
   plugin halfway through an edit, and the plugin fails with a made-up violation. The record then has
   just `host broke a promise to plugin … invariant even isn't met`, and the unconfirmed report is
   lost. The host is also blamed if that call of the plugin is refused.
5. **A plugin can be shut out for the host's bad answer.** The limit is 1, and a bad answer from the
   host's callback interrupts the plugin's method. If that callback was checked with no monitor, or
   went through a wrapper with a bare `fails E`, the plugin is blamed for the invariant and shut out.
6. **A bare `fails E` lets a forgery through.** With such a wrapper, a monitored call failed with the
   plugin's made-up `host broke a promise to plugin …`, while the record was empty.
7. **A refusal can be made up.** A body that makes its own monitor, with a limit of 0, had the host's
   call fail with `rival is shut out at decode`. So a host has to ask `is_shut_out`, and can't trust
   the name in a `ShutOut`. README.md only says that a body's refusal passes on.
8. **One violation covers any number of bad items.** With a limit of 2, a source misused a callback
   once, and then gave 1,000 bad items. Its total was 1, and it stayed admitted. The last ticket
   settled this.

Others:

9. **An unchecked item can let a bad one through.** A `rising` sequence gave 5, 1 and 2, and the
   evaluator failed on the 1. The consumer got 5 and then 2, and nobody was blamed.
10. **`json.decode` drops a misspelled condition.** With `require` for `requires`, the contract loads
    with a precondition of `always`.

## 2027-01-06, at 4f12e4d
The code hasn't changed since the review above, so its bug and its list stand. This one looked mainly
at sequences, objects and checked iterators, from a project that added the package by `stet add`.

I ran README.md's examples there. I tried contracts that are checked inside another's evaluator, one
object inside another, stacked iterators, items that are none, two plugins in one call, and conditions
nested to the JSON writer's limit. I also tried a monitored call that's canceled, panics or is stopped
by `tasks.isolated`, and the record survived each. A million pulls, method calls, different violations
or monitors each took under a second, and about ten times as long as 100,000.

I found one bug.

### Bug: if an evaluator uses a contract, the plugin is blamed for damage that the host caused
**Input.** The limit is 2. The bag starts at 0 and has to stay even. Its method `add` adds 1, and then
the answer of the host's callback `weigh`. The invariant is evaluated by a monitored check of the
state, as README.md allows.
```stet
const bag = Object<Text> { place: Place("bag"), invariant: :rule("balanced") }
const even = Value<Text> { place: bag.place, meets: :rule("even") }
const add = Method { name: "add" }
const weigh = Function<NoRule, Text> {
  place: bag.place.method("add").argument("weigh"),
  ensures: :rule("positive"),
}

guarded.call(
  add,
  (),
  sound: (_, n) => monitor.check(even, n, (_, v) => v % 2 == 0) == n,
  body: (edit n, _) => {
    n += 1
    n += monitor.call(weigh, (), post: (_, _, w) => w > 0, body: _ => answer)
    n
  },
)
```
Make that call four times, with `answer` as -1, 1, 1 and 1. The first rightly blames the host.

**Right answer.** All four fail with the host's violation, and the plugin's total stays 0. That's what
happens with `sound: (_, n) => n % 2 == 0`. Rule 9 of NOTES.md says that an interrupted method's
supplier isn't blamed for the state that it left, however many calls follow, and neither of its
exceptions applies. NOTES.md also lets an evaluator's failure pass through, but rule 9 must always hold.

**What it did.** The second and third calls each fail with this and record it. So the plugin, which
kept every promise, is shut out at the fourth:

    plugin broke a promise to host at bag: even isn't met

I saw two more forms of it:
- With no monitor, and `even.check(parties, …)` in `sound`, the second call blames the plugin too.
- The limit is 1, and a sequence's `items` checks that each id follows the last by `monitor.check`, at
  `ids.place.item("id")`. The source gives 1, is stopped by the host's bad answer, and gives 3.
  README.md has the third pull repeat the host's violation. It fails with
  `plugin broke a promise to host at ids > item id: next_id isn't met`, and the plugin is shut out.

### For the owner to decide
As above, README.md or NOTES.md allows each of these, and I saw them all. The numbers carry on.

11. **An item that fails its own contract is remembered, so good items are lost.** A `rising` sequence
    gave 1, 999, 2, 3 and 4, and `items` also checked by `monitor.check` that each was below 100. The
    999 was rightly reported, but then 2 and 3 were dropped for not rising, which reached the limit of
    3. With a plain `id < 100`, the consumer got 1, 2, 3 and 4, and the total was 1.
12. **One piece of damage can count at every call.** With the bug's `sound`, a plugin that broke its
    invariant once had it recorded by three calls, and was shut out at a limit of 3.
13. **A plugin is blamed at the end for an item that the host cost it.** A `rising` source owed five
    items. It gave 1 and 2, lost 3 to the host's bad answer, and gave 4 and 5. Accepting the 4 ended
    its excuse, so it was blamed for ending after four items, and shut out at a limit of 1.
14. **A plugin can be shut out for another plugin's fault.** Each has its own monitor, and the host's
    `weigh` asks `rival`, which gives a bad result. That's recorded against `rival`, but `plugin` is
    also blamed for the invariant that it interrupted. README.md's advice to use one monitor for the
    whole call doesn't help, since a monitor has just one provider.
15. **Wrapping a checked iterator in another moves the blame.** A `consecutive` source gave 1, was
    stopped by the host's bad answer, and gave 3 and 4. By itself, the iterator blamed the host at
    every pull after the first. Inside a second checked iterator, it blamed the plugin for 3 and 4.
16. **A running plugin can fill the host's memory through the record.** With a limit of 2, one body
    misused a callback in a loop and caught each violation. In a second it had recorded 1.9 million,
    and the process took 620 MB, though the call was in `tasks.isolated` with a memory limit of 1 MB.
    The limit doesn't stop a body that has started, and nothing can trim a record.
