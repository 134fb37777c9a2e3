# Reviews

## 2027-01-06, at 186176a
I read the code and the laws, ran the demo, and called the package from programs of my own. They tried
defaults at six depths, with optional, borrowed and empty results, and with evaluators that make
checks. They also tried four cores racing to the limit, a record of 400,000 violations, which didn't
slow checks down, control characters, deep conditions, JSON, and the gaps that are listed below.

I found one bug. The provider is `plugin` and the client is `host` throughout.

### Bug: a shut-out plugin is blamed for the host's default, and that's recorded
**Input.** The limit is 1. `render`'s postcondition is evaluated by a monitored check of the result,
as README.md allows.
```stet
const render = Function<NoRule, Text> { place: Place("render"), ensures: :rule("valid") }
const width = Value<Text> { place: render.place.result("width"), meets: :rule("positive") }

monitor.call(
  render,
  (),
  post: (_, _, n) => monitor.check(width, n, (_, w) => w > 0, shown) == n,
  body: _ => answer,
  default: 0,
)
```
Make that call four times, with `answer` as 5, -1, 5 and 5. The second rightly shuts the plugin out.

**Right answer.** The last two calls blame nobody, and the plugin's total stays 1. They return 0 by
the ticket, or are refused by README.md. The plugin didn't run and didn't supply the 0, and SPEC.md
and rule 1 of NOTES.md blame only whoever supplied the value. Of a bad default, NOTES.md says "Nobody
is blamed and nothing is recorded".

**What it did.** Each of the two fails with this and records it, so the plugin's total reaches 3:

    plugin broke a promise to host at render > result width: positive isn't met (value: 0)

I saw two more forms of it:
- If `post` catches that violation and answers true, each call returns 0 and still adds one to the
  plugin's total. README.md and the ticket say that returning a default records nothing.
- The limit is 0, so the plugin has never run. `pick` is offered 1 and 2, with a default of 7, and its
  `post` scores the result by the monitored callback `score`. The call fails with, and records,
  `plugin broke a promise to host at pick > argument score: precondition was_offered isn't met (argument: 7)`.

### For the owner to decide
README.md or NOTES.md allows each of these, but it could hurt a user. I saw them all.

Defaults:
1. **A default can turn a refusal into a panic.** `pick` requires `has_offers`, and its `post` reads
   `offers[0]`. With an empty list, the host is blamed while the plugin is admitted. Once it's shut
   out, the same call with a default panics in `post`, which ends the program.
2. **A good default isn't returned if `post` calls the plugin.** `encode` ensures `round_trips`, which
   is evaluated by a monitored call of `decode`. Once the plugin is shut out, a call with a correct
   default fails with `plugin is shut out at decode`.
3. **A stock answer is refused if the postcondition doesn't allow it.** `pick` has to return one of
   its offers, so a default of 0, for "no pick", gives `plugin is shut out at pick`. Nothing says that
   the default was at fault, and the host only finds out once a plugin is shut out. The ticket has it
   returned. This is the open question in NOTES.md, and the bug, 1 and 2 all bear on it.

Monitors:

4. **A plugin can get the host blamed by a made-up report.** A method of the host's object calls the
   plugin halfway through an edit, and the plugin fails with a made-up violation. The record then has
   just `host broke a promise to plugin … invariant even isn't met`, and the unconfirmed report is
   lost. The host is also blamed if that call of the plugin is refused.
5. **A plugin can be shut out for the host's bad answer.** The limit is 1, and a bad answer from the
   host's callback interrupts the plugin's method. If that callback was checked with no monitor, or
   went through a wrapper with a bare `fails E`, the plugin is blamed for the invariant and shut out.
6. **A bare `fails E` lets a forgery through.** With such a wrapper, a monitored call failed with the
   plugin's made-up `host broke a promise to plugin …`, while the record was empty.
7. **A refusal can be made up.** A body that makes its own monitor, with a limit of 0, had the host's
   call fail with `rival is shut out at decode`. So a host has to ask `is_shut_out`, and can't trust
   the name in a `ShutOut`. README.md only says that a body's refusal passes on.
8. **One violation covers any number of bad items.** With a limit of 2, a source misused a callback
   once, and then gave 1,000 bad items. Its total was 1, and it stayed admitted. The last ticket
   settled this.

Others:

9. **An unchecked item can let a bad one through.** A `rising` sequence gave 5, 1 and 2, and the
   evaluator failed on the 1. The consumer got 5 and then 2, and nobody was blamed.
10. **`json.decode` drops a misspelled condition.** With `require` for `requires`, the contract loads
    with a precondition of `always`.
