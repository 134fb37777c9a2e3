# Notes

## Rules that must always hold
1. Whoever supplied the offending value is blamed, and never the other party: the caller for a bad
   argument, and the provider for a bad result or an invariant that it broke, whatever violations the
   object came through earlier. The roles swap for a callback, and again at each level of nesting.
2. If a precondition isn't met, the body never runs, and the postcondition is never evaluated.
3. A checked call never hands on a value that breaks its contract.
4. When every promise is kept, I get just what unchecked code would give me, and the body runs once.
5. Checking a sequence pulls no item that I didn't ask for.
6. A report names the place, the promise and the part of the condition that were broken.
7. A violation keeps its whole report on the way out through a function, a method or a sequence,
   unless it's hidden in a bare `fails E`, a monitor can't confirm it, or it's excused.
8. If the other party's broken promise interrupts my method, I'm not blamed for the state that it
   left, however many calls follow, even by a check that the invariant's evaluator makes. Rule 7's
   first two exceptions apply here too.
9. A printed violation, unconfirmed report or refusal is one line, whatever text either party
   supplies.
10. Each offense that my monitor finds is recorded exactly once, whoever catches it, and nothing else
    is recorded. An excused violation is no offense, but only to the monitor of the object, the
    sequence or the call that excuses it. Any other monitor that finds one records it.
11. Every violation that a monitored check fails with is one that my monitor itself found. One that's
    hidden in a bare `fails E` is an ordinary failure, and isn't covered.
12. No monitored call or pull starts a shut-out provider's code, and the client's violations never
    count toward the limit.
13. A call that returns its default has run no body, so a default never takes the place of a body's
    result or failure.
14. Judging a default never adds to the provider's total.

## Other rules that a user would notice
These are the ones that neither SPEC.md nor README.md gives.

**Conditions and failures**
- Only the first unmet part of a condition is reported, and no rule is evaluated once the answer is
  known. An empty `all_of` is met, and an empty `any_of` isn't.
- No postcondition is checked after a body fails, and a panic isn't caught.
- A place or a condition that's printed by itself isn't escaped.

**Objects**
- A method's call checks the invariant and then the precondition, runs `remember` and the body, and
  checks the invariant and then the postcondition.
- If a method fails, and then so does the invariant's evaluator, the evaluator's failure comes out.
- An object repeats its interruption whoever that blames. A call that finds the invariant met forgets
  it even if that call's argument is refused, and one whose evaluator fails on entry changes nothing.

**Sequences**
- A sequence can be pulled again after any failure. An item that isn't handed on still counts toward
  later positions. A source that fails gives no item.
- If an item was bad, but was remembered because its evaluator failed, nobody is blamed for it, and
  later items are judged against it.
- `at_end` is checked each time that the source says it has no more, and never if the consumer stops
  early. A pull after the end goes to the source, as it would unchecked.
- A violation only counts as the supplier's, or as the other party's, if it has both that party's name
  and its role.
- A copy of a cursor, or of an object, has the same monitor, and from then on a past of its own.

**Monitors**
- An evaluator's checks include those in the bodies that it calls and the tasks that it starts. One
  whose violation is excused still fails with it, and the checks that it passes through confirm it.
- A violation is also confirmed by a check that repeated it, or that another task made, while the code
  ran. An evaluator's run covers all the rules of one condition.
- Neither an unconfirmed report nor a refusal excuses a gap in a sequence, even the client's.
- An invariant that's unmet on entry is recorded only if no violation has been reported for that
  damage since the invariant was last met. An evaluator's own violation isn't a report of the damage.
- Repeats don't count toward the limit. So a provider that misuses one callback in its source can give
  any number of bad items for that one violation, until an item is accepted. None is handed on.
- A call or a pull is under way only once its body or source has started. So if the provider is shut
  out while a precondition or an invariant on entry is evaluated, a call that meets them is still
  refused, or returns its default. One that doesn't meet them fails with that violation.
- A call with a default evaluates its precondition just as it would if the provider were admitted. So
  that evaluator's checks are recorded, and the body runs if the provider is readmitted meanwhile.
