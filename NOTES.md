# Notes

## Open questions about the spec
- **Should an interrupted object or sequence excuse what another monitor finds?** The ticket on five
  faults excuses any violation with the supplier's name and role. But a plugin could then hide every
  offense from its host's monitor, by making it inside the evaluator of an object of its own. Rule 12
  is taken to win, so only the object's or the sequence's own monitor leaves a violation unrecorded. One
  that has no monitor still repeats its interruption, but its evaluator's monitored checks are recorded.

## Rules that must always hold
1. Whoever supplied the offending value is blamed, and never the other party: the caller for a bad
   argument, and the provider for a bad result or an invariant that it broke.
2. The roles swap for a callback, and swap again at each level of nesting.
3. If a precondition fails, the body never runs.
4. A checked call never hands on a value that breaks its contract.
5. When every promise is kept, I get just what unchecked code would give me, and the body runs once.
6. Checking a sequence pulls no item that I didn't ask for.
7. A report names the place, the promise and the part of the condition that were broken.
8. A violation keeps its whole report on the way out through a function, a method or a sequence,
   unless it's hidden in a bare `fails E` (see below), a monitor can't confirm it, or it's excused.
9. If the other party's broken promise interrupts my method, I'm not blamed for the state that it
   left, however many calls follow, even by a check that the invariant's evaluator makes. Rule 8's
   first two exceptions apply here too.
10. If I break my own invariant, I'm blamed, whatever violations the object came through earlier.
11. A printed violation, unconfirmed report or refusal is one line, whatever text either party
    supplies.
12. Each offense that my monitor finds is recorded exactly once, whoever catches it, and nothing else
    is recorded. A violation that's excused is no offense.
13. Every violation that a monitored check fails with is one that my monitor itself found. One that's
    hidden in a bare `fails E` is an ordinary failure, and isn't covered.
14. No monitored call or pull starts a shut-out provider's code, and the client's violations never
    count toward the limit.
15. A default never takes the place of the result or the failure of a body that ran.
16. A call that returns its default has run no body.
17. A postcondition is only ever evaluated with an argument that met the precondition.
18. Judging a default never adds to the provider's total.

## Other rules that a user would notice
- A violation is an ordinary failure, and only a monitor records it. So a provider can catch the one
  that a callback gave it, and carry on. With no monitor, it can also fail with a report of its own
  that blames the client. The bad value still gets no further.
- A failure of a body, a source or an evaluator passes through unchanged, and blames nobody, unless
  it's a violation that's excused, or that a monitor can't confirm. No postcondition is checked after a
  body fails. A panic isn't caught.
- A method that fails still owes the invariant at once, and breaking it is reported in place of that
  failure. But if the failure was itself a violation, that's the one reported. If the invariant's
  evaluator fails too, its failure comes out in place of the method's.
- A violation that's hidden in a bare `fails E` counts as an ordinary failure, since Stet lets no code
  look inside one. So the invariant that it interrupted blames the supplier, then and at later calls.
- A method's call checks the invariant, then the precondition, runs `remember` and the body, and
  checks the invariant and then the postcondition. So a broken object refuses every later call.
- If a violation stopped a method's body, each later call that finds the invariant unmet on entry
  fails with that same violation, whoever it blames. Once a call finds it met, the violation is never
  reported again, even if that call's argument is refused. A call whose evaluator fails on entry
  changes nothing. An object that was broken in any other way blames its supplier, even if its method
  caught a violation and returned.
- After a violation, nothing is rolled back or closed. A sequence can be pulled again, and `state` and
  `into_state` are unchecked, so that a user can inspect or salvage a broken state.
- Only the first unmet part of a condition is reported, and no rule is evaluated once the answer is
  known. An empty `all_of` is met, and an empty `any_of` isn't.
- Only a whole violation is escaped as it prints. A place or a condition that's printed by itself
  isn't.
- An item that's rejected is dropped. It counts toward later positions, but isn't remembered.
  A source that fails gives no item, and isn't retried.
- A sequence goes on after its evaluator fails. A violation that blames the supplier, by name and
  role, rejects the item. After any other failure, even an unconfirmed report, it's dropped and counted
  too, but is remembered. If it was in fact bad, nobody is blamed for it, and later items are judged
  against it.
- `at_end` is checked each time that the source says it has no more, and never if the consumer stops
  early. A pull after the end goes to the source, as it would unchecked.
- After a violation stops a source, each pull that would blame the supplier for an item or the end
  repeats the latest such violation instead, until an item is accepted. An end that's accepted, or an
  item whose evaluator fails, doesn't stop that.
- After that, an unmet end repeats the latest violation that stopped the source and blames the other
  party, by name and role. One that blames the supplier or a third party has no such effect.
- An evaluator's checks include those in the bodies that it calls and the tasks that it starts. One
  whose violation is excused still fails with it, and the checks that it passes through confirm it.
- A monitor confirms a violation only if one of its checks failed with an equal one, or repeated it,
  while that body, source or evaluator ran. The check may have been another task's. An evaluator's
  run covers all the rules of one condition.
- An unconfirmed report and a refusal are ordinary failures, so neither excuses a broken invariant or
  a gap in a sequence, even the client's.
- An invariant that's unmet on entry is recorded only if no violation has been reported for that
  damage since the invariant was last met. An evaluator's own violation isn't a report of the damage.
  A copy of an object or a cursor has the same monitor, and from then on a past of its own.
- The provider is shut out while its violations since the start, or its last readmission, number at
  least the limit. So a limit of 0 shuts it out for good, and readmitting a provider that isn't shut
  out still restarts its count.
- A call or a pull is under way only once its body or source has started. So if the provider is shut
  out while a precondition or an invariant on entry is evaluated, a call that meets them is still
  refused, or returns its default. One that doesn't meet them fails with that violation.
- Repeats don't count toward the limit. So a provider that misuses one callback in its source can give
  any number of bad items for that one violation, until an item is accepted. None is handed on.
- A call with a default evaluates its precondition just as it would if the provider were admitted. So
  that evaluator's checks are recorded, and the body runs if the provider is readmitted meanwhile.
