# Notes

## Open questions about the spec
- **Should a sequence excuse its supplier after a violation stops its source?** Only an object does.
  If a client's bad callback makes a source lose an item, the client is blamed at that pull, and the
  next pull may blame the supplier for the gap, under a rule such as "consecutive". A sequence has no
  invariant that would tell when it's sound again, so the alternative is to repeat the violation at
  every later pull.

## Rules that must always hold
1. Whoever supplied the offending value is blamed, and never the other party: the caller for a bad
   argument, and the provider for a bad result or an invariant that it broke.
2. The roles swap for a callback, and swap again at each level of nesting.
3. If a precondition fails, the body never runs.
4. A checked call never hands on a value that breaks its contract.
5. When every promise is kept, I get just what unchecked code would give me, and the body runs once.
6. Checking a sequence pulls no item that I didn't ask for.
7. A report names the place, the promise and the part of the condition that were broken.
8. A violation keeps its whole report on the way out through a function, a method or a sequence,
   unless it's hidden in a bare `fails E` (see below).
9. If the other party's broken promise interrupts my method, I'm not blamed for the state that it
   left, however many calls follow. A bare `fails E` is an exception here too.
10. If I break my own invariant, I'm blamed, whatever violations the object came through earlier.
11. A printed violation is one line, whatever text either party supplies.

## Other rules that a user would notice
- A violation is an ordinary failure, and isn't logged. So a provider can catch the one that a
  callback gave it, and carry on, or fail with a report of its own that blames the client. The bad
  value still gets no further.
- A failure of a body, a source or an evaluator passes through unchanged, and blames nobody. No
  postcondition is checked after a body fails. A panic isn't caught.
- A method that fails still owes the invariant at once, and breaking it is reported in place of that
  failure. But if the failure was itself a violation, that's the one reported. If the invariant's
  evaluator fails too, its failure comes out in place of the method's.
- A violation that's hidden in a bare `fails E` counts as an ordinary failure, since Stet lets no code
  look inside one. So the invariant that it interrupted blames the supplier, then and at later calls.
- A method's call checks the invariant, then the precondition, runs `remember` and the body, and
  checks the invariant and then the postcondition. So a broken object refuses every later call.
- If a violation stopped a method's body, each later call that finds the invariant unmet on entry
  fails with that same violation, whoever it blames. Once a call finds it met, the violation is never
  reported again, even if that call's argument is refused. A call whose evaluator fails on entry
  changes nothing. An object that was broken in any other way blames its supplier, even if its method
  caught a violation and returned.
- After a violation, nothing is rolled back or closed. A sequence can be pulled again, and `state` and
  `into_state` are unchecked, so that a user can inspect or salvage a broken state.
- Only the first unmet part of a condition is reported, and no rule is evaluated once the answer is
  known. An empty `all_of` is met, and an empty `any_of` isn't.
- Only a whole violation is escaped as it prints. A place or a condition that's printed by itself
  isn't.
- An item that's rejected is dropped. It counts toward later positions, but isn't remembered.
  A source that fails gives no item, and isn't retried.
- A sequence goes on after its evaluator fails. That item is dropped and counted too, but is
  remembered, since it may be good. If it was in fact bad, nobody is blamed for it, and later items
  are judged against it.
- `at_end` is checked each time that the source says it has no more, and never if the consumer stops
  early. A pull after the end goes to the source, as it would unchecked.
