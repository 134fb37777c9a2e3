# Notes

## Open questions about the spec
- **Should a violation outlive a `catch`?** It's an ordinary failure here, so a provider can catch
  the one that a callback gave it, and carry on, or fail with a report of its own that blames the
  client. The bad value still gets no further. A host that wants every violation records it in its
  own callback, before the provider sees it. The alternative is for every checked call to write its
  violations to a log that the host provides.
- **What follows a violation?** The spec doesn't say. Here a sequence can be pulled again, and an
  object is left as its method left it. Neither is closed or rolled back. So if a client's bad
  callback interrupts a method, the client is blamed once, and the supplier at each later call, for
  the invariant. `state` and `into_state` give the broken state without a check. The alternative is
  for the object to keep the first violation, and fail with it again, in `into_state` too.
- **Should a sequence go on after its evaluator fails?** It does here. The item is lost, but is
  remembered so that an honest supplier isn't blamed for the gap. If it was in fact bad, nobody is
  blamed for it, and later items are judged against it. The alternative is to refuse later pulls.
- **Should a method that fails owe the invariant at once?** It does here, unless a violation stopped
  it. But Stet lets no code look inside a generic failure. So if a generic wrapper takes its callback
  as `fn() fails E`, a violation in that callback counts as an ordinary failure, and a broken
  invariant is reported in its place. Taking `fn() fails Violation | E` avoids that. The alternative
  is to pass every failure on, and only find the broken invariant at the next call, if there is one.

## Rules that must always hold
1. Whoever supplied the offending value is blamed, and never the other party: the caller for a bad
   argument, and the provider for a bad result or a broken invariant.
2. The roles swap for a callback, and swap again at each level of nesting.
3. If a precondition fails, the body never runs.
4. A checked call never hands on a value that breaks its contract.
5. When every promise is kept, I get just what unchecked code would give me, and the body runs once.
6. Checking a sequence pulls no item that I didn't ask for.
7. A report names the place, the promise and the part of the condition that were broken.
8. A violation keeps its whole report on the way out through a function, a method or a sequence,
   apart from the generic case above.

## Other rules that a user would notice
- A failure of a body, a source or an evaluator passes through unchanged, and blames nobody. No
  postcondition is checked after a body fails. A panic isn't caught.
- A method that fails still owes the invariant, and breaking it is reported in place of that failure.
  But if the failure was itself a violation, that's the one reported. If the invariant's evaluator
  fails too, its failure comes out in place of the method's.
- A method's call checks the invariant, then the precondition, runs `remember` and the body, and
  checks the invariant and then the postcondition. So a broken object refuses every later call, and
  blames its supplier, even if it was a client's bad callback that interrupted it.
- Only the first unmet part of a condition is reported, and no rule is evaluated once the answer is
  known. An empty `all_of` is met, and an empty `any_of` isn't.
- An item that's rejected is dropped. It counts toward later positions, but isn't remembered.
  One whose evaluator failed is dropped and counted too, but is remembered, since it may be good. A
  source that fails gives no item, and isn't retried.
- `at_end` is checked each time that the source says it has no more, and never if the consumer stops
  early. A pull after the end goes to the source, as it would unchecked.
