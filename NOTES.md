# Notes

## Open questions about the spec
- **Should a violation outlive a `catch`?** It's an ordinary failure here, so a provider can catch
  the one that a callback gave it, and carry on. The bad value still gets no further. A host that
  wants every violation records it in its own callback, before the provider sees it.
- **What follows a violation?** The spec doesn't say. Here a sequence can be pulled again, and an
  object is left as its method left it. Neither is closed or rolled back.

## Rules that must always hold
1. Whoever supplied the offending value is blamed, and never the other party: the caller for a bad
   argument, and the provider for a bad result or a broken invariant.
2. The roles swap for a callback, and swap again at each level of nesting.
3. If a precondition fails, the body never runs.
4. A value that breaks its contract is never handed on.
5. When every promise is kept, I get just what unchecked code would give me, and the body runs once.
6. Checking a sequence pulls no item that I didn't ask for.
