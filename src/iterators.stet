part of contracts

// An Iterator that checks another as it's pulled, for a `for` loop or for code that knows nothing
// of contracts.
pub type CheckedIterator<ItemRule, EndRule, Memory, Source: Iterator> {
  pub readonly source: Source,
  cursor: Cursor<ItemRule, EndRule, Memory>,
  items: fn(ItemRule, Source.Item, Seen<Memory>) -> Bool,
  at_end: fn(EndRule, Seen<Memory>) -> Bool,
  remember: fn(edit Memory, Source.Item),
  show: fn(Source.Item) -> Text?,
  // The trait's `next` leaves this set if the source fails, for the other `next` below to read and
  // clear. The first knows where a failure came from, but only the second can see that it's a
  // violation, and just one that stopped the source is an interruption.
  is_failure_from_source: Bool = false,
}

// A checked iterator can't be monitored. In a `for` loop its source's failures are a bare `E`, so a
// made-up violation would get past.
trait NotAMonitor {}

pub Unmonitored is NotAMonitor

// Wraps `source`, and pulls nothing yet. The evaluators are those of `pull`, but as they're kept,
// they have to be named functions, and can't be left out. Pass `no_rules` or `keep_nothing`
// instead.
pub fn Cursor.over<ItemRule, EndRule, Memory, W: Watcher + NotAMonitor, Source: Iterator>(
  take self,
  take source: Source,
  take items: fn(ItemRule, Source.Item, Seen<Memory>) -> Bool,
  take at_end: fn(EndRule, Seen<Memory>) -> Bool,
  take remember: fn(edit Memory, Source.Item),
  take show: fn(Source.Item) -> Text? = hidden,
) -> CheckedIterator<ItemRule, EndRule, Memory, Source> {
  Cursor { contract, parties, seen, interruption, lasting_interruption, .. } = take self
  cursor = Cursor {
    contract,
    parties,
    seen,
    interruption,
    lasting_interruption,
    watcher: Unmonitored {},
  }

  CheckedIterator { source, cursor, items, at_end, remember, show }
}

pub CheckedIterator<ItemRule: Shown, EndRule: Shown, Memory, Source: Iterator> is Iterator {
  fn next(edit self) -> Source.Item? fails Violation | Source.Failure {
    @cursor.pull(@items, @at_end, @remember, () => {
      @is_failure_from_source = true
      answer = @source.next()
      @is_failure_from_source = false
      answer
    }, @show)
  }
}

// Pulls one item. Leave `advance` out.
//
// To the trait's `next` above, the source's failures are a bare `E`, so its cursor can't tell when
// a violation stopped the source. But a default is filled in at the call, where their types are
// known, so this can.
pub fn CheckedIterator.next<ItemRule, EndRule, Memory, Source: Iterator, E>(
  edit self,
  advance: fn(
    edit CheckedIterator<ItemRule, EndRule, Memory, Source>,
  ) -> Source.Item? fails Violation | E = next_of,
) -> Source.Item? fails Violation | E {
  advance(edit self) catch problem {
    is_from_source = replace(edit @is_failure_from_source, false)
    if is_from_source and problem is Violation(violation) { @cursor.interrupt(violation) }
    fail problem
  }
}

pub fn next_of<T: Iterator>(edit iterator: T) -> T.Item? fails T.Failure { iterator.next() }
