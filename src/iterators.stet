part of contracts

// An Iterator that checks another as it's pulled, for a `for` loop or for code that knows nothing
// of contracts.
pub type CheckedIterator<ItemRule, EndRule, Memory, Source: Iterator> {
  pub readonly source: Source,
  cursor: Cursor<ItemRule, EndRule, Memory>,
  items: fn(ItemRule, Source.Item, Seen<Memory>) -> Bool,
  at_end: fn(EndRule, Seen<Memory>) -> Bool,
  remember: fn(edit Memory, Source.Item),
  show: fn(Source.Item) -> Text?,
}

// Wraps `source`, and pulls nothing yet. The evaluators are those of `pull`, but as they're kept,
// they have to be named functions, and can't be left out. Pass `no_rules` or `keep_nothing`
// instead.
pub fn Cursor.over<ItemRule, EndRule, Memory, Source: Iterator>(
  take self,
  take source: Source,
  take items: fn(ItemRule, Source.Item, Seen<Memory>) -> Bool,
  take at_end: fn(EndRule, Seen<Memory>) -> Bool,
  take remember: fn(edit Memory, Source.Item),
  take show: fn(Source.Item) -> Text? = hidden,
) -> CheckedIterator<ItemRule, EndRule, Memory, Source> {
  CheckedIterator { source, cursor: self, items, at_end, remember, show }
}

pub CheckedIterator<ItemRule: Shown, EndRule: Shown, Memory, Source: Iterator> is Iterator {
  fn next(edit self) -> Source.Item? fails Violation | Source.Failure {
    @cursor.pull(@items, @at_end, @remember, () => @source.next(), @show)
  }
}
