part of contracts

// A contract on a lazy sequence. Its supplier owes `items` for each item, and `at_end` when it says
// that there are no more. A consumer that stops early is owed nothing about the rest.
pub data Sequence<ItemRule = NoRule, EndRule = NoRule> {
  place: Place,
  items: Condition<ItemRule> = :always,
  at_end: Condition<EndRule> = :always,
}

// What a sequence's rules know of its past.
pub data Seen<Memory = ()> {
  count: Size,     // How many items the source gave earlier, including any that were rejected.
  memory: Memory,  // What `remember` has kept of the items that weren't rejected.
}

// The progress of one pass through a sequence.
pub type Cursor<ItemRule, EndRule, Memory = (), W: Watcher = Unmonitored> {
  pub readonly contract: Sequence<ItemRule, EndRule>,
  pub readonly parties: Parties,
  pub readonly seen: Seen<Memory>,
  // The latest violation that stopped the source, until an item is accepted.
  pub readonly interruption: Violation? = none,
  // The latest of those that blamed the other party. It lasts for the rest of the pass, since the
  // item that it may have cost is still missing at the end, and only the end repeats it.
  internal lasting_interruption: Violation? = none,
  internal watcher: W,
}

Cursor is Equal

// Begins a pass, and pulls nothing. `memory` is what's remembered before the first item.
pub fn Sequence.start<ItemRule: Copy, EndRule: Copy, Memory>(
  self,
  parties: Parties,
  take memory: Memory = (),
) -> Cursor<ItemRule, EndRule, Memory> {
  Cursor { contract: self, parties, seen: Seen { count: 0, memory }, watcher: Unmonitored {} }
}

// `Sequence.start`, for a cursor whose every pull is under this monitor.
pub fn Monitor.start<ItemRule: Copy, EndRule: Copy, Memory>(
  self,
  contract: Sequence<ItemRule, EndRule>,
  take memory: Memory = (),
) -> Cursor<ItemRule, EndRule, Memory, Monitor> {
  Cursor { contract, parties: @parties, seen: Seen { count: 0, memory }, watcher: self }
}

// Two ways to remember: keep nothing, which is the default, or keep the previous item.
pub fn keep_nothing<Item>(edit _memory: (), _item: Item) {}
pub fn keep_last<Item: Copy + Owned>(edit memory: Item?, item: Item) { memory = item }

// Calls `source` exactly once, and returns its answer if that keeps the contract. A rejected item
// is dropped, and the next pull carries on after it. If a monitor has shut out the supplier,
// `source` isn't called.
//
// `items` rejects an item by returning false, or by failing with a violation that blames the
// supplier. After any other failure the item is dropped too, but `remember` is still given it.
//
// A violation that stops the source may cost it an item. So until one is accepted, a pull that
// would blame the supplier fails with that violation instead. If it blames the other party, an
// unmet end does so for the rest of the pass.
pub fn Cursor.pull<ItemRule: Shown, EndRule: Shown, Memory, W: Watcher, Item, E>(
  edit self,
  items: readonly fn(
    ItemRule,
    Item,
    Seen<Memory>,
  ) -> Bool fails Violation | W.Failure | E allowing Monitoring = no_rules_of_two,
  at_end: readonly fn(
    EndRule,
    Seen<Memory>,
  ) -> Bool fails Violation | W.Failure | E allowing Monitoring = no_rules,
  remember: readonly fn(edit Memory, Item) = keep_nothing,
  source: fn() -> Item? fails Violation | W.Failure | E,
  show: readonly fn(Item) -> Text? = hidden,
) -> Item? fails Violation | W.Failure | E {
  check = @check_for_pull()
  check.admit()
  answer = check.run(source) catch problem {
    if problem is Violation(violation) { @interrupt(violation) }
    fail problem
  }

  item = take answer else {
    @check_end(at_end)
    return none
  }

  @check_item(item, items, remember, show)
  item
}

fn Cursor.check_for_pull(self) -> Check<W> {
  Check { watcher: @watcher, parties: @parties, contract_place: @contract.place }
}

fn Cursor.interrupt(edit self, violation: Violation) {
  @interruption = violation
  if violation.blames(@parties, @contract.place.supplier().other()) {
    @lasting_interruption = violation
  }
}

fn Cursor.check_end<ItemRule, EndRule: Shown, Memory, W: Watcher, E>(
  self,
  holds: readonly fn(
    EndRule,
    Seen<Memory>,
  ) -> Bool fails Violation | W.Failure | E allowing Monitoring,
) fails Violation | W.Failure | E {
  check = @check_for_pull()
  repeated = @interruption else @lasting_interruption
  finding = check.judge(@contract.at_end, repeated, rule => holds(rule, @seen))
  check.enforce(finding, unmet => check.accuse(:end(@seen.count), unmet, Evidence {}))
}

fn Cursor.check_item<ItemRule: Shown, EndRule, Memory, W: Watcher, Item, E>(
  edit self,
  item: Item,
  holds: readonly fn(
    ItemRule,
    Item,
    Seen<Memory>,
  ) -> Bool fails Violation | W.Failure | E allowing Monitoring,
  remember: readonly fn(edit Memory, Item),
  show: readonly fn(Item) -> Text?,
) fails Violation | W.Failure | E {
  check = @check_for_pull()
  finding = check.judge(
    @contract.items,
    @interruption,
    rule => holds(rule, item, @seen),
  ) catch problem {
    // Unless the evaluator blames the supplier, it may be a good item, and if it were forgotten,
    // the supplier could be blamed for the gap.
    is_rejected = problem is Violation(found) and check.is_against_supplier(found)
    @seen.count_and_remember(item, is_rejected, remember)
    fail problem
  }

  check.enforce(finding, unmet => {
    check.accuse(:item(@seen.count), unmet, Evidence { value: show(item) })
  }) catch violation {
    @seen.count_and_remember(item, is_rejected: true, remember)
    fail violation
  }

  if @interruption is not none { @interruption = none }  // Testing first is faster.
  @seen.count_and_remember(item, is_rejected: false, remember)
}

// Even a rejected item is counted, so that later ones are given their true positions.
fn Seen.count_and_remember<Memory, Item>(
  edit self,
  item: Item,
  is_rejected: Bool,
  remember: readonly fn(edit Memory, Item),
) {
  @count += 1
  if not is_rejected { remember(edit @memory, item) }
}
