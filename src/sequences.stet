part of contracts

// A contract on a lazy sequence. Its supplier owes `items` for each item, and `at_end` when it says
// that there are no more. A consumer that stops early is owed nothing about the rest.
pub data Sequence<ItemRule = NoRule, EndRule = NoRule> {
  place: Place,
  items: Condition<ItemRule> = :always,
  at_end: Condition<EndRule> = :always,
}

// What a sequence's rules know of its past.
pub data Seen<Memory = ()> {
  count: Size,     // How many items the source gave earlier, including any that were rejected.
  memory: Memory,  // What `remember` has kept of the items that weren't rejected.
}

// The progress of one pass through a sequence.
pub type Cursor<ItemRule, EndRule, Memory = (), W: Watcher = Unmonitored> {
  pub readonly contract: Sequence<ItemRule, EndRule>,
  pub readonly parties: Parties,
  pub readonly seen: Seen<Memory>,
  // The latest violation that stopped the source, until an item is accepted.
  pub readonly interruption: Violation? = none,
  // The latest of the other party's violations that stopped the source, for the rest of the pass.
  internal loss: Violation? = none,
  internal watcher: W,
}

Cursor is Equal

// Begins a pass, and pulls nothing. `memory` is what's remembered before the first item.
pub fn Sequence.start<ItemRule: Copy, EndRule: Copy, Memory>(
  self,
  parties: Parties,
  take memory: Memory = (),
) -> Cursor<ItemRule, EndRule, Memory> {
  Cursor { contract: self, parties, seen: Seen { count: 0, memory }, watcher: Unmonitored {} }
}

// `Sequence.start`, for a cursor whose every pull is under this monitor.
pub fn Monitor.start<ItemRule: Copy, EndRule: Copy, Memory>(
  self,
  contract: Sequence<ItemRule, EndRule>,
  take memory: Memory = (),
) -> Cursor<ItemRule, EndRule, Memory, Monitor> {
  Cursor { contract, parties: @parties, seen: Seen { count: 0, memory }, watcher: self }
}

// Two ways to remember: keep nothing, which is the default, or keep the previous item.
pub fn keep_nothing<Item>(edit _memory: (), _item: Item) {}
pub fn keep_last<Item: Copy + Owned>(edit memory: Item?, item: Item) { memory = item }

// Calls `source` exactly once, and returns its answer if that keeps the contract. A rejected item
// is dropped, and the next pull carries on after it. If a monitor has shut out the supplier,
// `source` isn't called.
//
// `items` rejects an item by returning false, or by failing with a violation that blames the
// supplier. After any other failure the item is dropped too, but `remember` is still given it.
//
// A violation that stops the source may cost it an item. So until one is accepted, a pull that
// would blame the supplier fails with that violation instead. If it blames the other party, an
// unmet end does so for the rest of the pass.
pub fn Cursor.pull<ItemRule: Shown, EndRule: Shown, Memory, W: Watcher, Item, E>(
  edit self,
  items: readonly fn(
    ItemRule,
    Item,
    Seen<Memory>,
  ) -> Bool fails Violation | W.Failure | E allowing Monitoring = no_rules_of_two,
  at_end: readonly fn(
    EndRule,
    Seen<Memory>,
  ) -> Bool fails Violation | W.Failure | E allowing Monitoring = no_rules,
  remember: readonly fn(edit Memory, Item) = keep_nothing,
  source: fn() -> Item? fails Violation | W.Failure | E,
  show: readonly fn(Item) -> Text? = hidden,
) -> Item? fails Violation | W.Failure | E {
  check = Check { watcher: @watcher, parties: @parties, contract_place: @contract.place }
  check.admit()
  index = @seen.count
  answer = check.run(source) catch problem {
    if problem is Violation(violation) { @interrupt(violation) }
    fail problem
  }

  item = take answer else {
    match check.judge(@contract.at_end, @interruption else @loss, rule => at_end(rule, @seen)) {
      :met => return none
      :repeats(violation) => fail check.repeat(violation)
      :unmet(part) => fail check.accuse(:end(index), part, Evidence {})
    }
  }

  // The item counts however its check ends, so that later ones are given their true positions.
  finding = check.judge(
    @contract.items,
    @interruption,
    rule => items(rule, item, @seen),
  ) catch problem {
    @seen.count += 1

    // Unless the evaluator blames the supplier, it may be a good item, and if it were forgotten,
    // the supplier could be blamed for the gap.
    is_rejected = problem is Violation(found) and found.blames(@parties, @contract.place.supplier())
    if not is_rejected { remember(edit @seen.memory, item) }
    fail problem
  }

  @seen.count += 1
  match finding {
    :met => {}
    :repeats(violation) => fail check.repeat(violation)
    :unmet(part) => fail check.accuse(:item(index), part, Evidence { value: show(item) })
  }

  if @interruption is not none { @interruption = none }  // Testing first is faster.
  remember(edit @seen.memory, item)
  item
}

fn Cursor.interrupt(edit self, violation: Violation) {
  @interruption = violation
  if violation.blames(@parties, @contract.place.supplier().other()) { @loss = violation }
}
