import contracts {
  Function, Guarded, Method, NoRule, Object, Parties, Place, Transition, Violation, snapshot,
}

// A stack that keeps a running total.
data Stack { items: List<u8> = [], total: Int = 0 }

fn push_item(edit stack: Stack, item: u8) {
  stack.items.push(item)
  stack.total += item
}

fn pop_item(edit stack: Stack, _nothing: ()) -> u8 {
  item = stack.items.pop() else panic("the precondition rules out an empty stack")
  stack.total -= item
  item
}

type Invariant = total_is_sum
type PopPre = non_empty
type PopPost = removes_top
type PushPost = grows_by_one

const parties = Parties { provider: "stack", client: "test" }
const push = Method<NoRule, PushPost> { name: "push", ensures: :rule(:grows_by_one) }

const pop = Method<PopPre, PopPost> {
  name: "pop",
  requires: :rule(:non_empty),
  ensures: :rule(:removes_top),
}

fn is_sound(_rule: Invariant, stack: Stack) -> Bool { stack.total == stack.items.sum(Int) }
fn can_pop(_rule: PopPre, stack: Stack, _nothing: ()) -> Bool { not stack.items.is_empty() }

fn popped(_rule: PopPost, change: Transition<Stack, Stack, (), u8>) -> Bool {
  change.before.items == change.after.items + [change.result]
}

fn guarded(take stack: Stack, place: Place = Place("stack")) -> Guarded<Invariant, Stack> {
  Object<Invariant> { place, invariant: :rule(:total_is_sum) }.guard(parties, stack, is_sound)
}

fn checked_push<E>(
  edit stack: Guarded<Invariant, Stack>,
  item: u8,
  body: fn(edit Stack, u8) fails Violation | E,
) fails Violation | E {
  stack.call(
    push,
    item,
    is_sound,
    remember: state => state.items.size,
    post: (_, change) => change.after.items.size == change.before + 1,
    body,
  )
}

fn checked_pop(edit stack: Guarded<Invariant, Stack>, body: fn(edit Stack, ()) -> u8) -> u8 {
  stack.call(pop, (), is_sound, can_pop, snapshot, popped, body)
}

type Action = push(u8) | pop

test "a sound stack acts as it does unchecked, and refuses to pop when empty" (
  actions: List<Action>,
) {
  var checked = guarded(Stack {}), plain = Stack {}
  for action in actions {
    match action {
      :push(item) => {
        checked_push(edit checked, item, push_item)
        push_item(edit plain, item)
      }
      :pop if plain.items.is_empty() => expect checked_pop(edit checked, pop_item) fails Violation {
        culprit: "test",
        promise: :precondition,
        ..,
      }
      :pop => expect checked_pop(edit checked, pop_item) == pop_item(edit plain, ())
    }

    expect checked.state == plain
  }

  expect checked.into_state() == plain
}

test "a state that starts out broken is refused" {
  expect guarded(Stack { total: 1 }) fails Violation { culprit: "stack", promise: :invariant, .. }
}

test "a postcondition sees the prior state" {
  var stack = guarded(Stack { items: [1, 2], total: 3 })
  expect checked_push(edit stack, 5, (edit _, _) => {}) fails Violation {
    culprit: "stack",
    condition: "grows_by_one",
    ..,
  }

  expect checked_pop(edit stack, (edit state, _) => {
    state.total -= state.items[0]
    state.items.remove(0)
  }) fails Violation { culprit: "stack", condition: "removes_top", .. }
}

// Breaks both the invariant and any postcondition, and leaves nothing to pop.
fn corrupt(edit stack: Stack, _item: u8) { stack.total += 1 }

test "a broken object blames its provider, even for a call that the client shouldn't make" {
  var stack = guarded(Stack {}), reports = List<Text>()
  checked_push(edit stack, 1, corrupt) catch e { reports.push("{e}") }
  _ = checked_pop(edit stack, pop_item) catch e { reports.push("{e}") }
  expect reports == [
    "stack broke a promise to test at stack > method push: invariant total_is_sum isn't met",
    "stack broke a promise to test at stack > method pop: invariant total_is_sum isn't met on entry",
  ]
}

test "the roles swap for an object that's passed as an argument" {
  place = Place("sort").argument("scratch")
  expect guarded(Stack { total: 1 }, place) fails Violation { culprit: "test", .. }
  var stack = guarded(Stack {}, place)
  expect checked_pop(edit stack, pop_item) fails Violation { culprit: "stack", .. }
  expect checked_push(edit stack, 1, corrupt) fails Violation { culprit: "test", .. }
}

data Full {}

test "a method that fails still owes the invariant" {
  var stack = guarded(Stack {})
  expect checked_push(edit stack, 1, (edit _, _) => fail Full {}) fails Full {}
  expect checked_push(edit stack, 1, (edit state, item) => {
    corrupt(edit state, item)
    fail Full {}
  }) fails Violation { culprit: "stack", promise: :invariant, .. }
}

test "a bad callback is reported ahead of the damage that it interrupted" {
  weigh = Function<NoRule, Text> {
    place: Place("stack").method("push").argument("weigh"),
    ensures: :rule("positive"),
  }

  var stack = guarded(Stack {})
  expect checked_push(edit stack, 1, (edit state, item) => {
    state.items.push(item)
    state.total += weigh.call(parties, item, post: (_, _, weight) => weight > 0, _ => -1)
  }) fails Violation { culprit: "test", condition: "positive", .. }

  // The damage stays, and still counts against the callback.
  expect checked_pop(edit stack, pop_item) fails Violation {
    culprit: "test",
    condition: "positive",
    ..,
  }

  expect stack.into_state() == Stack { items: [1], total: 0 }
}

unique type Counter { count: Int }

test "a state that can't be copied needs no snapshot, and an absent rule no evaluator" {
  var counter = Object { place: Place("counter") }.guard(parties, Counter { count: 0 })
  counter.call(Method { name: "add" }, 2, (edit state, amount) => state.count += amount)
  expect counter.into_state().count == 2
}
