import contracts { Place, Seen, Sequence, Violation, keep_last, rules }
import ./fixtures/common { Busy, Ticket, busy, parties, raise }
import ./fixtures/id_sources { no_id }

type ItemRule = positive | rising
type EndRule = at_least(Int)

fn ids_at(place: Place) -> Sequence<ItemRule, EndRule> {
  Sequence { place, items: rules([:positive, :rising]), at_end: :rule(:at_least(2)) }
}

const ids = ids_at(Place("ids"))

fn item_holds(rule: ItemRule, id: Int, seen: Seen<Int?>) -> Bool {
  match rule {
    :positive => id > 0
    :rising => seen.memory is not some(previous) or previous < id
  }
}

fn end_holds(rule: EndRule, seen: Seen<Int?>) -> Bool {
  :at_least(minimum) = rule
  seen.count >= minimum
}

// Pulls once for each answer, carrying on after violations, and says how each pull ended.
fn outcomes(place: Place, answers: [Int?]) -> List<Text> {
  var cursor = ids_at(place).start(parties, no_id), pulls = 0
  answers.map(answer => {
    pulls_before = pulls
    outcome = {
      id = cursor.pull(item_holds, end_holds, keep_last, () => {
        pulls += 1
        answer
      })

      id.map(number => "{number}") else "end"
    } catch violation {
      "{violation.culprit} {violation.promise} {violation.condition}"
    }

    expect pulls == pulls_before + 1
    outcome
  })
}

test outcomes {
  Place("ids"), [1, 5, none]                       => ["1", "5", "end"]
  Place("ids"), [1]                                => ["1"]
  Place("ids"), [1, none]                          => ["1", "plugin end(1) at_least(2)"]
  Place("ids"), [3, 3]                             => ["3", "plugin item(1) rising"]
  Place("ids"), [3, 1, 2, 4]                       => ["3", "plugin item(1) rising", "plugin item(2) rising", "4"]
  Place("ids"), [1, 2, none, 3, none]              => ["1", "2", "end", "3", "end"]
  Place("scan").result("ids"), [0]                 => ["plugin item(0) positive"]
  Place("load").argument("ids"), [0, none]         => ["host item(0) positive", "host end(1) at_least(2)"]
  Place("pages").item("ids"), [0]                  => ["plugin item(0) positive"]
  Place("load").argument("pages").item("ids"), [0] => ["host item(0) positive"]
}

test "each pull ends as a plain reading of the contract says" (answers: List<i8?>) {
  var expected = List<Text>(), highest = 0, count = 0
  for answer in answers {
    id = answer else {
      expected.push(if count < 2 { "plugin end({count}) at_least(2)" } else { "end" })
      continue
    }

    expected.push(
      if id > highest {
        "{id}"
      } else {
        "plugin item({count}) {if id <= 0 { "positive" } else { "rising" }}"
      }
    )

    highest = max(highest, Int(id))
    count += 1
  }

  expect outcomes(Place("ids"), answers.map(answer => answer.map(Int))) == expected
}

fn first_report(answer: Int?) -> Text {
  var cursor = ids_at(Place("pages").item("ids")).start(parties, no_id)
  _ = cursor.pull(item_holds, end_holds, keep_last, () => answer) catch e { return "{e}" }
  "kept"
}

test first_report {
  0    => "plugin broke a promise to host at pages > item ids: positive isn't met by item 0"
  none => "plugin broke a promise to host at pages > item ids: at_least(2) isn't met at the end, after 0 items"
}

test "a source's failure isn't an item, but one whose check failed still is" {
  var cursor = ids.start(parties, no_id)
  expect cursor.pull(item_holds, end_holds, keep_last, () => busy()) fails Busy {}
  expect cursor.seen == Seen { count: 0, memory: no_id }
  expect cursor.pull((_, _, _) => busy() > 0, end_holds, keep_last, () => 7) fails Busy {}
  expect cursor.seen == Seen { count: 1, memory: some(7) }
}

fn follows(_rule: Text, id: Int, seen: Seen<Int?>) -> Bool { id == (seen.memory else 0) + 1 }

test "a supplier isn't blamed for the gap that a failed evaluator left" {
  contract = Sequence<Text> { place: Place("ids"), items: :rule("consecutive") }
  var cursor = contract.start(parties, no_id)
  expect cursor.pull(follows, remember: keep_last, () => 1) == 1
  expect cursor.pull((_, _, _) => busy() > 0, remember: keep_last, () => 2) fails Busy {}
  expect cursor.pull(follows, remember: keep_last, () => 3) == 3
}

// What can go wrong in a pull through no fault of the items.
type Mishap = no_mishap | source_fails | evaluator_fails | evaluator_meets_violation

fn evaluate(holds: Bool, mishap: Mishap, inner: Violation) -> Bool {
  match mishap {
    :evaluator_fails => fail Busy {}
    :evaluator_meets_violation => fail inner
    :no_mishap | :source_fails => holds
  }
}

test "an honest supplier is never blamed, whatever failed before" (
  pulls: List<(i8?, Mishap)>,
  inner: Violation,
) {
  var cursor = ids.start(parties, List<i8>()), past = Seen { count: 0, memory: List<i8>() }
  blames_supplier = inner is Violation { culprit: "plugin", role: :provider, .. }
  for (answer, mishap) in pulls {
    {
      pulled = cursor.pull(
        items: (_, _, seen) => evaluate(seen == past, mishap, inner),
        at_end: (_, seen) => evaluate(seen == past, mishap, inner),
        remember: (edit all, item) => all.push(item),
        source: () => if mishap is :source_fails { fail Busy {} } else { answer },
      )

      expect mishap is :no_mishap and pulled == answer
    } catch problem {
      match problem {
        Violation(violation) => expect mishap is :evaluator_meets_violation and violation == inner
        Busy(_) => expect mishap is :source_fails | :evaluator_fails
      }
    }

    if mishap is not :source_fails and answer is some(item) {
      past.count += 1
      is_rejected = mishap is :evaluator_meets_violation and blames_supplier
      if not is_rejected { past.memory.push(item) }
    }
  }
}

test "a source that fails isn't called again, and nothing is checked" {
  var cursor = ids.start(parties, no_id), pulls = 0
  expect cursor.pull(
    items: (_, _, _) => panic("there's no item"),
    at_end: (_, _) => panic("a failure isn't the end"),
    remember: keep_last,
    source: () => {
      pulls += 1
      busy()
    },
  ) fails Busy {}

  expect pulls == 1
}

test "a violation that comes out of the source is passed on whole" (
  place: Place,
  inner: Violation,
) {
  var cursor = ids_at(place).start(parties, no_id), pulls = 0
  _ = cursor.pull(item_holds, end_holds, keep_last, () => {
    pulls += 1
    raise(inner)
  }) catch violation {
    expect violation == inner and pulls == 1
    expect cursor.seen == Seen { count: 0, memory: no_id }
    return
  }

  expect false
}

test "an item that's itself none isn't taken for the end" {
  var cursor = Sequence<Text, Text> { place: Place("cells"), at_end: :rule("never") }.start(parties)
  blank: Int? = none
  expect cursor.pull((_, _, _) => true, (_, _) => false, () => some(blank)) is some(none)
  expect cursor.seen.count == 1
}

fn is_new(_rule: Text, name: Text, seen: Seen<Set<Text>>) -> Bool { not seen.memory.has(name) }
fn keep_all(edit names: Set<Text>, name: Text) { names.add(name) }

test "the memory can be anything" {
  contract = Sequence<Text> { place: Place("names"), items: :rule("distinct") }
  var cursor = contract.start(parties, Set<Text>())
  for name in ["a", "b"] {
    expect cursor.pull(is_new, remember: keep_all, () => name) == name
  }

  expect cursor.pull(is_new, remember: keep_all, () => "a") fails Violation {
    promise: :item(2),
    ..,
  }
}

test "each accepted item is remembered once, in order" (numbers: List<i8>) {
  contract = Sequence<Text> { place: Place("numbers"), items: :rule("positive") }
  var cursor = contract.start(parties, List<i8>())
  for number in numbers {
    _ = cursor.pull(
      (_, n, _) => n > 0,
      remember: (edit all, n) => all.push(n),
      () => number,
    ) catch _ {}
  }

  expect cursor.seen.memory == numbers.filter(number => number > 0)
}

test "items that can't be copied pass through, with no memory" {
  var cursor = Sequence<Text> { place: Place("tickets"), items: :rule("numbered") }.start(parties)
  ticket = cursor.pull((_, item, seen) => item.number == seen.count, () => Ticket { number: 0 })
  expect ticket?.number == 0
}
