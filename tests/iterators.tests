import contracts { Parties, Place, Seen, Sequence, Violation, keep_nothing, no_rules }
import ./fixtures/common { parties }

// Counts up from 1 forever.
type Naturals { pulls: Int = 0 }

Naturals is Iterator {
  fn next(edit self) -> Int? {
    @pulls += 1
    @pulls
  }
}

type Limit = at_most(Int)

fn is_within(rule: Limit, number: Int, _seen: Seen) -> Bool {
  :at_most(limit) = rule
  number <= limit
}

fn up_to(limit: Int) -> Sequence<Limit> {
  Sequence { place: Place("numbers"), items: :rule(:at_most(limit)) }
}

test "an endless source is pulled only as often as it's asked" {
  var numbers = up_to(3).start(parties).over(Naturals {}, is_within, no_rules, keep_nothing)
  expect numbers.source.pulls == 0
  for wanted in 1..=3 {
    expect numbers.next() == wanted and numbers.source.pulls == wanted
  }

  expect numbers.next() fails Violation { culprit: "plugin", promise: :item(3), .. }
  expect numbers.source.pulls == 4
}

test "a consumer that stops before the bad item sees no violation" {
  numbers = up_to(3).start(parties).over(Naturals {}, is_within, no_rules, keep_nothing)
  expect (copy numbers).first_where(number => number == 3) == 3
  expect numbers.first_where(number => number == 4) fails Violation { promise: :item(3), .. }
}

test "checked iterators stack, and each blames its own supplier" {
  (inner_limit, outer_limit, culprit) = each((2, 5, "plugin"), (5, 2, "host"))
  inner = up_to(inner_limit).start(parties).over(Naturals {}, is_within, no_rules, keep_nothing)
  outer = up_to(outer_limit)
    .start(Parties { provider: "host", client: "app" })
    .over(inner, is_within, no_rules, keep_nothing)
  _ = outer.list() catch Violation(violation) {
    expect violation.culprit == culprit
    return
  }

  expect false
}

data Jammed {}
type Jamming {}

Jamming is Iterator {
  fn next(edit self) -> Int? fails Jammed { fail Jammed {} }
}

test "the source's own failure passes through" {
  expect up_to(3)
    .start(parties)
    .over(Jamming {}, is_within, no_rules, keep_nothing)
    .list() fails Jammed {}
}

type Answer = item(Int) | end | jam

// Gives its answers in turn, carrying on after an end or a failure, so an extra pull loses one.
type Scripted { answers: List<Answer>, pulls: Size = 0 }

Scripted is Iterator {
  fn next(edit self) -> Int? fails Jammed {
    @pulls += 1
    match @answers.get(@pulls - 1) else Answer.end {
      :item(number) => number
      :end => none
      :jam => fail Jammed {}
    }
  }
}

test "the end of the source takes one pull, and the next pull goes to the source again" {
  source = Scripted { answers: [:end, :item(1)] }
  var numbers = up_to(3).start(parties).over(source, is_within, no_rules, keep_nothing)
  expect numbers.next() is none and numbers.source.pulls == 1
  expect numbers.next() == 1 and numbers.source.pulls == 2
}

test "each pull takes exactly one answer from the source, however it ends" (answers: List<Answer>) {
  source = Scripted { answers }
  var numbers = up_to(3).start(parties).over(source, is_within, no_rules, keep_nothing), count = 0
  for at, answer in answers {
    match answer {
      :item(number) if number <= 3 => expect numbers.next() == number
      :item(_) => expect numbers.next() fails Violation { promise: :item(count), .. }
      :end => expect numbers.next() is none
      :jam => expect numbers.next() fails Jammed {}
    }

    if answer is :item(_) { count += 1 }
    expect numbers.source.pulls == at + 1
  }
}

fn is_in_order(_rule: Text, word: Str, seen: Seen<Text?>) -> Bool {
  seen.memory is not some(previous) or previous <= word
}

fn has_items(_rule: Text, seen: Seen<Text?>) -> Bool { seen.count > 0 }

fn keep_word(edit previous: Text?, word: Str) { previous = word }

fn sorted_words(line: Str) -> List<Text> {
  contract = Sequence<Text, Text> {
    place: Place("words"),
    items: :rule("sorted"),
    at_end: :rule("non_empty"),
  }

  no_word: Text? = none
  var words = List<Text>()
  for word in contract.start(parties, no_word)
      .over(line.words(), is_in_order, has_items, keep_word) {
    words.push(word)
  }

  words
}

test "items that borrow can be checked and remembered" {
  expect sorted_words("ant bee cow") == ["ant", "bee", "cow"]
  expect sorted_words("ant cow bee") fails Violation { promise: :item(2), .. }
  expect sorted_words("") fails Violation { promise: :end(0), .. }
}
