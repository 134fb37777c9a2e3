// Uses that a change to a signature could stop from compiling, though no other test would notice.
import contracts {
  CheckedIterator, Function, Ledgers, Monitor, Monitors, NoRule, Object, Parties, Place, Sequence,
  Value, Violation, keep_nothing, no_rules, no_rules_of_two,
}
import ./fixtures/common { Ticket, parties }

const place = Place("thing")
const anything = Value<Text> { place, meets: :always }

fn first_letter(word: Str) -> Str uses nothing {
  from word

  short_lived = Parties { provider: word, client: word }
  anything.check(short_lived, word[..1], (_, _) => true)
}

test "an unmonitored check needs no port, and its result doesn't borrow the parties" {
  expect first_letter("ant") == "a"
}

test "cursors and objects take their type arguments, and can be keys" {
  cursor = Sequence { place }.start<Int?>(parties, none)
  object = Object { place }.guard<u8>(parties, 1)
  expect Set.of([cursor, cursor]).size == 1 and Set.of([object, object]).size == 1
}

fn wrap<S: Iterator>(take source: S) -> CheckedIterator<NoRule, NoRule, (), S> {
  Sequence { place }.start(parties).over(source, no_rules_of_two, no_rules, keep_nothing)
}

fn is_empty<S: Iterator>(take source: S) -> Bool fails Violation | S.Failure {
  var checked = wrap(wrap(wrap(source)))
  checked.next() is none
}

test "generic code can stack checked iterators" { expect is_empty("".words()) }

test "a monitor hands on values that borrow, or can't be copied" with Monitors = Ledgers() {
  monitor = Monitor(parties)
  expect monitor.check(anything, Ticket { number: 1 }, (_, _) => true).number == 1
  expect monitor.call(Function { place }, 2, size => parties.client[..size]) == "ho"
}

test "a default may borrow, or be a value that can't be copied" with Monitors = Ledgers() {
  monitor = Monitor(parties, limit: 0)
  contract = Function { place }
  spare = Ticket { number: 7 }
  expect monitor.call(contract, 1, number => Ticket { number }, default: spare).number == 7
  expect monitor.call(contract, "ant", first_letter, default: parties.client[..2]) == "ho"
}
