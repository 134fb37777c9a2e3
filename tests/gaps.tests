// Who's blamed at later pulls, once a violation has stopped a source.
import contracts {
  Function, Ledgers, Monitor, Monitors, Place, Seen, Sequence, Violation, keep_last,
}
import ./fixtures/common { Busy, call, outcome, parties, raise, reports }
import ./fixtures/renderer { render }

with Monitors = Ledgers()

pub const no_id: Int? = none

const ids = Sequence<Text, Text> {
  place: Place("ids"),
  items: :rule("consecutive"),
  at_end: :rule("paired"),
}

pub const fetch = Function<Text, Text> {
  place: ids.place.argument("fetch"),
  requires: :rule("allowed"),
  ensures: :rule("found"),
}

pub const not_found =
  "host broke a promise to plugin at ids > argument fetch: postcondition found isn't met"

pub const not_allowed =
  "plugin broke a promise to host at ids > argument fetch: precondition allowed isn't met"

fn gap_at(index: Int) -> Text {
  "plugin broke a promise to host at ids: consecutive isn't met by item {index}"
}

fn follows(_rule: Text, id: Int, seen: Seen<Int?>) -> Bool {
  seen.memory is not some(previous) or id == previous + 1
}

fn is_paired(_rule: Text, seen: Seen<Int?>) -> Bool { seen.count % 2 == 0 }

// What happens in one pull. The evaluator fails on an item that's `unchecked`.
pub type Pull = id(Int) | unchecked(Int) | end | bad_answer | bad_request | busy

pub fn Pull.answer(self) -> Int? fails Violation | Busy {
  fetch.call(
    parties,
    (),
    pre: (_, _) => self is not :bad_request,
    post: (_, _, _) => self is not :bad_answer,
    body: _ => {},
  )

  match self {
    :id(id) | :unchecked(id) => id
    :busy => fail Busy {}
    :end | :bad_answer | :bad_request => none
  }
}

fn outcomes(pulls: [Pull]) -> List<Text> {
  var cursor = ids.start(parties, no_id)
  pulls.map(
    pull => outcome(
      () => cursor.pull(
        items: (rule, id, seen) => if pull is :unchecked(_) {
          fail Busy {}
        } else {
          follows(rule, id, seen)
        },
        at_end: is_paired,
        remember: keep_last,
        source: () => pull.answer(),
      )
    )
  )
}

test "the host's bad answer is repeated until an item is accepted" {
  expect outcomes([:id(1), :bad_answer, :id(3), :id(4), :id(2), :id(9)])
    == ["1", not_found, not_found, not_found, "2", gap_at(4)]
}

test "it's repeated in place of an early end, and outlasts an end that's accepted" {
  expect outcomes([:id(1), :bad_answer, :end, :id(3), :end, :id(4)])
    == ["1", not_found, not_found, not_found, "end", not_found]
}

test "the latest violation is the one that's repeated, whoever it blames" {
  expect outcomes([:id(1), :bad_answer, :bad_request, :id(3)])
    == ["1", not_found, not_allowed, not_allowed]
}

test "it outlasts other failures, and an item that couldn't be checked is still remembered" {
  expect outcomes([:id(1), :bad_answer, :busy, :unchecked(5), :id(2), :id(6)])
    == ["1", not_found, "busy", "busy", not_found, "6"]
}

test "a source's own failure excuses no gap" {
  expect outcomes([:id(1), :busy, :id(3)]) == ["1", "busy", gap_at(1)]
}

pub data Scripted { pulls: List<Pull>, at: Size = 0 }

pub Scripted is Iterator {
  fn next(edit self) -> Int? fails Violation | Busy {
    @at += 1
    @pulls[@at - 1].answer()
  }
}

test "a checked iterator repeats it too" {
  source = Scripted { pulls: [:id(1), :bad_answer, :id(3), :id(4), :id(2), :busy, :id(9), :id(9)] }
  var checked = ids.start(parties, no_id).over(source, follows, is_paired, keep_last)
  expect source.pulls.map(_ => outcome(() => checked.next()))
    == ["1", not_found, not_found, not_found, "2", "busy", gap_at(4), gap_at(5)]
}

test "a monitor records a violation once, however often a sequence repeats it" {
  monitor = Monitor(parties)
  var cursor = monitor.start(ids, no_id)

  // Each pull is inside a call, which has to take a repeat for real.
  expect [1, -1, 3, 4, 2, 9].map(id => outcome(() => call(monitor, render, 1, () => {
    pulled = cursor.pull(follows, is_paired, keep_last, () => call(monitor, fetch, 1, () => id))
    pulled else panic("the source never ends")
  }))) == ["1", not_found, not_found, not_found, "2", gap_at(4)]

  expect reports(monitor) == [not_found, gap_at(4)]
}

test "a made-up violation excuses no gap" {
  monitor = Monitor(parties)
  var cursor = monitor.start(ids, no_id)
  expect cursor.pull(follows, is_paired, keep_last, () => 1) == 1
  expect outcome(() => cursor.pull(follows, is_paired, keep_last, () => raise(renderer.not_found)))
    == "unconfirmed report at ids: {renderer.not_found}"
  expect outcome(() => cursor.pull(follows, is_paired, keep_last, () => 3)) == gap_at(1)
  expect reports(monitor) == [gap_at(1)]
}
