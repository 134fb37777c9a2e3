// The laws of `over`. A checked iterator's `next` is one `pull`, so the laws of that apply to it.
part of proved

pub type Answer = item(Int) | end | failure(Failure)

// A source that gives `answer`, and counts its calls.
pub data Source { answer: Answer, pulls: Int }

pub Source is Iterator {
  fn next(edit self) -> Int? fails Violation | Trouble {
    @pulls += 1
    match @answer {
      :item(item) => item
      :end => none
      :failure(failure) => failure.raise()
    }
  }
}

// Which rules hold of `item`, and which hold at the end, after `seen`. None holds of anything else.
pub data SequenceTruths { item: Int, seen: Seen<Int?>, items: List<Int>, at_end: List<Int> }

fn item_holds(rule: Int, item: Int, seen: Seen<Int?>, truths: SequenceTruths) -> Bool {
  item == truths.item and seen == truths.seen and truths.items.has(rule)
}

fn end_holds(rule: Int, seen: Seen<Int?>, truths: SequenceTruths) -> Bool {
  seen == truths.seen and truths.at_end.has(rule)
}

pub type Checked = CheckedIterator<Int, Int, Int?, Source>

fn wrap(
  take cursor: Cursor<Int, Int, Int?>,
  take source: Source,
  truths: SequenceTruths,
) -> Checked {
  // Wrapping a source pulls nothing.
  claim result.source == source

  cursor.over(source, item_holds(_, _, _, truths), end_holds(_, _, truths), keep_last)
}

// How a pull ended, and the iterator that's left for the next one.
pub data Pulled { item: Int?, failure: Failure?, rest: Checked }

fn wrap_then_pull(
  cursor: Cursor<Int, Int, Int?>,
  source: Source,
  truths: SequenceTruths,
) -> Pulled {
  claim result.rest.source.pulls == source.pulls + 1

  var checked = wrap(cursor, source, truths), item: Int? = none
  failure = failure_of(() => item = checked.next())
  Pulled { item, failure, rest: checked }
}

fn pull_then_wrap(
  take cursor: Cursor<Int, Int, Int?>,
  take source: Source,
  truths: SequenceTruths,
) -> Pulled {
  var item: Int? = none
  failure = failure_of(
    () => item = cursor.pull(
      items: (rule, given, seen) => item_holds(rule, given, seen, truths),
      at_end: (rule, seen) => end_holds(rule, seen, truths),
      remember: keep_last,
      source: () => source.next(),
    )
  )

  Pulled { item, failure, rest: wrap(cursor, source, truths) }
}

// What's left is again a wrapped cursor, so this covers every later `next` too.
pub fn pull_both_ways(
  cursor: Cursor<Int, Int, Int?>,
  source: Source,
  truths: SequenceTruths,
) -> (Pulled, Pulled) {
  claim identical(result.0, result.1)

  (wrap_then_pull(cursor, source, truths), pull_then_wrap(cursor, source, truths))
}
