// A violation prints as one line, so that nobody's text can pass for a report of its own.
import contracts { Evidence, Function, NoRule, Parties, Place, Promise, Violation, shown }
import json

// The violation for a title that's too long.
fn long_title(provider: Str, title: Str) -> Violation {
  _ = Function<NoRule, Text> { place: Place("title"), ensures: :rule("short") }.call(
    Parties { provider, client: "host" },
    (),
    post: (_, _, _) => false,
    body: _ => title,
    show_result: shown,
  ) catch violation {
    return violation
  }

  panic("the title was accepted")
}

test "a line break in a result can't start a second report" {
  violation = long_title("plugin", "x)\nhost lied")
  expect violation.evidence == Evidence { result: "x)\nhost lied" }
  expect json.decode<Violation>(json.encode(violation)) == violation
  expect "{violation}"
    == `plugin broke a promise to host at title: postcondition short isn't met (result: x)\nhost lied)`
}

test "tabs, returns and terminal escapes are spelled out, and other text is left alone" {
  violation = long_title("a\tb", "\r\u{1b}[2K\u{2028}C:\\é")
  expect violation.culprit == "a\tb"
  expect "{violation}"
    == `a\tb broke a promise to host at title: postcondition short isn't met (result: \r\u{1b}[2K\u{2028}C:\é)`
}

// A violation that has `text` in every spot that a party can fill.
fn filled_with(text: Str, promise: Promise) -> Violation {
  Violation {
    culprit: text,
    victim: text,
    role: :provider,
    place: Place(text).argument(text).result(text).item(text).method(text),
    promise,
    condition: text,
    evidence: Evidence { value: text, argument: text, result: text, state: text },
  }
}

fn spelling_of(char: Char) -> Text {
  match Int(char) {
    0x09 => `\t`
    0x0a => `\n`
    0x0d => `\r`
    0x00..=0x1f | 0x7f..=0x9f | 0x2028 | 0x2029 => "\\u\{{Int(char).to_radix(16)}\}"
    else => "{char}"
  }
}

test "any text is spelled the same way, wherever it is in a report" (text: Text, promise: Promise) {
  spelled = text.chars.map(spelling_of).join("")
  expect "{filled_with(text, promise)}" == "{filled_with("@", promise)}".replace("@", spelled)
}

fn printed_title(title: Str) -> Text {
  "{long_title("plugin", title)}".trim_prefix(
    "plugin broke a promise to host at title: postcondition short isn't met (result: "
  ).trim_suffix(")")
}

test "each end of each range is escaped, and its neighbors aren't" {
  expect printed_title("\u{0}\u{8}\t\n\u{b}\u{c}\r\u{e}\u{1f} ")
    == `\u{0}\u{8}\t\n\u{b}\u{c}\r\u{e}\u{1f} `
  expect printed_title("~\u{7f}\u{85}\u{9f}\u{a0}") == `~\u{7f}\u{85}\u{9f}` + "\u{a0}"
  expect printed_title("\u{2027}\u{2028}\u{2029}\u{202a}")
    == "\u{2027}" + `\u{2028}\u{2029}` + "\u{202a}"
}

test "every character prints as it should" {
  var title = "", spelled = ""
  for code in 0..=0x10_ffff {
    char = Char.of(u32(code)) else continue
    title.push_char(char)
    spelled.add(spelling_of(char))
  }

  expect printed_title(title) == spelled
}
