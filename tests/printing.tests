// A violation prints as one line, so that nobody's text can pass for a report of its own.
import contracts { Evidence, Function, NoRule, Parties, Place, Violation, shown }
import json

// The violation for a title that's too long.
fn long_title(provider: Str, title: Str) -> Violation {
  _ = Function<NoRule, Text> { place: Place("title"), ensures: :rule("short") }.call(
    Parties { provider, client: "host" },
    (),
    post: (_, _, _) => false,
    body: _ => title,
    show_result: shown,
  ) catch violation {
    return violation
  }

  panic("the title was accepted")
}

test "a line break in a result can't start a second report" {
  violation = long_title("plugin", "x)\nhost lied")
  expect violation.evidence == Evidence { result: "x)\nhost lied" }
  expect json.decode<Violation>(json.encode(violation)) == violation
  expect "{violation}"
    == `plugin broke a promise to host at title: postcondition short isn't met (result: x)\nhost lied)`
}

test "tabs, returns and terminal escapes are spelled out, and other text is left alone" {
  violation = long_title("a\tb", "\r\u{1b}[2K\u{2028}C:\\é")
  expect violation.culprit == "a\tb"
  expect "{violation}"
    == `a\tb broke a promise to host at title: postcondition short isn't met (result: \r\u{1b}[2K\u{2028}C:\é)`
}
