import contracts { Function, Parties, Place, Violation }
import json { Json }

// A plugin's manifest, whose rules are names that the host looks up.
data Manifest { functions: List<Function<Text, Text>> }

Manifest is Json

test "contracts survive a trip through JSON" (manifest: Manifest) {
  expect json.decode<Manifest>(json.encode_deep(manifest)) == manifest
}

test "a contract that was read from JSON blames as the original does" {
  written = Function<Text, Text> { place: Place("map").argument("f"), requires: :rule("positive") }
  loaded = json.decode<Manifest>(json.encode_deep(Manifest { functions: [written] })).functions[0]
  parties = Parties { provider: "plugin", client: "host" }
  expect loaded.call(parties, 0, (_, n) => n > 0, (_, _, _) => true, n => n) fails Violation {
    culprit: "plugin",
    condition: "positive",
    ..,
  }
}

test "a report survives a trip through JSON" (violation: Violation) {
  expect json.decode<Violation>(json.encode(violation)) == violation
}

test "a contract can be written as JSON by itself" {
  contract = Function<Text, Text> { place: Place("root"), requires: :rule("positive") }
  expect json.encode_deep(contract)
    == `{"place":{"root":"root","steps":[]},"requires":{"rule":"positive"},"ensures":"always"}`
}
