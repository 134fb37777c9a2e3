import contracts { Condition, Function, Method, Object, Parties, Place, Sequence, Value, Violation }
import json { Json }

// A plugin's manifest, whose rules are names that the host looks up.
data Manifest { functions: List<Function<Text, Text>> }

Manifest is Json

test "contracts survive a trip through JSON" (manifest: Manifest) {
  expect json.decode<Manifest>(json.encode_deep(manifest)) == manifest
}

test "a contract that was read from JSON blames as the original does" {
  written = Function<Text, Text> { place: Place("map").argument("f"), requires: :rule("positive") }
  loaded = json.decode<Manifest>(json.encode_deep(Manifest { functions: [written] })).functions[0]
  parties = Parties { provider: "plugin", client: "host" }
  expect loaded.call(parties, 0, (_, n) => n > 0, (_, _, _) => true, n => n) fails Violation {
    culprit: "plugin",
    condition: "positive",
    ..,
  }
}

test "a report survives a trip through JSON" (violation: Violation) {
  expect json.decode<Violation>(json.encode(violation)) == violation
}

test "a contract can be written as JSON by itself" {
  contract = Function<Text, Text> { place: Place("root"), requires: :rule("positive") }
  expect json.encode_deep(contract)
    == `{"place":{"root":"root","steps":[]},"requires":{"rule":"positive"},"ensures":"always"}`
}

type Rule = positive | at_most(Int)

Rule is Json

fn survives_json<T: Json + Equal + Owned>(value: T) -> Bool {
  json.decode_strict<T>(json.encode_deep(value)) == value
}

test "every kind of contract survives a trip through JSON by itself" (
  value: Value<Rule>,
  function: Function<Rule, Text>,
  sequence: Sequence<Rule, Text>,
  object: Object<Rule>,
  method: Method<Rule, Text>,
) {
  expect survives_json(value) and survives_json(function) and survives_json(sequence)
  expect survives_json(object) and survives_json(method)
}

test "a contract that leaves out its rule types survives it too" (
  function: Function,
  sequence: Sequence,
  object: Object,
  method: Method,
) {
  expect survives_json(function) and survives_json(sequence)
  expect survives_json(object) and survives_json(method)
}

test "parties, places and conditions survive it too" (
  parties: Parties,
  place: Place,
  condition: Condition<Rule>,
) {
  expect survives_json(parties) and survives_json(place) and survives_json(condition)
}

type BareRule = non_empty | shorter_than(Int)
data Settings { names: Sequence<BareRule> }

Settings is Json

test "inside a user's record, a rule type needs no line of its own" (settings: Settings) {
  expect survives_json(settings)
}

test "a strict reader refuses a misspelled condition" {
  misspelled = `{"place":{"root":"root","steps":[]},"require":{"rule":"positive"}}`
  expect json.decode_strict<Function<Text>>(misspelled) fails json.Error { path: "require", .. }
}
