import contracts { Condition, rules }

type Rule = positive | even | at_most(Int)

fn holds(rule: Rule, number: Int) -> Bool {
  match rule {
    :positive => number > 0
    :even => number % 2 == 0
    :at_most(limit) => number <= limit
  }
}

fn verdict(condition: Condition<Rule>, number: Int) -> Text {
  unmet = condition.unmet_part(rule => holds(rule, number)) else return "met"
  "{unmet}"
}

test verdict {
  :always, 0                                    => "met"
  rules([:positive, :at_most(9)]), 9            => "met"
  rules([:positive, :at_most(9)]), 10           => "at_most(9)"
  rules([:positive, :even]), -1                 => "positive"
  :all_of([]), 0                                => "met"
  :any_of([]), 0                                => "any_of()"
  :any_of([:rule(:positive), :rule(:even)]), -2 => "met"
  :any_of([rules([:positive, :even]), :rule(:even)]), 1 => "any_of(all_of(positive, even), even)"
  :opposite(:rule(:even)), 1                    => "met"
  :opposite(:always), 1                         => "opposite(always)"
  :opposite(:when(:rule(:even), :rule(:positive))), 2 => "opposite(when(even, positive))"
  :when(:rule(:even), :rule(:positive)), -1     => "met"
  :when(:rule(:even), rules([:at_most(9), :positive])), -2 => "positive"
}

data Unknown { name: Text }

fn holds_by_name(name: Str) -> Bool {
  match name {
    "yes" => true
    "no" => false
    else => fail Unknown { name }
  }
}

test "nothing is evaluated once the answer is known" {
  trap = Condition<Text>.rule("trap")
  expect Condition.all_of([:rule("no"), trap]).unmet_part(holds_by_name) is some(:rule("no"))
  expect Condition.any_of([:rule("yes"), trap]).unmet_part(holds_by_name) is none
  expect Condition.when(:rule("no"), trap).unmet_part(holds_by_name) is none
}

test "a rule that can't be evaluated counts as neither true nor false" {
  trap = Condition<Text>.rule("trap")
  condition = each(Condition.opposite(trap), :any_of([trap, :always]), :when(trap, :always))
  expect condition.unmet_part(holds_by_name) fails Unknown { name: "trap" }
}

// With only three rules, a generated condition often uses one twice.
type Letter = a | b | c

fn is_true(condition: Condition<Letter>, truths: [Letter]) -> Bool {
  match condition {
    :always => true
    :rule(letter) => truths.has(letter)
    :all_of(parts) => parts.count(part => is_true(part, truths)) == parts.size
    :any_of(parts) => parts.count(part => is_true(part, truths)) > 0
    :opposite(inner) => not is_true(inner, truths)
    :when(premise, consequence) => not is_true(premise, truths) or is_true(consequence, truths)
  }
}

test "conditions follow Boolean logic" (condition: Condition<Letter>, truths: List<Letter>) {
  unmet = condition.unmet_part(letter => truths.has(letter))
  expect (unmet is none) == is_true(condition, truths)
  if unmet is some(part) { expect not is_true(part, truths) }
}

// Evaluators can't edit a variable, so they say what they were asked through a port.
port Trace {
  asked(letter: Letter) readonly
}

// The rules that it takes to know the answer, going from left to right.
fn needed(condition: Condition<Letter>, truths: [Letter]) -> List<Letter> {
  match condition {
    :always => []
    :rule(letter) => [letter]
    :all_of(parts) => needed_until(false, parts, truths)
    :any_of(parts) => needed_until(true, parts, truths)
    :opposite(inner) => needed(inner, truths)
    :when(premise, consequence) => needed_until(false, [premise, consequence], truths)
  }
}

fn needed_until(decisive: Bool, parts: [Condition<Letter>], truths: [Letter]) -> List<Letter> {
  last = parts.find_where(part => is_true(part, truths) == decisive) else parts.size
  parts.first_items(last + 1).flat_map(part => needed(part, truths))
}

// A rule may be slow, or read a clock and answer differently the second time.
test "each rule that's needed is evaluated once, in order" (
  condition: Condition<Letter>,
  truths: List<Letter>,
) {
  _ = condition.unmet_part(letter => {
    Trace.asked(letter)
    truths.has(letter)
  })

  expect Trace.asked.calls.map(call => call.args.letter) == needed(condition, truths)
}
