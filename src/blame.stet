part of contracts

// The two sides of an interface. The provider implements it, and the client uses it. The same
// Parties serve for every contract in the interface, since each one's Place says who owes what.
pub data Parties { provider: Text, client: Text }

pub type Role = provider | client

pub fn Role.other(self) -> Role {
  match self {
    :provider => :client
    :client => :provider
  }
}

pub fn Parties.name_of(self, role: Role) -> Str {
  match role {
    :provider => @provider
    :client => @client
  }
}

// Where something sits in an interface. `root` names what the provider offers, and the steps lead
// from there to this value, function, sequence or object.
pub data Place { root: Text, steps: List<Step> }

pub type Step = argument(Text) | result(Text) | item(Text) | method(Text)

// The place of something that the provider offers directly.
pub fn Place.new(root: Str) -> Place {
  claim result.supplier() == :provider
  claim result.root == root and result.steps.is_empty()

  Place { root, steps: [] }
}

// The place of something that's passed to the function at this place, such as a callback. It comes
// from that function's caller, so the roles swap.
pub fn Place.argument(self, name: Str) -> Place {
  claim result.supplier() != @supplier()
  claim result.root == @root and result.steps == @steps + [:argument(name)]

  @then(:argument(name))
}

// The place of something that the function at this place returns.
pub fn Place.result(self, name: Str) -> Place {
  claim result.supplier() == @supplier()
  claim result.root == @root and result.steps == @steps + [:result(name)]

  @then(:result(name))
}

// The place of something that the sequence at this place yields, if it has a contract of its own.
pub fn Place.item(self, name: Str) -> Place {
  claim result.supplier() == @supplier()
  claim result.root == @root and result.steps == @steps + [:item(name)]

  @then(:item(name))
}

// The place of a method of the object at this place, from which its callbacks and results are
// placed.
pub fn Place.method(self, name: Str) -> Place {
  claim result.supplier() == @supplier()
  claim result.root == @root and result.steps == @steps + [:method(name)]

  @then(:method(name))
}

fn Place.then(self, take step: Step) -> Place { Place { root: @root, steps: @steps + [step] } }

// Who supplies what's at this place. The other party uses it.
pub fn Place.supplier(self) -> Role {
  if @steps.count(step => step is :argument(_)) % 2 == 0 { :provider } else { :client }
}

Place is Shown {
  fn text(self) -> Text {
    var path = copy @root
    for step in @steps {
      path.add(match step {
        :argument(name) => " > argument {name}"
        :result(name) => " > result {name}"
        :item(name) => " > item {name}"
        :method(name) => " > method {name}"
      })
    }

    path
  }
}

// Which part of a contract was broken.
pub type Promise =
  | value
  | precondition
  | postcondition
  | invariant
  | invariant_on_entry  // The object was already broken when this method was called.
  | item(Size)          // With the item's position, counting from 0.
  | end(Size)           // With the number of items that came before the end.

// Who owes this promise, about the thing at `place`.
fn Promise.owed_by(self, place: Place) -> Role {
  match self {
    :precondition => place.supplier().other()
    :value | :postcondition | :invariant | :invariant_on_entry | :item(_) | :end(_) =>
      place.supplier()
  }
}

fn Promise.complaint(self, condition: Str) -> Text {
  match self {
    :value => "{condition} isn't met"
    :precondition => "precondition {condition} isn't met"
    :postcondition => "postcondition {condition} isn't met"
    :invariant => "invariant {condition} isn't met"
    :invariant_on_entry => "invariant {condition} isn't met on entry"
    :item(index) => "{condition} isn't met by item {index}"
    :end(count) => "{condition} isn't met at the end, after {count.with_noun("item", "items")}"
  }
}

// The values that were involved in a violation. Each is only there if the checked call was given a
// function to show it, since a value may be huge, secret or impossible to print.
pub data Evidence {
  value: Text? = none,  // A checked value, or a sequence's item.
  argument: Text? = none,
  result: Text? = none,
  state: Text? = none,
}

// Two ways to show a value: not at all, which is the default, or as it prints.
pub fn hidden<T>(_value: T) -> Text? { none }
pub fn shown<T: Shown>(value: T) -> Text? { "{value}" }

fn Evidence.labeled(self) -> List<Text> {
  [("value", @value), ("argument", @argument), ("result", @result), ("state", @state)].filter_map(
    ((label, text)) => "{label}: {try text}"
  )
}

// What every checked call fails with when a promise is broken.
pub data Violation {
  culprit: Text,
  victim: Text,
  // The culprit's role in Parties, which tells the two apart even if they share a name.
  role: Role,
  place: Place,
  promise: Promise,
  condition: Text,  // The part of the condition that wasn't met.
  evidence: Evidence = Evidence {},
}

// The name matters too, since a violation may have come from a check between other parties.
fn Violation.blames(self, parties: Parties, role: Role) -> Bool {
  @role == role and @culprit == parties.name_of(role)
}

Violation is Shown {
  fn text(self) -> Text {
    claim is_one_plain_line(result)

    evidence = @evidence.labeled()
    details = if evidence.is_empty() { "" } else { " ({evidence.join(", ")})" }
    complaint = @promise.complaint(@condition)
    on_one_line("{@culprit} broke a promise to {@victim} at {@place}: {complaint}{details}")
  }
}

// Spells out each character that could end a line or command a terminal, so that a party's text
// can't pass for a report of its own.
fn on_one_line(text: Str) -> Text {
  claim is_one_plain_line(result)

  var line = ""
  for char in text.chars {
    if escape_of(char) is some(escape) {
      proof utf8_chars_join(line, escape)
      line.add(escape)
    } else {
      proof utf8_push(line, Int(char))
      line.push_char(char)
    }
  }

  line
}

// This can't use `is_unsafe_to_print`, which also takes in the marks that right-to-left text needs.
fn escape_of(char: Char) -> Text? {
  claim if result is some(escape) { is_one_plain_line(escape) }

  match char {
    '\n' => `\n`
    '\r' => `\r`
    '\t' => `\t`
    '\u{0}'..='\u{1f}' | '\u{7f}'..='\u{9f}' | '\u{2028}' | '\u{2029}' =>
      "\\u\{{Int(char).hex(1)}\}"
    else => none
  }
}

// Nothing in the text can end its line or command a terminal.
spec fn is_one_plain_line(text: [u8]) -> Bool {
  every code in utf8_chars(text) {
    code >= 0x20 and not (0x7f <= code <= 0x9f) and code != 0x2028 and code != 0x2029
  }
}

fn blame(
  parties: Parties,
  take place: Place,
  promise: Promise,
  unmet: any Shown,
  take evidence: Evidence,
) -> Violation {
  role = promise.owed_by(place)
  Violation {
    culprit: parties.name_of(role),
    victim: parties.name_of(role.other()),
    role,
    place,
    promise,
    condition: "{unmet}",
    evidence,
  }
}
