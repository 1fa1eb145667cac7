// Audience conditions, such as `device=tv,console and plan!=free or not living-room`. `and` binds
// tighter than `or`, and a bare word stands for a named condition.
import ./audiences { Attribute, Audience }
import ./names { Name }

pub type Condition =
  | among(attribute: Attribute, values: List<Name>)
  | named(Name)
  | opposite(Condition)
  | all_of(List<Condition>)
  | any_of(List<Condition>)

pub fn Condition.parse(text: Str) -> Condition? {
  words = text.words().list()
  var alternatives = List<Condition>()
  for alternative in words.split_where(word => word == "or") {
    var terms = List<Condition>()
    for term in alternative.split_where(word => word == "and") { terms.push(try parse_term(term)) }
    alternatives.push(:all_of(terms))
  }

  :any_of(alternatives)
}

fn parse_term(words: [Str]) -> Condition? {
  match words {
    [word] => parse_test(word)
    ["not", word] => :opposite(try parse_test(word))
    else => none
  }
}

fn parse_test(word: Str) -> Condition? {
  (left, right) = word.cut('=')
  listed = right else return if word == "not" { none } else { :named(try Name.of(word)) }
  var values = List<Name>()
  for value in listed.split(',') { values.push(try Name.of(value)) }

  test = Condition.among(try Attribute.from_name(left.strip_suffix("!") else left), values)
  if left.ends_with("!") { :opposite(test) } else { test }
}

pub spec fn Condition.mentions(self, name: Name) -> Bool {
  match self {
    :among(_, _) => false
    :named(own) => own == name
    :opposite(inner) => inner.mentions(name)
    :all_of(parts) | :any_of(parts) => any part in parts { part.mentions(name) }
  }
}

// The named conditions that this one mentions.
pub fn Condition.names(self) -> List<Name> {
  claim every name: Name { result.has(name) == @mentions(name) }

  match self {
    :among(_, _) => []
    :named(name) => [name]
    :opposite(inner) => inner.names()
    :all_of(parts) | :any_of(parts) => parts.flat_map(part => part.names())
  }
}

// This is for a condition whose names have been replaced by their definitions.
pub spec fn Condition.holds_for(self, audience: Audience) -> Bool {
  match self {
    :among(:device, values) => values.has(audience.device)
    :among(:plan, values) => values.has(audience.plan)
    :among(:region, values) => values.has(audience.region)
    :among(:language, values) => values.has(audience.language)
    :named(_) => false
    :opposite(inner) => not inner.holds_for(audience)
    :all_of(parts) => every part in parts { part.holds_for(audience) }
    :any_of(parts) => any part in parts { part.holds_for(audience) }
  }
}

pub fn Condition.admits(self, audience: Audience) -> Bool {
  claim result == @holds_for(audience)

  match self {
    :among(attribute, values) => values.any(value => value == audience.value_of(attribute))
    :named(_) => panic("names are resolved before a condition is tested")
    :opposite(inner) => not inner.admits(audience)
    :all_of(parts) => parts.all(part => part.admits(audience))
    :any_of(parts) => parts.any(part => part.admits(audience))
  }
}
