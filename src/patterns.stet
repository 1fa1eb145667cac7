// Sums up a group of audiences in patterns, such as console,tv.*.*.en.
import ./audiences { Attribute, Audience }

// An audience matches if each of its attributes has one of these values.
data Pattern { devices: Set<Text>, plans: Set<Text>, regions: Set<Text>, languages: Set<Text> }

// Whether each of the audience's values is one that some member has too.
spec fn blends_in(audience: Audience, group: [Audience]) -> Bool {
  every attribute in Attribute.all {
    any member in group { member.value_of(attribute) == audience.value_of(attribute) }
  }
}

// The smallest pattern that all of the group match.
fn Pattern.of(group: [Audience]) -> Pattern {
  claim every audience: Audience { result.matches(audience) == blends_in(audience, group) }

  Pattern {
    devices: values_in(group, :device),
    plans: values_in(group, :plan),
    regions: values_in(group, :region),
    languages: values_in(group, :language),
  }
}

fn values_in(group: [Audience], attribute: Attribute) -> Set<Text> {
  claim every value: Text {
    result.has(value) == any member in group { member.value_of(attribute) == value }
  }

  var values = Set<Text>()
  for audience in group { values.add(audience.value_of(attribute)) }

  values
}

fn Pattern.matches(self, audience: Audience) -> Bool {
  @devices.has(audience.device)
    and @plans.has(audience.plan)
    and @regions.has(audience.region)
    and @languages.has(audience.language)
}

// Each of the group matches just one of the patterns, and the rest of `everyone` match none.
pub fn listing(group: [Audience], everyone: [Audience]) -> Text {
  members = Set.of(group)
  whole = Pattern.of(everyone)
  cover(group, everyone.filter(it => not members.has(it)))
    .map(pattern => pattern.spelled_within(whole))
    .join(" ")
}

fn Pattern.spelled_within(self, whole: Pattern) -> Text {
  [
    field(@devices, whole.devices),
    field(@plans, whole.plans),
    field(@regions, whole.regions),
    field(@languages, whole.languages),
  ].join(".")
}

fn field(values: Set<Text>, declared: Set<Text>) -> Text {
  if values.has_all(declared) { "*" } else { values.keys().sorted().join(",") }
}

// Splits the group in two, until no part's pattern matches an outsider.
fn cover(group: [Audience], outsiders: [Audience]) -> List<Pattern> {
  claim every member in group { result.count(it => it.matches(member)) == 1 }
  claim every outsider in outsiders { not result.any(it => it.matches(outsider)) }
  claim every audience: Audience {
    if result.any(it => it.matches(audience)) { blends_in(audience, group) }
  }

  pattern = Pattern.of(group)
  strays = outsiders.filter(it => pattern.matches(it))
  if strays.is_empty() { return [pattern] }

  (attribute, values) = choose_split(group)
  inside = group.filter(it => values.has(it.value_of(attribute)))
  outside = group.filter(it => not values.has(it.value_of(attribute)))
  prove every audience: Audience {
    if blends_in(audience, inside) or blends_in(audience, outside) { blends_in(audience, group) }
  }

  // allow(may-not-terminate): both parts are smaller, and a group has 2,000 audiences at most
  cover(inside, strays) + cover(outside, strays)
}

// Picks some of one attribute's values, but not all. Values stay together if the group has them
// with the same other attributes, which keeps the patterns few.
fn choose_split(group: [Audience]) -> (Attribute, Set<Text>) {
  for attribute in Attribute.all {
    var partners = Map<Text, Set<Text>>()
    for audience in group {
      others = Attribute.all.filter(it => it != attribute).map(it => audience.value_of(it))
      partners.get_or_insert(audience.value_of(attribute), Set()).add(others.join("."))
    }

    first = partners[group[0].value_of(attribute)]
    alike = partners.keys().filter(value => partners[value] == first)
    if alike.size < partners.size { return (attribute, Set.of(alike)) }
  }

  panic("a group with every combination of its values has no outsider in its pattern")
}
