import ./model

fn listing_of(group: [Text], everyone: [Text]) -> Text { listing(parsed(group), parsed(everyone)) }

fn parsed(words: [Text]) -> List<Audience> {
  words.map(word => Audience.parse(word) else panic("it's an audience"))
}

test "a field is a star if the group has every declared value, and otherwise lists its own in order" {
  everyone: List<Text> = ["tv-4k.free.us.en", "tv.gold.us.en", "car.free.us.de", "tv.free.eu.en"]
  expect listing_of(everyone, everyone) == "*.*.*.*"
  expect listing_of(everyone[..2], everyone) == "tv,tv-4k.*.us.en"
  expect listing_of(everyone[2..3], everyone) == "car.free.us.de"
}

test "a group that one pattern can't give gets a few, however many values there are" {
  everyone: List<Text> = List.filled_by(1_000, n => "d{n / 200}.p{n / 100 % 2}.r{n % 100}.en")
  expect listing_of(everyone.filter(it => it.starts_with("d0.") or it.contains(".p1.")), everyone)
    == "d0.*.*.* d1,d2,d3,d4.p1.*.*"
  expect listing_of(everyone[1..], everyone).words().count() == 3
}

test "every group of some audiences is given exactly" {
  everyone = model.audiences + ["car.free.us.en", "tv.free.eu.en", "tv.gold.us.en", "tv.gold.eu.de"]
  for chosen in 1..(1 << everyone.size) {
    group = everyone.filter(it => ((chosen >> (everyone.find(it) else 0)) & 1) == 1)
    model.check_patterns(listing_of(group, everyone), group, everyone)
  }
}
