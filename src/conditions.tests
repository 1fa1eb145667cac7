fn parsed(text: Str) -> Condition { Condition.parse(text) else panic("it's well formed") }

test "a condition admits the audiences that it describes" {
  audience = Audience.parse("tv.free.us.en") else panic("it's well formed")
  for (text, expected) in [
    ("device=tv", true),
    ("device=phone,tv", true),
    ("device=free", false),
    ("plan!=free,trial", false),
    ("not plan!=free", true),
    ("region=us and language=de", false),
    ("region=us\nor language=de", true),
    ("device=tv or plan=gold and region=eu", true),
    ("plan=gold and region=eu or device=tv", true),
  ] {
    expect parsed(text).admits(audience) == expected
  }
}

test "a malformed condition is refused" {
  for text in [
    "", "or", "not", "a or", "and a", "a b", "not not a", "color=red", "plan=", "plan=a,",
  ] {
    expect Condition.parse(text) is none
  }
}

expect parsed("a and plan=b or not c").names() == ["a", "c"]
