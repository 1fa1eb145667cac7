test "links are found in each of their forms" {
  outline =
    Outline.of("here", "See [[a]], [[b#c|the é # part]]\n[[#top]][[a|again]] [x](y) a[0]]\n")
  expect outline.links.map(link => "{link}") == ["a", "b#c", "here#top"]
  expect outline.bad_link is none
}

test "two brackets that don't begin a link are reported" {
  for (text, start) in [
    ("[[]]", "[[]]"),
    ("[[Plans]] [[B]]", "[[Plans]]"),
    ("[[a#]]", "[[a#]]"),
    ("[[a\n]]", "[[a"),
    ("[[[a]]", "[[[a]]"),
    ("[[a|see [[b]]", "[[a|see"),
  ] {
    expect Outline.of("here", text).bad_link == start
  }
}

test "only a heading names a section" {
  lines = [`# C# {#one} `, `Text {#two}`, `## {#three} more`, `## #four}`, `##{#five}`]
  expect Outline.of("here", lines.join("\n")).sections.keys() == ["one", "five"]
}
