fn shown(before: Text?, after: Text?) -> List<Text> {
  between(before, after).map(passage => "{passage.kind.name}\n{passage.marked_lines()}")
}

test "one unchanged line ends a passage, as do many" {
  kept = "same\n".repeat(each(1, 20))
  expect shown("a\nb\n{kept}c\nend\n", "A\n{kept}end\n\n")
    == ["edited\n-a\n-b\n+A\n", "edited\n-c\n", "edited\n+\n"]
}

test "a page that is added or removed is one passage, even with no lines" {
  expect shown(none, "a\n\nb\n") == ["added\n+a\n+\n+b\n"]
  expect shown("a\n\nb\n", none) == ["removed\n-a\n-\n-b\n"]
  expect shown(none, "") == ["added\n"]
  expect shown("", none) == ["removed\n"]
}

test "a page that stays is edited, even to or from nothing" {
  expect shown("", "a\n") == ["edited\n+a\n"]
  expect shown("a\n", "") == ["edited\n-a\n"]
  expect shown("a\n", "a\n") == []
  expect shown(none, none) == []
}
