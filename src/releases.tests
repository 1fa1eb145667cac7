import ./desk { Desk }

test "a release lists its edits, until they are reverted or it is discarded" {
  var desk = Desk {}
  desk.draft("r", ["snippet/a\none", "article/b\ntwo", "snippet/a\nthree"])
  desk.draft("r2", ["audience/tv.free.us.en"])
  expect desk.send("RELEASES") == "OK\nr\nr2"
  expect desk.send("EDITS r") == "OK\nput article/b\nput snippet/a"
  expect desk.send("REVERT r article/b") == "OK"
  expect desk.send("REVERT r article/b") == "ERR missing the release doesn't edit that"
  expect desk.send("EDITS r") == "OK\nput snippet/a"

  expect desk.send("DISCARD r") == "OK"
  desk.draft("r", [])
  expect desk.send("EDITS r") == "OK"
  expect desk.send("EDITS r2") == "OK\nput audience/tv.free.us.en"
}

test "another writer can't see or touch a release" {
  var desk = Desk {}
  desk.draft("r", ["article/a\nsecret"])
  desk.writer = "an"
  expect desk.send("RELEASES") == "OK"
  for request in [
    "EDITS r",
    "PREVIEW r",
    "COMMIT r 0.2",
    "VIEW r a tv.free.us.en",
    "DISCARD r",
    "PUT r article/a\nmine",
    "REVERT r article/a",
  ] {
    expect desk.send(request) == "ERR missing you have no such release"
  }
}

test "a malformed item is refused" {
  var desk = Desk {}
  desk.draft("r", [])
  for (item, detail) in [
    ("page/a", "bad item id"),
    ("audience/tv", "bad item id"),
    ("article/a b", "wrong number of arguments"),
    ("article/a\nfine\n" + `{{end}}`, "line 2: there's no open if"),
    ("snippet/a\n" + `{{only plan=gold}}`, "line 1: only is for an article's source"),
    ("article/a\nup\rdown", "the text has a control character"),
    ("condition/a\nplan", "a named condition can't name another"),
    ("condition/a", "bad condition"),
  ] {
    expect desk.send("PUT r {item}") == "ERR bad {detail}"
  }
}

test "a writer has room for 100 releases" {
  var desk = Desk {}
  for number in 0..100 { desk.draft("r{number}", []) }
  expect desk.send("OPEN more").starts_with("ERR full ")
}

test "a release has room for 16 MiB, and a replaced or reverted edit frees its share" {
  var releases = Releases()
  id = ReleaseId { writer: "ann", name: "r" }
  releases.open(id)
  for _ in 0..2 {
    releases.stage(id, :snippet("a"), Item { text: "x".repeat(16 << 20) })
  }

  releases.revert(id, :snippet("a"))
  releases.stage(id, :snippet("b"), Item { text: "x".repeat(16 << 20) })
  expect releases.stage(id, :snippet("c"), Item { text: "x" }) fails Rejection { code: :full, .. }
}
