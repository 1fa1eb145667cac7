import ./desk { Desk }

test "a release lists its edits, until they are reverted or it is discarded" {
  var desk = Desk {}
  desk.draft("r", ["snippet/a\none", "article/b\ntwo", "snippet/a\nthree"])
  desk.draft("r2", ["audience/tv.free.us.en"])
  expect desk.send("RELEASES") == "OK\nr\nr2"
  expect desk.send("EDITS r") == "OK\nput article/b\nput snippet/a"
  expect desk.send("REVERT r article/b") == "OK"
  expect desk.send("REVERT r article/b") == "ERR missing the release doesn't edit that"
  expect desk.send("EDITS r") == "OK\nput snippet/a"

  expect desk.send("DISCARD r") == "OK"
  desk.draft("r", [])
  expect desk.send("EDITS r") == "OK"
  expect desk.send("EDITS r2") == "OK\nput audience/tv.free.us.en"
}

test "another writer can't see or touch a release" {
  var desk = Desk {}
  desk.draft("r", ["article/a\nsecret"])
  desk.writer = "an"
  expect desk.send("RELEASES") == "OK"
  for request in [
    "EDITS r",
    "GET article/a r",
    "REMOVE r article/a",
    "PREVIEW r",
    "CHANGES r 0.2",
    "DIGEST r 0.2",
    "TICK r 0.2 1",
    "UNTICK r",
    "COMMIT r 0.2",
    "VIEW r a tv.free.us.en",
    "DISCARD r",
    "PUT r article/a\nmine",
    "AMEND r article/a@de\nmeins",
    "AMEND r article/a@de 0\nmeins",
    "REVERT r article/a",
  ] {
    expect desk.send(request) == "ERR missing you have no such release"
  }
}

test "a malformed item is refused" {
  var desk = Desk {}
  desk.draft("r", [])
  for (item, detail) in [
    ("page/a", "bad item id"),
    ("condition/a@de", "bad item id"),
    ("article/a@de@fr", "bad item id"),
    ("article/a@de\n" + `{{only plan=gold}}`, "line 1: only is for an article's source"),
    ("audience/tv", "bad item id"),
    ("article/a 0 b", "wrong number of arguments"),
    ("article/a b", "bad number"),
    ("article/a 1", "there's no version 1 yet"),
    ("article/a\nfine\n" + `{{end}}`, "line 2: there's no open if"),
    ("snippet/a\n" + `{{only plan=gold}}`, "line 1: only is for an article's source"),
    ("article/a\nup\rdown", "the text has a control character"),
    ("condition/a\nplan", "a named condition can't name another"),
    ("condition/a", "bad condition"),
  ] {
    expect desk.send("PUT r {item}") == "ERR bad {detail}"
  }
}

test "a writer has room for 100 releases" {
  var desk = Desk {}
  for number in 0..100 { desk.draft("r{number}", []) }
  expect desk.send("OPEN more").starts_with("ERR full ")
}

fn edit_of_size(size: Size) -> Edit { Edit { item: Item { text: "x".repeat(size) }, base: 0 } }

test "a release has room for 16 MiB, and a replaced or reverted edit frees its share" {
  var releases = Releases()
  id = ReleaseId { writer: "ann", name: "r" }
  releases.open(id, 0)
  for _ in 0..2 { releases.stage(id, :snippet("a"), edit_of_size(16 << 20)) }
  releases.revert(id, :snippet("a"))
  releases.stage(id, :snippet("b"), edit_of_size(16 << 20))
  expect releases.stage(id, :snippet("c"), edit_of_size(1)) fails Rejection { code: :full, .. }
}

test "GET shows an item as it's live, or as a release has it" {
  var desk = Desk {}
  desk.publish(["snippet/a\nlive", "snippet/b\nlive", "snippet/c\nlive"])
  desk.draft("r", ["snippet/a\ndraft", "snippet/d\ndraft"])
  for id in ["snippet/b", "snippet/d"] { expect desk.send("REMOVE r {id}") == "OK" }
  expect desk.send("REMOVE r snippet/e").starts_with("ERR missing ")
  expect desk.send("EDITS r") == "OK\nput snippet/a\nremove snippet/b"
  expect desk.send("GET snippet/a") == "OK 1\nlive"
  expect desk.send("GET snippet/a r") == "OK 1\ndraft"
  expect desk.send("GET snippet/b r") == "ERR missing no such item"
  expect desk.send("GET snippet/c r") == "OK 1\nlive"
}

test "live items are listed 1,000 at a time" {
  var desk = Desk {}
  desk.draft("r", [])
  for n in 1_000..=2_000 { expect desk.send("PUT r snippet/{n}") == "OK" }
  expect desk.send("LIST") == "OK 0"
  expect desk.commit("r") == "OK 1"
  expect desk.send("LIST").ends_with("\nsnippet/1999")
  expect desk.send("LIST snippet/1999") == "OK 1\nsnippet/2000"
}
