import ./desk { Desk }

fn help_center() -> Desk {
  var desk = Desk {}
  desk.publish([
    "audience/phone.free.us.en",
    "audience/tv.free.us.en",
    "condition/big-screen\ndevice=tv",
    "snippet/verb\n" + `{{if big-screen}}Press{{else}}Tap{{end}}`,
    "snippet/steps\n" + `{{> verb}} Cancel.`,
    "article/billing\nBilling\n" + `{{> steps}}`,
    "article/cancel\n" + `{{> steps}}`,
    "article/welcome\nHello",
  ])
  desk
}

test "the preview lists just the pages whose text differs, with their numbers of changes" {
  var desk = help_center()
  for (item, listing) in [
    ("snippet/verb\nChoose", "page billing 2\npage cancel 2"),
    ("condition/big-screen\ndevice=console", "page billing 1\npage cancel 1"),
    ("condition/big-screen\ndevice!=phone", ""),
    ("article/cancel\n" + `{{> verb}} Cancel.`, ""),
    ("snippet/unused\nNew", ""),
    ("article/new\nNew", "page new 1"),
    ("audience/tv.free.us.en\nA note", ""),
    ("audience/tv.gold.us.en", "page billing 1\npage cancel 1\npage welcome 1"),
  ] {
    desk.draft("r", [item])
    expect desk.preview("r") == listing
    expect desk.send("DISCARD r") == "OK"
  }
}

test "readers see nothing of a release until it's committed, and then all of it" {
  var desk = help_center()
  desk.draft("r", ["snippet/verb\nChoose"])
  expect desk.send("READ cancel tv.free.us.en") == "OK 1\nPress Cancel."
  expect desk.commit("r") == "OK 2\npage billing 2\npage cancel 2"
  expect desk.send("READ cancel tv.free.us.en") == "OK 2\nChoose Cancel."
  expect desk.send("READ billing phone.free.us.en") == "OK 2\nBilling\nChoose Cancel."
  expect desk.send("RELEASES") == "OK"
}

test "a preview can't be committed once the release or the live content has changed" {
  var desk = help_center()
  desk.draft("r", ["article/welcome\nHi"])
  stamp = desk.stamp("r")
  match each(0..4) {
    0 => expect desk.send("PUT r article/welcome\nBye") == "OK"
    1 => expect desk.send("REVERT r article/welcome") == "OK"
    2 => desk.publish(["snippet/unused"])
    else => {
      expect desk.send("DISCARD r") == "OK"
      desk.draft("r", ["article/welcome\nBye"])
    }
  }

  expect desk.send("COMMIT r {stamp}").starts_with("ERR outdated ")
}

test "two releases that are each fine can't make a cycle between them" {
  var desk = help_center()
  desk.publish(["snippet/a", "snippet/b"])
  desk.draft("r", ["snippet/a\n" + `{{> b}}`])
  desk.publish(["snippet/b\n" + `{{> a}}`])
  expect desk.commit("r") == "ERR blocked cycle a b"
}

test "a snippet can't grow so that a page which uses it is too large" {
  var desk = help_center()
  desk.publish(["article/long\n" + `{{> verb}}`.repeat(5)])
  desk.draft("r", ["snippet/verb\n" + "x".repeat(60_000)])
  expect desk.commit("r") == "ERR blocked too-large long"
}

test "a removal is previewed, and is refused while something uses the item" {
  var desk = help_center()
  for (item, listing) in [
    ("article/welcome", "page welcome 1"),
    ("audience/tv.free.us.en", "page billing 1\npage cancel 1\npage welcome 1"),
    ("snippet/verb", "problem missing snippet/steps snippet/verb"),
    ("condition/big-screen", "problem missing snippet/verb condition/big-screen"),
  ] {
    desk.draft("r", [])
    expect desk.send("REMOVE r {item}") == "OK"
    expect desk.preview("r") == listing
    expect desk.send("DISCARD r") == "OK"
  }
}

// READ takes it for granted that a published page can be expanded.
test "a page can't become too large, even by an edit that leaves its text as it was" {
  var desk = help_center()
  (large, small) = ("x".repeat(60_000), "x")
  desk.publish([
    "audience/tv.free.de.de",
    "condition/never\nplan=none",
    "snippet/large\n{large}",
    "snippet/part\n{small}",
    "snippet/shrunk\n{large}",
    "snippet/shrunk@de\n{small}",
    "snippet/shrunk@en\n{small}",
    "snippet/part@fr\n{large}",
    "article/long\n" + `{{if never}}{{> part}}{{> shrunk}}{{end}}`.repeat(5),
  ])
  desk.draft("r", [])
  request = each(
    "PUT r snippet/part\n{large}",
    "PUT r snippet/part@de\n{large}",
    "PUT r article/long@de\n" + `{{if never}}{{> large}}{{end}}`.repeat(5),
    "PUT r condition/never\nplan=none{",none".repeat(12_000)}",
    "PUT r audience/tv.free.fr.fr",
    "REMOVE r snippet/shrunk@de",
  )
  expect desk.send(request) == "OK"
  expect desk.commit("r") == "ERR blocked too-large long"
}
