// Articles that have moved, as writers and readers meet them.
import ./desk { Desk }
import ./cancel_page { english, german, headings, move, phone, rename, tv }

fn help_center() -> Desk {
  var desk = Desk {}
  desk.publish(cancel_page.site)
  desk
}

// The release "r" renames cancel to end-plan.
fn with_the_rename() -> Desk {
  var desk = help_center()
  desk.draft("r", rename("cancel", "end-plan"))
  expect desk.send("REMOVE r article/cancel@de") == "OK"
  desk
}

fn renamed() -> Desk {
  var desk = with_the_rename()
  expect desk.commit("r") == "OK 2\npage end-plan 2"
  desk
}

// `request` is a READ or a VIEW, without its audience.
fn expect_the_page(edit desk: Desk, request: Str, status: Str) {
  expect desk.send("{request} {phone}") == "{status}\n{headings}\nTap Stop."
  expect desk.send("{request} {tv}") == "{status}\n{german}"
}

test "a renamed page reads alike under both names, and links to the old one stay as written" {
  var desk = with_the_rename()
  expect desk.preview("r") == "page end-plan 2"
  expect_the_page(edit desk, "VIEW r cancel", "OK")
  expect desk.commit("r") == "OK 2\npage end-plan 2"
  for name in ["cancel", "end-plan"] { expect_the_page(edit desk, "READ {name}", "OK 2") }
  expect desk.send("READ faq {phone}") == "OK 2\nSee [[cancel#refunds]]."
  expect desk.send("GET article/cancel") == "OK 2\n" + `{{moved end-plan}}`
  expect desk.send("LIST").starts_with("OK 2\narticle/cancel\narticle/end-plan\n")
}

test "the old name's translations stay, are stale, and are shown to nobody" {
  var desk = help_center()
  desk.draft("r", ["article/end-plan\n{english}", move("cancel", "end-plan")])
  expect desk.commit("r") == "OK 2\npage cancel 1\npage end-plan 2\nstale article/cancel@de"
  expect desk.send("READ cancel {tv}") == "OK 2\n{headings}\nPress Stop."
  expect desk.send("GET article/cancel@de") == "OK 2\n{german}"
  expect desk.send("STALE") == "OK 2\narticle/cancel@de"

  desk.draft("r", ["article/cancel\n{english}"])
  expect desk.commit("r") == "OK 3\npage cancel 1\ncleared article/cancel@de"
  expect_the_page(edit desk, "READ cancel", "OK 3")
}

test "a hidden translation's links are checked once it would be shown again" {
  var desk = renamed()
  desk.publish(["article/cancel@de\n{german} [[nowhere]]"])
  desk.draft("r", ["article/cancel\n{english}"])
  expect desk.preview("r").contains("problem broken-link cancel nowhere {tv}\n")
}

test "a page can't move to one that doesn't exist" {
  var desk = help_center()
  desk.draft("r", [move("cancel", "nowhere")])
  problem = "missing article/cancel article/nowhere"
  expect desk.preview("r") == "problem {problem}"
  expect desk.commit("r") == "ERR blocked {problem}"
  expect desk.send("VIEW r cancel {tv}") == "ERR blocked {problem}"
}

test "a page can only be removed along with its old names, and those with their links" {
  var desk = renamed()
  desk.draft("r", [])
  expect desk.send("REMOVE r article/end-plan") == "OK"
  expect desk.preview("r") == "problem missing article/cancel article/end-plan"
  expect desk.send("REMOVE r article/cancel") == "OK"
  expect desk.commit("r") == "ERR blocked broken-link faq cancel#refunds {phone} {tv}"
}

test "a page that is renamed again has to take its older names along" {
  var desk = renamed()
  desk.draft("r", rename("end-plan", "stop"))
  problem = "moved-twice cancel end-plan"
  expect desk.preview("r") == "problem {problem}"
  stamp = desk.stamp("r")
  for request in [
    "CHANGES r {stamp}",
    "DIGEST r {stamp}",
    "TICK r {stamp} 1",
    "COMMIT r {stamp}",
    "VIEW r cancel {tv}",
  ] {
    expect desk.send(request) == "ERR blocked {problem}"
  }

  expect desk.send("PUT r {move("cancel", "stop")}") == "OK"
  expect desk.commit("r") == "OK 3\npage stop 2\nstale article/end-plan@de"
  for name in ["cancel", "end-plan", "stop"] { expect_the_page(edit desk, "READ {name}", "OK 3") }
}

test "a page can't move to itself or to one that has moved, and each such move is reported once" {
  var desk = renamed()
  cases: List<(List<Text>, Text)> = [
    ([move("faq", "faq")], "moved-twice faq faq"),
    ([move("faq", "cancel")], "moved-twice faq cancel"),
    ([move("a", "b"), move("b", "a")], "moved-twice a b\nproblem moved-twice b a"),
    ([move("a", "b"), move("b", "c")], "moved-twice a b\nproblem missing article/b article/c"),
  ]
  for (moves, listing) in cases {
    desk.draft("r", moves)
    expect desk.preview("r") == "problem {listing}"
    expect desk.send("DISCARD r") == "OK"
  }
}

test "a move is checked even if no audience is declared" {
  var desk = Desk {}
  desk.draft("r", [move("a", "a")])
  expect desk.commit("r") == "ERR blocked moved-twice a a"
}

test "a page can take back its old name" {
  var desk = renamed()
  desk.draft("r", rename("end-plan", "cancel"))
  expect desk.commit("r") == "OK 3\nstale article/end-plan@de"
  expect_the_page(edit desk, "READ {each("cancel", "end-plan")}", "OK 3")
}

test "a preview lists the first 100 old names that would move twice" {
  var desk = renamed()
  moves = List.filled_by(150, n => move("old-{n}", "end-plan"))
  desk.publish(moves)
  desk.draft("r", [move("end-plan", "faq")])
  expect desk.preview("r").count("problem moved-twice ") == 100
}

test "a moved tag is bad unless it's the whole text of an article's source" {
  var desk = help_center()
  desk.draft("r", [])
  for command in ["PUT r snippet/s", "PUT r article/cancel@de", "AMEND r article/cancel@de"] {
    expect desk.send("{command}\n" + `{{moved faq}}`)
      == "ERR bad line 1: moved is for an article's source"
  }

  for (text, line) in [
    (`{{moved faq}}/Hello`, 1),
    (`See {{moved faq}}`, 1),
    (`{{only plan=gold}}/{{moved faq}}`, 2),
    (`{{moved}}`, 1),
    (`{{moved Faq}}`, 1),
    (`{{moved faq#top}}`, 1),
    (`{{moved faq cancel}}`, 1),
    (`{{moved }}`, 1),
    (`{{moved faq}}/`, 1),
    (`/{{moved faq}}`, 2),
    (`{{moved faq}}{{moved faq}}`, 1),
    (`{{if a}}{{moved faq}}{{end}}`, 1),
  ] {
    expect desk.send("PUT r article/cancel\n{text.replace("/", "\n")}")
      == "ERR bad line {line}: bad tag"
  }

  expect desk.send("EDITS r") == "OK"
}

test "an ordinary text makes the old name a page of its own again" {
  var desk = renamed()
  text = "# Back\n" + `## Refunds {#refunds}`
  desk.draft("r", ["article/cancel\n{text}"])
  expect desk.commit("r") == "OK 3\npage cancel 2"
  expect desk.send("READ cancel {each(phone, tv)}") == "OK 3\n{text}"
  expect_the_page(edit desk, "READ end-plan", "OK 3")
}

test "a change to the new page is previewed under both names" {
  var desk = renamed()
  desk.publish(["snippet/more\nAlt", "article/end-plan@de\n{german}\n" + `{{> more}}`])
  desk.draft("r", ["snippet/more\nNeu"])
  expect desk.preview("r") == "page cancel 1\npage end-plan 1"
  expect desk.digest("r")
    == "OK end\npassage 1 edited\npages cancel end-plan\naudiences {tv}\n-Alt\n+Neu"
}

test "a change to the new page can't break a link to the old name" {
  var desk = renamed()
  (item, readers) = each(
    ("article/end-plan@de\n# Ende", tv),
    ("article/end-plan\n" + `{{only plan=gold}}` + "\n{english}", phone),
  )
  desk.draft("r", [item])
  expect desk.commit("r") == "ERR blocked broken-link faq cancel#refunds {readers}"
}

test "a page that is hidden is hidden under its old name too" {
  var desk = renamed()
  desk.publish(["article/faq", "article/end-plan\n" + `{{only plan=gold}}` + "\n{english}"])
  expect desk.send("READ cancel {phone}") == "ERR missing no such page"
  expect desk.send("READ cancel {tv}") == "OK 3\n{german}"
}

test "the largest page can have an old name, and one that is too large is reported once" {
  var desk = help_center()
  filler = "snippet/x\n{"x".repeat(65_000)}"
  largest = `{{> x}}`.repeat(4) + "x".repeat((256 << 10) - 4 * 65_001 - 29)
  desk.publish([filler, "article/new\n{largest}", move("old", "new")])
  expect desk.send("READ old {tv}") == "OK 2\n{"x".repeat(4 * 65_000)}{largest[28..]}"

  desk.draft("r", ["article/new\n{largest}x"])
  expect desk.preview("r") == "problem too-large new"
  expect desk.send("VIEW r {each("old", "new")} {tv}") == "ERR blocked too-large new"
}
