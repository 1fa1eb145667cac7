import ./desk { Desk }

fn help_center() -> Desk {
  var desk = Desk {}
  desk.publish([
    "audience/tv.free.de.de",
    "audience/tv.free.us.en",
    "snippet/step\nPress Quit.",
    "snippet/step@de\nBeenden drücken.",
    "article/cancel\n" + `# Canceling {#how}` + "\n" + `{{> step}}`,
    "article/cancel@de\n" + `# Kündigen {#how}` + "\n" + `{{> step}}`,
    "article/home\n" + `[[cancel#how]] {{> step}}`,
  ])
  desk
}

test "each article and snippet is in the reader's language if it has been translated" {
  var desk = help_center()
  expect desk.send("READ cancel tv.free.de.de").ends_with(`Kündigen {#how}` + "\nBeenden drücken.")
  expect desk.send("READ home tv.free.de.de") == "OK 1\n[[cancel#how]] Beenden drücken."
  expect desk.send("READ home tv.free.us.en") == "OK 1\n[[cancel#how]] Press Quit."
}

test "a translation is previewed and checked like any other text" {
  var desk = help_center()
  for (item, listing) in [
    ("snippet/step@de\nEnde.", "page cancel 1\npage home 1"),
    ("snippet/step@fr\nFin.", ""),
    ("snippet/step@fr\n" + `{{> step}}`, "problem cycle step"),
    (
      "article/cancel@de\nKündigen",
      "problem broken-link home cancel#how tv.free.de.de\npage cancel 1",
    ),
  ] {
    desk.draft("r", [item])
    expect desk.preview("r") == listing
    expect desk.send("DISCARD r") == "OK"
  }
}

test "a page that its source hides is hidden in every language" {
  var desk = help_center()
  desk.publish(["article/perks\n" + `{{only plan=gold}}` + "\nPerks", "article/perks@de\nExtras"])
  expect desk.send("READ perks tv.free.de.de") == "ERR missing no such page"
}

test "translations go with their source, and can't be published without it" {
  var desk = help_center()
  desk.draft("r", ["article/home\nHome", "article/cancel@fr\nRésilier"])
  expect desk.send("REMOVE r article/cancel") == "OK"
  expect desk.commit("r") == "ERR blocked missing article/cancel@fr article/cancel"
  expect desk.send("REVERT r article/cancel@fr") == "OK"
  expect desk.commit("r").starts_with("OK 2\n")
  expect desk.send("GET article/cancel@de") == "ERR missing no such item"
}

test "removing a source conflicts with a translation that was published meanwhile" {
  var desk = help_center()
  desk.draft("r", [])
  expect desk.send("REMOVE r article/home") == "OK"
  desk.publish(["article/home@de\nStart"])
  expect desk.commit("r") == "ERR blocked conflict article/home@de 2"

  // It's listed once, though two edits would now remove it.
  expect desk.send("REMOVE r article/home@de") == "OK"
  expect desk.preview("r") == "problem conflict article/home@de 2\npage home 2"
}
