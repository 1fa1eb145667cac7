import ./desk { Desk }

fn help_center() -> Desk {
  var desk = Desk {}
  desk.publish([
    "audience/phone.gold.us.en",
    "audience/tv.free.us.en",
    "condition/paying\nplan!=free",
    "snippet/refunds\n" + `## Refunds {#refunds}`,
    "article/billing\n" + `{{> refunds}}`,
    "article/perks\n" + `{{only paying}}` + "\nPerks",
    "article/home\n" + `[[billing#refunds]] {{if plan!=free}}[[perks|Your perks]]{{end}}`,
  ])
  desk
}

test "a release is refused if any reader would be left with a link to something hidden" {
  var desk = help_center()
  for (item, problem) in [
    ("article/new\n[[perks]]", "broken-link new perks tv.free.us.en"),
    ("article/new\n[[#top]]", "broken-link new new#top phone.gold.us.en tv.free.us.en"),
    ("article/new\n[[nowhere]]", "broken-link new nowhere phone.gold.us.en tv.free.us.en"),
    ("article/new\n[[Perks]]", "bad-link new [[Perks]]"),
    ("article/new\n" + `[{{if paying}}{{end}}[perks]]`, "broken-link new perks tv.free.us.en"),
    ("condition/paying\nplan=silver", "broken-link home perks phone.gold.us.en"),
    (
      "snippet/refunds\n" + `{{if paying}}## Refunds {#refunds}{{end}}`,
      "broken-link home billing#refunds tv.free.us.en",
    ),
  ] {
    desk.draft("r", [item])
    expect desk.preview("r").starts_with("problem {problem}\n")
    expect desk.commit("r") == "ERR blocked {problem}"
    expect desk.send("DISCARD r") == "OK"
  }
}

test "a page can only be removed along with the links to it" {
  var desk = help_center()
  desk.draft("r", [])
  expect desk.send("REMOVE r article/perks") == "OK"
  expect desk.commit("r") == "ERR blocked broken-link home perks phone.gold.us.en"
  expect desk.send("PUT r article/home\nHome") == "OK"
  expect desk.commit("r") == "OK 2\npage home 2\npage perks 1"
}

test "a new audience can't be declared while it would see a broken link" {
  var desk = help_center()
  desk.publish(["article/perks\n" + `{{only plan=gold}}` + "\nPerks"])
  desk.draft("r", ["audience/tv.trial.us.en"])
  expect desk.commit("r") == "ERR blocked broken-link home perks tv.trial.us.en"
}

test "a link that was fine when it was drafted is checked again after another commit" {
  var desk = help_center()
  desk.publish(["article/faq\nFAQ"])
  desk.draft("r", ["article/new\n[[faq]]"])
  expect desk.preview("r") == "page new 1"
  desk.publish(["article/faq\n" + `{{only paying}}` + "\nFAQ"])
  expect desk.commit("r") == "ERR blocked broken-link new faq tv.free.us.en"
}

test "a preview lists the first 100 problems" {
  var desk = help_center()
  links = List.filled_by(70, n => "[[p{n}]]").join(" ")
  desk.draft("r", ["article/a\n{links}", "article/b\n{links}"])
  expect desk.preview("r").count("problem ") == 100
}

test "a page's links are remembered through commits that change it only by a snippet or an audience" {
  var desk = help_center()
  desk.publish([
    "article/faq\nFAQ",
    "snippet/more",
    "article/new\n" + `{{> more}}{{if device=car}}[[faq]]{{end}}`,
  ])
  (item, readers) = each(
    ("snippet/more\n[[faq]]", "phone.gold.us.en tv.free.us.en"),
    ("audience/car.free.us.en", "car.free.us.en"),
  )
  desk.publish([item])
  desk.draft("r", [])
  expect desk.send("REMOVE r article/faq") == "OK"
  expect desk.commit("r") == "ERR blocked broken-link new faq {readers}"
}

test "a heading in a code fence is a section, and a misspelled value is no problem" {
  var desk = Desk {}
  desk.publish(["audience/phone.free.us.en", "audience/tv.gold.eu.de"])
  fenced = "```\n" + `# step {#refunds}` + "\n```"
  desk.draft("r", ["article/a\n" + `{{only plan!=fre}}` + "\n{fenced}", "article/b\n[[a#refunds]]"])
  expect desk.commit("r") == "OK 2\npage a 1\npage b 1"
  expect desk.send("READ a phone.free.us.en") == "OK 2\n{fenced}"
}
