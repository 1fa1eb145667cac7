import ./desk { Desk }

const cancel_steps = """
  snippet/cancel-steps
  \{\{if big-screen}}
  Press Menu, then \{\{> button}}.
  \{\{else}}
  Tap \{\{> button}}.
  \{\{end}}
  """

fn desk_with(items: [Text]) -> Desk {
  var desk = Desk {}
  desk.draft("r", items)
  for audience in ["tv.free.us.en", "phone.gold.us.en"] {
    expect desk.send("PUT r audience/{audience}") == "OK"
  }

  desk
}

test "nested snippets are expanded for each audience" {
  var desk = desk_with([
    "condition/big-screen\ndevice=tv,console",
    "snippet/button\n" + `Cancel{{if plan=gold}} Gold{{end}}`,
    cancel_steps,
    "article/cancel\n# Canceling\n" + `First: {{> cancel-steps}} Done.`,
  ])
  expect desk.send("VIEW r cancel tv.free.us.en")
    == "OK\n# Canceling\nFirst: Press Menu, then Cancel. Done."
  expect desk.send("VIEW r cancel phone.gold.us.en")
    == "OK\n# Canceling\nFirst: Tap Cancel Gold. Done."
  expect desk.send("VIEW r cancel tv.gold.us.en") == "ERR missing no such audience"
}

test "a named condition stands for its definition" {
  (condition, answer) = each(("big-screen and plan=free", "yes"), ("not big-screen", "no"))
  var desk = desk_with([
    "condition/big-screen\ndevice=tv,console",
    "article/a\n\{\{if {condition}}}" + `yes{{else}}no{{end}}`,
  ])
  expect desk.send("VIEW r a tv.free.us.en") == "OK\n{answer}"
}

test "an empty snippet doesn't take the line break before it" {
  var desk = desk_with(["snippet/none", "article/a\none\n" + `{{> none}}two`])
  expect desk.send("VIEW r a tv.free.us.en") == "OK\none\ntwo"
}

test "a hidden page looks the same as one that doesn't exist" {
  var desk = desk_with(["article/perks\n" + `{{only plan=gold}}` + "\nPerks"])
  expect desk.send("VIEW r perks phone.gold.us.en") == "OK\nPerks"
  expect desk.send("VIEW r {each("perks", "nothing")} tv.free.us.en") == "ERR missing no such page"
}

test "what a page uses has to exist, even in a branch that nobody takes" {
  (tag, used) = each((`{{> b}}`, "snippet/b"), (`{{if b}}{{end}}`, "condition/b"))
  var desk = desk_with(["article/a\n" + `{{if plan=none}}` + tag + `{{end}}`])
  expect desk.send("VIEW r a tv.free.us.en") == "ERR blocked missing article/a {used}"
}

// An article that includes s1, where each snippet but the last includes the next `times` times.
fn chain(length: Int, times: Size) -> Desk {
  var desk = desk_with(["article/a\n" + `{{> s1}}`, "snippet/s{length}\nend"])
  for n in 1..length {
    expect desk.send("PUT r snippet/s{n}\n" + "\{\{> s{n + 1}}}".repeat(times)) == "OK"
  }

  desk
}

test "snippets nest 32 deep, and ones that double each time are stopped early" {
  (length, times, reply) =
    each((32, 1, "OK\nend"), (33, 1, "ERR blocked too-deep a"), (32, 2, "ERR blocked too-large a"))
  var desk = chain(length, times)
  expect desk.send("VIEW r a tv.free.us.en") == reply
}
