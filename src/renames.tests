// What a rename does to a page's translations, as writers and readers meet it.
import ./desk { Desk }
import ./renaming { move, phone, tv }

fn help_center() -> Desk {
  var desk = Desk {}
  desk.publish([
    "audience/{phone}",
    "audience/{tv}",
    "article/cancel\n14 days",
    "article/cancel@de\n14 Tage",
  ])
  desk
}

// ## Other writers' translations

// Ann's release "r" copies cancel and its German to end-plan, and moves cancel there.
fn with_anns_rename() -> Desk {
  var desk = help_center()
  desk.draft("r", [
    "article/end-plan\n14 days",
    "article/end-plan@de\n14 Tage",
    move("cancel", "end-plan"),
  ])
  desk
}

fn commit_as_bo(edit desk: Desk, request: Str) {
  desk.writer = "bo"
  desk.draft("r", [])
  expect desk.send(request) == "OK"
  expect desk.commit("r").starts_with("OK ")
  desk.writer = "ann"
}

fn problems(edit desk: Desk) -> Text {
  desk.preview("r").lines().filter_map(line => line.strip_prefix("problem ")).join("\n")
}

const correction = "PUT r article/cancel@de\nVierzehn Tage"

test "a rename conflicts with a correction to the old name's translation, until it's merged" {
  var desk = with_anns_rename()
  commit_as_bo(edit desk, correction)
  expect problems(edit desk) == "conflict article/cancel@de 2"
  expect desk.commit("r") == "ERR blocked conflict article/cancel@de 2"

  expect desk.send("PUT r article/end-plan@de\nVierzehn Tage") == "OK"
  expect problems(edit desk) == "conflict article/cancel@de 2"
  expect desk.send("PUT r article/cancel 2\n" + `{{moved end-plan}}`) == "OK"
  expect desk.commit("r").starts_with("OK 3\n")
  expect desk.send("READ {each("cancel", "end-plan")} {tv}") == "OK 3\nVierzehn Tage"
}

test "a rename conflicts with a translation that was added or removed, and with nothing else" {
  var desk = with_anns_rename()
  (request, expected) = each(
    ("REMOVE r article/cancel@de", "conflict article/cancel@de 2"),
    ("PUT r article/cancel@fr\n14 jours", "conflict article/cancel@fr 2"),
    ("PUT r article/faq\nAsk us.", ""),
  )
  commit_as_bo(edit desk, request)
  expect problems(edit desk) == expected
}

test "a translation that the rename's release edits conflicts once, by that edit's VERSION alone" {
  var desk = with_anns_rename()
  expect desk.send("REMOVE r article/cancel@de") == "OK"
  commit_as_bo(edit desk, correction)
  expect problems(edit desk) == "conflict article/cancel@de 2"

  (request, expected) = each(
    ("REMOVE r article/cancel@de 2", ""),
    ("PUT r article/cancel 2\n" + `{{moved end-plan}}`, "conflict article/cancel@de 2"),
  )
  expect desk.send(request) == "OK"
  expect problems(edit desk) == expected
}

test "pointing an old name elsewhere is no rename, so its translations don't conflict" {
  var desk = with_anns_rename()
  expect desk.commit("r").starts_with("OK 2\n")
  desk.draft("r", ["article/faq\nAsk us.", move("cancel", "faq")])
  commit_as_bo(edit desk, correction)
  expect problems(edit desk) == ""
}
