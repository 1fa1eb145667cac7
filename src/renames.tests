// What a rename does to a page's translations, as writers and readers meet it.
import ./desk { Desk }
import ./cancel_page { move, phone, tv }

fn help_center() -> Desk {
  var desk = Desk {}
  desk.publish([
    "audience/{phone}",
    "audience/{tv}",
    "article/cancel\n14 days",
    "article/cancel@de\n14 Tage",
  ])
  desk
}

// ## Other writers' translations

// Ann's release "r" copies cancel and its German to end-plan, and moves cancel there.
fn with_anns_rename() -> Desk {
  var desk = help_center()
  desk.draft("r", [
    "article/end-plan\n14 days",
    "article/end-plan@de\n14 Tage",
    move("cancel", "end-plan"),
  ])
  desk
}

fn problems(edit desk: Desk) -> Text {
  desk.preview("r").lines().filter_map(line => line.strip_prefix("problem ")).join("\n")
}

const correction = "PUT r article/cancel@de\nVierzehn Tage"

test "a rename conflicts with a correction to the old name's translation, until it's merged" {
  var desk = with_anns_rename()
  expect desk.publish_as_bo([correction])
  expect problems(edit desk) == "conflict article/cancel@de 2"
  expect desk.commit("r") == "ERR blocked conflict article/cancel@de 2"

  expect desk.send("PUT r article/end-plan@de\nVierzehn Tage") == "OK"
  expect problems(edit desk) == "conflict article/cancel@de 2"
  expect desk.send("PUT r article/cancel 2\n" + `{{moved end-plan}}`) == "OK"
  expect desk.commit("r").starts_with("OK 3\n")
  expect desk.send("READ {each("cancel", "end-plan")} {tv}") == "OK 3\nVierzehn Tage"
}

test "a rename conflicts with a translation that was added or removed, and with nothing else" {
  var desk = with_anns_rename()
  (request, expected) = each(
    ("REMOVE r article/cancel@de", "conflict article/cancel@de 2"),
    ("PUT r article/cancel@fr\n14 jours", "conflict article/cancel@fr 2"),
    ("PUT r article/faq\nAsk us.", ""),
  )
  expect desk.publish_as_bo([request])
  expect problems(edit desk) == expected
}

test "a translation that the rename's release edits conflicts once, by that edit's VERSION alone" {
  var desk = with_anns_rename()
  expect desk.send("REMOVE r article/cancel@de") == "OK"
  expect desk.publish_as_bo([correction])
  expect problems(edit desk) == "conflict article/cancel@de 2"

  (request, expected) = each(
    ("REMOVE r article/cancel@de 2", ""),
    ("PUT r article/cancel 2\n" + `{{moved end-plan}}`, "conflict article/cancel@de 2"),
  )
  expect desk.send(request) == "OK"
  expect problems(edit desk) == expected
}

test "pointing an old name elsewhere is no rename, so its translations don't conflict" {
  var desk = with_anns_rename()
  expect desk.commit("r").starts_with("OK 2\n")
  desk.draft("r", ["article/faq\nAsk us.", move("cancel", "faq")])
  expect desk.publish_as_bo([correction])
  expect problems(edit desk) == ""
}

// ## Stale marks

// The German was translated from "14 days", so any other source marks it.
fn with_source(source: Str) -> Desk {
  var desk = help_center()
  desk.publish(["article/cancel\n{source}"])
  desk
}

// The release "r" has the whole rename but for the new name's German.
fn with_a_rename_of(source: Str) -> Desk {
  var desk = with_source(source)
  desk.draft("r", ["article/end-plan\n{source}", move("cancel", "end-plan")])
  expect desk.send("REMOVE r article/cancel@de") == "OK"
  desk
}

const put_german = "PUT r article/end-plan@de\n14 Tage"
const amend_german = "AMEND r article/end-plan@de\n14 Tage"

test "a preview says that a stale translation's copy has no mark" {
  var desk = with_a_rename_of("30 days")
  expect desk.send(put_german) == "OK"
  lines = "page end-plan 2\ncleared article/end-plan@de"
  expect desk.preview("r") == lines
  expect desk.commit("r") == "OK 3\n{lines}"
  expect desk.send("STALE") == "OK 3"
}

test "a rename that is split over two releases doesn't say that the copy has no mark" {
  var desk = with_source("30 days")
  desk.draft("r", ["article/end-plan\n30 days", "article/end-plan@de\n14 Tage"])
  expect desk.commit("r") == "OK 3\npage end-plan 2"
  desk.draft("r", [move("cancel", "end-plan")])
  expect desk.commit("r") == "OK 4\nstale article/cancel@de"
  expect desk.send("STALE") == "OK 4\narticle/cancel@de"
}

test "an amendment carries a mark to the new name, however often it's sent" {
  var desk = with_a_rename_of("30 days")
  for _ in 0..each(1, 2) { expect desk.send(amend_german) == "OK" }
  lines = "page end-plan 2\nstale article/end-plan@de"
  expect desk.preview("r") == lines
  expect desk.commit("r") == "OK 3\n{lines}"
  expect desk.send("STALE") == "OK 3\narticle/end-plan@de"

  desk.draft("r", ["article/end-plan\n14 days"])
  expect desk.preview("r") == "page cancel 1\npage end-plan 1\ncleared article/end-plan@de"
}

test "a translation that wasn't marked is neither stale nor cleared under the new name" {
  var desk = with_a_rename_of("14 days")
  expect desk.send(each(put_german, amend_german)) == "OK"
  expect desk.preview("r") == "page end-plan 2"
}

test "an amendment that takes back the wording that was translated is listed as cleared" {
  var desk = with_a_rename_of("30 days")
  for request in [amend_german, "PUT r article/end-plan\n14 days"] {
    expect desk.send(request) == "OK"
  }

  expect desk.preview("r") == "page cancel 1\npage end-plan 2\ncleared article/end-plan@de"
}

test "an amendment is missing until the release has the rename, and in any other language" {
  var desk = with_source("30 days")
  desk.draft("r", ["article/end-plan\n30 days"])
  expect desk.send(amend_german) == "ERR missing no such translation"
  expect desk.send("PUT r {move("cancel", "end-plan")}") == "OK"
  for id in ["article/end-plan@fr", "snippet/end-plan@de", "article/end@de"] {
    expect desk.send("AMEND r {id}\n14") == "ERR missing no such translation"
  }

  expect desk.send(amend_german) == "OK"
}

test "of two pages that are renamed to one name, just one may have the amended translation" {
  var desk = with_a_rename_of("30 days")
  desk.publish(["article/quit\n7 days", "article/quit@de\n7 Tage", "article/quit@fr\n7 jours"])
  desk.publish(["article/quit\n30 days"])
  expect desk.send("PUT r article/quit 4\n" + `{{moved end-plan}}`) == "OK"
  expect desk.send(amend_german) == "ERR missing no such translation"
  for request in ["AMEND r article/end-plan@fr\n7 jours", put_german] {
    expect desk.send(request) == "OK"
  }

  expect desk.preview("r").ends_with("""
    stale article/end-plan@fr
    stale article/quit@de
    stale article/quit@fr
    cleared article/end-plan@de
    """)
}

test "amending again takes the source wording of a colleague's newer translation" {
  var desk = with_a_rename_of("30 days")
  expect desk.send(amend_german) == "OK"
  expect desk.publish_as_bo(["PUT r article/cancel@de\n30 Tage"])
  for request in ["AMEND r article/end-plan@de\n30 Tage", "REMOVE r article/cancel@de 3"] {
    expect desk.send(request) == "OK"
  }

  expect desk.commit("r") == "OK 4\npage end-plan 2"
}

test "a page that takes back its old name can carry a mark past the translation that it left there" {
  var desk = with_source("30 days")
  desk.publish([
    "article/end-plan\n30 days",
    "article/end-plan@de\n30 Tage",
    move("cancel", "end-plan"),
  ])
  desk.publish(["article/end-plan\n14 days"])
  desk.draft("r", ["article/cancel\n14 days", move("end-plan", "cancel")])
  expect desk.send("REMOVE r article/end-plan@de") == "OK"

  // The German that was left under cancel is of "14 days", and would be taken for up to date.
  is_removed = each(false, true)
  if is_removed { expect desk.send("REMOVE r article/cancel@de") == "OK" }
  for _ in 0..each(1, 2) {
    expect desk.send("AMEND r article/cancel@de\n30 Tage") == "OK"
  }

  expect desk.preview("r") == "{if is_removed { "stale" } else { "cleared" }} article/cancel@de"
}
