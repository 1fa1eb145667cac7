import ./desk { Desk }

fn help_center() -> Desk {
  var desk = Desk {}
  desk.publish([
    "snippet/step\nPress Quit.",
    "snippet/step@de\nBeenden drücken.",
    "snippet/step@fr\nAppuyez sur Quitter.",
    "article/cancel\n" + `Canceling: {{> step}}`,
    "article/cancel@de\n" + `Kündigen: {{> step}}`,
  ])
  desk
}

test "a commit marks the translations of a changed source, unless they came with it" {
  var desk = help_center()
  desk.draft("r", ["snippet/step\nPress Cancel.", "snippet/step@fr\nAppuyez sur Résilier."])
  expect desk.preview("r") == "stale snippet/step@de"
  expect desk.send("STALE") == "OK 1"
  expect desk.commit("r") == "OK 2\nstale snippet/step@de"
  expect desk.send("STALE") == "OK 2\nsnippet/step@de"
  expect desk.send("STALE snippet/step@de") == "OK 2"
}

test "a mark goes with a new translation, the old wording, or the translation's removal" {
  var desk = help_center()
  desk.publish(["article/cancel\nLeaving"])
  expect desk.send("STALE") == "OK 2\narticle/cancel@de"
  desk.draft("r", [])
  (request, lines) = each(
    ("PUT r article/cancel@de\nAbschied", "\ncleared article/cancel@de"),
    ("PUT r article/cancel\n" + `Canceling: {{> step}}`, "\ncleared article/cancel@de"),
    ("REMOVE r article/cancel@de", ""),
    ("REMOVE r article/cancel", ""),
  )
  expect desk.send(request) == "OK"
  expect desk.commit("r") == "OK 3{lines}"
  expect desk.send("STALE") == "OK 3"
}

test "changing who sees a page doesn't change its wording" {
  var desk = help_center()
  desk.publish(["article/cancel\n" + `{{only plan=gold}}` + "\n" + `Canceling: {{> step}}`])
  expect desk.send("STALE") == "OK 2"
}

test "a translation that was overtaken while it waited in a release is stale as it goes live" {
  var desk = help_center()
  desk.draft("r", ["article/cancel@fr\nRésilier"])
  desk.publish(["article/cancel\nLeaving"])
  expect desk.commit("r") == "OK 3\nstale article/cancel@fr"
}

test "a translator whose source changed under them has to say that they've seen the new one" {
  var desk = help_center()
  desk.draft("r", [])
  desk.publish(["article/cancel\nLeaving"])
  expect desk.send("PUT r article/cancel@fr\nRésilier")
    == "ERR outdated the source was changed in version 2"
  expect desk.send("PUT r article/cancel@fr 2\nPartir") == "OK"
  expect desk.commit("r") == "OK 3"
}

test "there has to be a source to translate" {
  var desk = help_center()
  desk.draft("r", [])
  expect desk.send("REMOVE r article/cancel") == "OK"
  expect desk.send("PUT r article/{each("cancel", "other")}@fr\nNon")
    == "ERR missing no such source"
}

// ## Snippets that a translation writes out

fn refund_terms() -> Desk {
  var desk = Desk {}
  desk.publish([
    "audience/tv.free.eu.en",
    "audience/tv.free.eu.de",
    "snippet/days\n14 days",
    "snippet/refund\n" + `Refunds take {{> days}}.`,
    "article/cancel\n" + `{{> refund}}`,
    "article/cancel@de\nErstattung in 14 Tagen.",
  ])
  desk
}

test "changing a snippet marks a translation that writes it out" {
  var desk = refund_terms()
  desk.draft("r", ["snippet/days\n30 days"])
  expect desk.preview("r") == "page cancel 1\nstale article/cancel@de"
  expect desk.commit("r") == "OK 2\npage cancel 1\nstale article/cancel@de"
  expect desk.send("STALE") == "OK 2\narticle/cancel@de"

  desk.draft("r", ["snippet/days\n14 days"])
  expect desk.preview("r") == "page cancel 1\ncleared article/cancel@de"
  expect desk.commit("r") == "OK 3\npage cancel 1\ncleared article/cancel@de"
  expect desk.send("STALE") == "OK 3"
}

test "a translation doesn't write out a snippet that it includes, however deep its source has it" {
  var desk = refund_terms()
  desk.publish(["article/cancel@de\n" + `Erstattung in {{> days}}.`, "snippet/days@de\n14 Tagen"])
  (item, marked) = each(
    ("snippet/days\n30 days", "snippet/days@de"),
    ("snippet/refund\n" + `Refunds need {{> days}}.`, "article/cancel@de"),
  )
  desk.draft("r", [item])
  expect desk.preview("r") == "page cancel 1\nstale {marked}"
}

test "a snippet's translation writes snippets out too, and its users aren't marked for that" {
  var desk = refund_terms()
  desk.publish([
    "article/cancel@de\n" + `{{> refund}}`,
    "snippet/refund@de\nErstattung in 14 Tagen.",
  ])
  desk.publish(["snippet/days\n30 days"])
  expect desk.send("STALE") == "OK 3\nsnippet/refund@de"
}

test "a snippet that a translation includes in any branch isn't watched" {
  var desk = refund_terms()
  desk.publish(["article/cancel@de\n" + `{{if device=tv}}In 14 Tagen.{{else}}{{> refund}}{{end}}`])
  desk.publish(["snippet/days\n30 days"])
  expect desk.send("STALE") == "OK 3"
}

test "conditions and other translations aren't part of a source wording" {
  var desk = refund_terms()
  desk.publish([
    "condition/slow\ndevice=tv",
    "snippet/days\n" + `{{if slow}}14{{else}}7{{end}} days`,
    "article/cancel@de\nErstattung in 14 Tagen.",
  ])
  desk.publish(["condition/slow\ndevice=car", "snippet/days@de\n30 Tagen"])
  expect desk.send("STALE") == "OK 3"
}

test "a translation that was put before a snippet that it writes out wasn't made from that" {
  var desk = Desk {}
  desk.draft("r", [
    "snippet/a\n" + `{{> b}}`,
    "snippet/a@de\nEins",
    each("snippet/b", "snippet/b\n1"),
  ])
  expect desk.preview("r") == "stale snippet/a@de"
}

test "the snippets that a translation writes out take up room in its release" {
  var desk = Desk {}
  desk.publish(["snippet/long\n" + "x".repeat(9 << 20), "snippet/a\n" + `{{> long}}`])
  desk.draft("r", ["snippet/a@de\nKurz", "snippet/a@fr\n" + `{{> long}}`])
  expect desk.send("PUT r snippet/a@it\nBreve").starts_with("ERR full ")
}

test "a translator has to say that they've seen a newer snippet, if they write it out" {
  var desk = refund_terms()
  desk.draft("r", [])
  desk.publish(["snippet/days\n30 days"])
  expect desk.send("PUT r article/cancel@de\nErstattung in 30 Tagen.")
    == "ERR outdated snippet/days was changed in version 2"
  expect desk.send("PUT r article/cancel@de\n" + `Erstattung in {{> days}}.`) == "OK"
  expect desk.send("PUT r article/cancel@de 2\nErstattung in 30 Tagen.") == "OK"
  expect desk.preview("r") == "page cancel 1\ncleared article/cancel@de"
}

test "the refusal names everything that's newer, with its version" {
  var desk = refund_terms()
  desk.draft("r", [])
  desk.publish(["snippet/refund\n" + `Refunds need {{> days}}.`])
  desk.publish(["snippet/days\n30 days", "article/cancel@de\nIn 30 Tagen."])
  desk.publish(["article/cancel\n" + `Sorry. {{> refund}}`])
  expect desk.send("PUT r article/cancel@de\nErstattung")
    == "ERR outdated the source was changed in version 4, and snippet/days in version 3, "
      + "and snippet/refund in version 2, and article/cancel@de in version 3"
}

// ## Amendments

test "an amendment changes a stale translation's text, and leaves its mark" {
  var desk = refund_terms()
  desk.draft("r", [])
  desk.publish(["snippet/days\n30 days"])
  expect desk.send("AMEND r article/cancel@de\nErstattung in 14 Tagen!") == "OK"
  expect desk.send("EDITS r") == "OK\nput article/cancel@de"
  expect desk.preview("r") == "page cancel 1\nstale article/cancel@de"
  expect desk.commit("r") == "OK 3\npage cancel 1\nstale article/cancel@de"
  expect desk.send("READ cancel tv.free.eu.de") == "OK 3\nErstattung in 14 Tagen!"
  expect desk.send("STALE") == "OK 3\narticle/cancel@de"

  desk.publish(["snippet/days\n14 days"])
  expect desk.send("STALE") == "OK 4"
}

test "a translation matches its source if the release puts it, before or after amending it" {
  var desk = refund_terms()
  desk.draft("r", ["snippet/days\n30 days"])
  put = "PUT r article/cancel@de\nErstatung in 30 Tagen."
  amend = "AMEND r article/cancel@de\nErstattung in 30 Tagen."
  requests: List<Str> =
    each([amend], [amend, amend], [put, amend], [put, amend, amend], [amend, put])
  for request in requests { expect desk.send(request) == "OK" }
  expect desk.preview("r")
    == if requests.has(put) { "page cancel 2" } else { "page cancel 2\nstale article/cancel@de" }
}

test "an amendment that changes which snippets are written out marks the translation" {
  var desk = refund_terms()
  desk.draft("r", [])
  expect desk.send("AMEND r article/cancel@de\n" + `Erstattung in {{> days}}.`) == "OK"
  expect desk.commit("r") == "OK 2\npage cancel 1\nstale article/cancel@de"
}

test "an amendment is checked like any other text" {
  var desk = refund_terms()
  desk.draft("r", [])
  expect desk.send("AMEND r article/cancel@de\n" + `{{end}}`)
    == "ERR bad line 1: there's no open if"
  expect desk.send("AMEND r article/cancel@de\n[[gone]]") == "OK"
  expect desk.commit("r") == "ERR blocked broken-link cancel gone tv.free.eu.de"
}

test "an amendment conflicts with a newer translation, and takes its source wording once merged" {
  var desk = refund_terms()
  desk.draft("r", [])
  expect desk.send("AMEND r article/cancel@de\nErstattung in 14 Tagen!") == "OK"
  expect desk.publish_as_bo([
    "PUT r snippet/days\n30 days",
    "PUT r article/cancel@de\nErstattung in 30 Tagen.",
  ])
  expect desk.preview("r").starts_with("problem conflict article/cancel@de 2\n")
  expect desk.commit("r") == "ERR blocked conflict article/cancel@de 2"

  expect desk.send("AMEND r article/cancel@de 2\nErstattung in 30 Tagen!") == "OK"
  expect desk.commit("r") == "OK 3\npage cancel 1"
}

test "an amendment of a translation that has since been removed can still be amended" {
  var desk = refund_terms()
  desk.draft("r", [])
  expect desk.send("AMEND r article/cancel@de\nErstattung in 14 Tagen!") == "OK"
  desk.draft("theirs", ["snippet/days\n30 days"])
  expect desk.send("REMOVE theirs article/cancel@de") == "OK"
  expect desk.commit("theirs") == "OK 2\npage cancel 2"
  expect desk.send("AMEND r article/cancel@de 2\nErstattung in 14 Tagen!!") == "OK"
  expect desk.commit("r") == "OK 3\npage cancel 1\nstale article/cancel@de"
}
