import /src/desk { Desk }

// Leaves the State as a build would have that kept no snippets with a translation.
fn State.downgrade(edit self) {
  for id in @live.translations() {
    @live.set(id, @live.item(id).map(item => Item { ..item, written_out: [] }))
  }

  for release in @releases.ids() {
    for (id, staged) in @releases.edits_of(release) {
      @releases.stage(release, id, Edit {
        ..staged,
        item: staged.item.map(item => Item { ..item, written_out: [] }),
      })
    }
  }
}

test "an old translation that is stale counts as made from what its old source included" {
  var desk = Desk {}
  desk.publish(["snippet/b\n14", "snippet/c\n30", "snippet/a\n" + `{{> b}}`, "snippet/a@de\n14"])
  desk.publish(["snippet/a\n" + `{{> c}}`])
  desk.state.downgrade()
  desk.state.upgrade()
  expect desk.send("STALE") == "OK 2\nsnippet/a@de"

  (item, verdict) = each(("snippet/c\n7", "cleared"), ("snippet/b\n7", "stale"))
  desk.draft("r", [item, "snippet/a\n" + `{{> b}}`])
  expect desk.preview("r") == "{verdict} snippet/a@de"
}

test "an old release's translation counts as made from the snippets as that release has them" {
  var desk = Desk {}
  desk.publish(["snippet/b\n14", "snippet/a\n" + `{{> b}}`])
  desk.draft("r", ["snippet/a@de\n30", "snippet/b\n30"])
  desk.state.downgrade()
  desk.state.upgrade()
  expect desk.preview("r") == ""
  expect desk.send("REVERT r snippet/b") == "OK"
  expect desk.preview("r") == "stale snippet/a@de"
}

test "an old release can still be edited, however much its translations write out" {
  var desk = Desk {}
  desk.publish(["snippet/b", "snippet/a\n" + `{{> b}}`])
  desk.draft("r", ["snippet/a@de", "snippet/a@fr", "snippet/b\n" + "x".repeat(9 << 20)])
  desk.state.downgrade()
  desk.state.upgrade()
  for request in ["PUT r snippet/c", "AMEND r snippet/a@de\nEins", "REVERT r snippet/a@fr"] {
    expect desk.send(request) == "OK"
  }

  expect desk.commit("r") == "OK 2"
}

test "the upgrade outdates just the stamps of releases that edit a marked translation or its source" {
  var desk = Desk {}
  desk.publish(["snippet/a\n14", "snippet/a@de\n14"])
  desk.publish(["snippet/a\n30"])
  (item, reply) = each(
    ("snippet/a\n14", "ERR outdated "),
    ("snippet/a@de\n30", "ERR outdated "),
    ("snippet/a@fr\n30", "OK 3"),
  )
  desk.draft("r", [item])
  stamp = desk.stamp("r")
  desk.state.upgrade()
  expect desk.send("COMMIT r {stamp}").starts_with(reply)
}
