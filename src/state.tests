import ./desk { Desk }

test "an edit conflicts with a commit since the release opened, until the writer has seen that" {
  var desk = Desk {}
  desk.publish(["snippet/a\nfirst"])
  desk.draft("r", [])
  desk.publish(["snippet/a\ntheirs"])
  expect desk.send("PUT r snippet/a\nmine") == "OK"
  expect desk.commit("r") == "ERR blocked conflict snippet/a 2"

  expect desk.send("PUT r snippet/a 2\nmerged") == "OK"
  expect desk.send("PUT r snippet/a\nmerged and polished") == "OK"
  expect desk.commit("r") == "OK 3"
}

test "a removal conflicts with an edit, whichever is committed first" {
  (first, second) = each(("edits", "removes"), ("removes", "edits"))
  var desk = Desk {}
  desk.publish(["snippet/a\nfirst"])
  desk.draft("edits", ["snippet/a\nsecond"])
  desk.draft("removes", [])
  expect desk.send("REMOVE removes snippet/a") == "OK"
  expect desk.commit(first) == "OK 2"
  expect desk.commit(second) == "ERR blocked conflict snippet/a 2"
}

test "the store refuses a change to the live content that isn't a commit" {
  before = State { is_upgraded: each(false, true) }
  var after = copy before, tx = saved_state.fake_tx("", Moment.epoch())
  after.live.set(:snippet("a"), Item { text: "" })
  saved_state.run_rules(before, after, edit tx)
  expect tx.broken_rule is not none
}

test "getting my own edit and putting it back with that VERSION doesn't hide a conflict" {
  var desk = Desk {}
  desk.publish(["snippet/a\nfirst"])
  desk.draft("r", ["snippet/a\nmine"])
  desk.publish(["snippet/a\ntheirs", "snippet/b\ntheirs"])
  expect desk.send("GET snippet/a r") == "OK 1\nmine"
  expect desk.send("GET snippet/b r") == "OK 2\ntheirs"
  expect desk.send("PUT r snippet/a 1\nmine, polished") == "OK"
  expect desk.commit("r") == "ERR blocked conflict snippet/a 2"
}

test "a translation that was removed along with its source isn't silently brought back" {
  var desk = Desk {}
  desk.publish(["snippet/a\nfirst", "snippet/a@de\nerst"])
  desk.draft("mine", ["snippet/a@de\nzuerst"])
  desk.draft("theirs", [])
  expect desk.send("REMOVE theirs snippet/a") == "OK"
  expect desk.commit("theirs") == "OK 2"
  desk.publish(["snippet/a\nfirst"])
  expect desk.commit("mine") == "ERR blocked conflict snippet/a@de 2"
}

test "the refusal that sends me to a newer source also tells me of a newer translation" {
  var desk = Desk {}
  desk.publish(["snippet/a\nfirst", "snippet/a@de\nerst"])
  desk.draft("mine", [])
  desk.publish(["snippet/a\nsecond", "snippet/a@de\ntheirs"])
  expect desk.send("PUT mine snippet/a@de\nmine")
    == "ERR outdated the source was changed in version 2, and snippet/a@de in version 2"
}

// ## Upgrading

// Leaves the State as a build would have that kept no snippets with a translation.
fn State.downgrade(edit self) {
  for id in @live.translations() {
    @live.set(id, @live.item(id).map(item => Item { ..item, written_out: [] }))
  }

  for release in @releases.ids() {
    for (id, staged) in @releases.edits_of(release) {
      @releases.stage(release, id, Edit {
        ..staged,
        item: staged.item.map(item => Item { ..item, written_out: [] }),
      })
    }
  }
}

test "an old translation that is stale counts as made from what its old source included" {
  var desk = Desk {}
  desk.publish(["snippet/b\n14", "snippet/c\n30", "snippet/a\n" + `{{> b}}`, "snippet/a@de\n14"])
  desk.publish(["snippet/a\n" + `{{> c}}`])
  desk.state.downgrade()
  desk.state.upgrade()
  expect desk.send("STALE") == "OK 2\nsnippet/a@de"

  (item, verdict) = each(("snippet/c\n7", "cleared"), ("snippet/b\n7", "stale"))
  desk.draft("r", [item, "snippet/a\n" + `{{> b}}`])
  expect desk.preview("r") == "{verdict} snippet/a@de"
}

test "an old release's translation counts as made from the snippets as that release has them" {
  var desk = Desk {}
  desk.publish(["snippet/b\n14", "snippet/a\n" + `{{> b}}`])
  desk.draft("r", ["snippet/a@de\n30", "snippet/b\n30"])
  desk.state.downgrade()
  desk.state.upgrade()
  expect desk.preview("r") == ""
  expect desk.send("REVERT r snippet/b") == "OK"
  expect desk.preview("r") == "stale snippet/a@de"
}

test "an old release can still be edited, however much its translations write out" {
  var desk = Desk {}
  desk.publish(["snippet/b", "snippet/a\n" + `{{> b}}`])
  desk.draft("r", ["snippet/a@de", "snippet/a@fr", "snippet/b\n" + "x".repeat(9 << 20)])
  desk.state.downgrade()
  desk.state.upgrade()
  for request in ["PUT r snippet/c", "AMEND r snippet/a@de\nEins", "REVERT r snippet/a@fr"] {
    expect desk.send(request) == "OK"
  }

  expect desk.commit("r") == "OK 2"
}

test "the upgrade outdates just the stamps of releases that edit a marked translation or its source" {
  var desk = Desk {}
  desk.publish(["snippet/a\n14", "snippet/a@de\n14"])
  desk.publish(["snippet/a\n30"])
  (item, reply) = each(
    ("snippet/a\n14", "ERR outdated "),
    ("snippet/a@de\n30", "ERR outdated "),
    ("snippet/a@fr\n30", "OK 3"),
  )
  desk.draft("r", [item])
  stamp = desk.stamp("r")
  desk.state.upgrade()
  expect desk.send("COMMIT r {stamp}").starts_with(reply)
}
