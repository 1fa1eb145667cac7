import ./desk { Desk }

test "an edit conflicts with a commit since the release opened, until the writer has seen that" {
  var desk = Desk {}
  desk.publish(["snippet/a\nfirst"])
  desk.draft("r", [])
  desk.publish(["snippet/a\ntheirs"])
  expect desk.send("PUT r snippet/a\nmine") == "OK"
  expect desk.commit("r") == "ERR blocked conflict snippet/a 2"

  expect desk.send("PUT r snippet/a 2\nmerged") == "OK"
  expect desk.send("PUT r snippet/a\nmerged and polished") == "OK"
  expect desk.commit("r") == "OK 3"
}

test "a removal conflicts with an edit, whichever is committed first" {
  (first, second) = each(("edits", "removes"), ("removes", "edits"))
  var desk = Desk {}
  desk.publish(["snippet/a\nfirst"])
  desk.draft("edits", ["snippet/a\nsecond"])
  desk.draft("removes", [])
  expect desk.send("REMOVE removes snippet/a") == "OK"
  expect desk.commit(first) == "OK 2"
  expect desk.commit(second) == "ERR blocked conflict snippet/a 2"
}

test "the store refuses a change to the live content that isn't a commit" {
  before = State()
  var after = copy before, tx = saved_state.fake_tx("", Moment.epoch())
  after.live.set(:snippet("a"), Item { text: "" })
  saved_state.run_rules(before, after, edit tx)
  expect tx.broken_rule is not none
}

test "getting my own edit and putting it back with that VERSION doesn't hide a conflict" {
  var desk = Desk {}
  desk.publish(["snippet/a\nfirst"])
  desk.draft("r", ["snippet/a\nmine"])
  desk.publish(["snippet/a\ntheirs", "snippet/b\ntheirs"])
  expect desk.send("GET snippet/a r") == "OK 1\nmine"
  expect desk.send("GET snippet/b r") == "OK 2\ntheirs"
  expect desk.send("PUT r snippet/a 1\nmine, polished") == "OK"
  expect desk.commit("r") == "ERR blocked conflict snippet/a 2"
}

test "a translation that was removed along with its source isn't silently brought back" {
  var desk = Desk {}
  desk.publish(["snippet/a\nfirst", "snippet/a@de\nerst"])
  desk.draft("mine", ["snippet/a@de\nzuerst"])
  desk.draft("theirs", [])
  expect desk.send("REMOVE theirs snippet/a") == "OK"
  expect desk.commit("theirs") == "OK 2"
  desk.publish(["snippet/a\nfirst"])
  expect desk.commit("mine") == "ERR blocked conflict snippet/a@de 2"
}

test "the refusal that sends me to a newer source also tells me of a newer translation" {
  var desk = Desk {}
  desk.publish(["snippet/a\nfirst", "snippet/a@de\nerst"])
  desk.draft("mine", [])
  desk.publish(["snippet/a\nsecond", "snippet/a@de\ntheirs"])
  expect desk.send("PUT mine snippet/a@de\nmine")
    == "ERR outdated the source was changed in version 2, and snippet/a@de in version 2"
}
