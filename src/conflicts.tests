import ./desk { Desk }

test "an edit conflicts with a commit since the release opened, until the writer has seen that" {
  var desk = Desk {}
  desk.publish(["snippet/a\nfirst"])
  desk.draft("r", [])
  desk.publish(["snippet/a\ntheirs"])
  expect desk.send("PUT r snippet/a\nmine") == "OK"
  expect desk.commit("r") == "ERR blocked conflict snippet/a 2"

  expect desk.send("PUT r snippet/a 2\nmerged") == "OK"
  expect desk.send("PUT r snippet/a\nmerged and polished") == "OK"
  expect desk.commit("r") == "OK 3"
}

test "a removal conflicts with an edit, whichever is committed first" {
  (first, second) = each(("edits", "removes"), ("removes", "edits"))
  var desk = Desk {}
  desk.publish(["snippet/a\nfirst"])
  desk.draft("edits", ["snippet/a\nsecond"])
  desk.draft("removes", [])
  expect desk.send("REMOVE removes snippet/a") == "OK"
  expect desk.commit(first) == "OK 2"
  expect desk.commit(second) == "ERR blocked conflict snippet/a 2"
}

test "getting my own edit and putting it back with that VERSION doesn't hide a conflict" {
  var desk = Desk {}
  desk.publish(["snippet/a\nfirst"])
  desk.draft("r", ["snippet/a\nmine"])
  desk.publish(["snippet/a\ntheirs", "snippet/b\ntheirs"])
  expect desk.send("GET snippet/a r") == "OK 1\nmine"
  expect desk.send("GET snippet/b r") == "OK 2\ntheirs"
  expect desk.send("PUT r snippet/a 1\nmine, polished") == "OK"
  expect desk.commit("r") == "ERR blocked conflict snippet/a 2"
}

test "a translation that was removed along with its source isn't silently brought back" {
  var desk = Desk {}
  desk.publish(["snippet/a\nfirst", "snippet/a@de\nerst"])
  desk.draft("mine", ["snippet/a@de\nzuerst"])
  desk.draft("theirs", [])
  expect desk.send("REMOVE theirs snippet/a") == "OK"
  expect desk.commit("theirs") == "OK 2"
  desk.publish(["snippet/a\nfirst"])
  expect desk.commit("mine") == "ERR blocked conflict snippet/a@de 2"
}

test "the refusal that sends me to a newer source also tells me of a newer translation" {
  var desk = Desk {}
  desk.publish(["snippet/a\nfirst", "snippet/a@de\nerst"])
  desk.draft("mine", [])
  desk.publish(["snippet/a\nsecond", "snippet/a@de\ntheirs"])
  expect desk.send("PUT mine snippet/a@de\nmine")
    == "ERR outdated the source was changed in version 2, and snippet/a@de in version 2"
}

// ## Doing as the replies say
//
// A writer states a VERSION because a reply told her to, and the server then believes it. So the
// replies have to tell her of everything that it lets her overwrite.

// At first, snippet/a includes snippet/b, which its translations write out.
const ids: List<Text> = ["snippet/a", "snippet/a@de", "snippet/a@fr", "snippet/b"]

data Step { id: Text, is_removal: Bool }

// A release can't remove snippet/b while it's included.
fn any_step() -> Step {
  id = each(ids)
  Step { id, is_removal: id != "snippet/b" and each(false, true) }
}

fn Step.request(self, stated: Str, text: Str) -> Text {
  if @is_removal { "REMOVE r {@id}{stated}" } else { "PUT r {@id}{stated}\n{text}" }
}

// The live text of each of `ids`, or "" if it has none.
fn live_texts(edit desk: Desk) -> List<Text> {
  ids.map(id => "{desk.send("GET {id}").cut('\n').1 else ""}")
}

// Makes the edit, and makes it again with the newest version that a refusal or the preview names.
// Returns the words of all those replies.
fn edit_as_told(edit desk: Desk, step: Step) -> List<Text> {
  var told = List<Text>()
  for _ in 0..3 {
    newest = told.filter_map(word => word.to_int()).max()
    reply = desk.send(step.request(newest.map(it => " {it}") else "", "ann's"))
    advice = if reply == "OK" { desk.preview("r") } else { reply }
    told.append(advice.words().map(word => "{word.trim_suffix(",")}"))
  }

  told
}

test "a writer who does as the replies say overwrites nothing that they didn't name" {
  set_time_limit(120s)
  var desk = Desk {}
  desk.publish(["snippet/b\nfirst", "snippet/a\n" + `{{> b}}`, "snippet/a@de\nfirst"])
  desk.draft("r", [])
  seen = live_texts(edit desk)

  theirs = [any_step(), any_step()]
  for n, steps in theirs.chunks(each(1, 2)).list() {
    // Any of these may be refused, and then changes nothing.
    _ = desk.publish_as_bo(steps.map(step => step.request("", "bo's {n}")))
  }

  before = live_texts(edit desk)

  mine = any_step()
  told = edit_as_told(edit desk, mine)
  expect desk.commit("r").starts_with("OK ")
  after = live_texts(edit desk)
  for at, id in ids {
    expect after[at] == before[at] or before[at] == seen[at] or told.has(id)
  }

  // Doing as she's told does get her edit published, if it still has a source.
  if not mine.is_removal and after[0] != "" { expect after.has("ann's") }
}
