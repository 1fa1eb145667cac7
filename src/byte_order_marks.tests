// Texts with a byte order mark, which is invisible, as writers and readers meet them.
import ./desk { Desk }
import ./releases { ReleaseId }
import ./cancel_page { phone, tv }

const mark = "\u{feff}"

fn help_center() -> Desk {
  var desk = Desk {}
  desk.publish(["audience/{phone}", "audience/{tv}"])
  desk
}

test "PUT and AMEND drop the marks at the very start of a text" {
  var desk = help_center()
  (english, german) = (`# Cancel {#top}` + "\nTap Stop.", `# Ende {#top}`)
  desk.publish(["article/cancel\n{mark}{english}", "article/cancel@de\nEnde"])
  desk.draft("r", [])
  expect desk.send("{each("PUT", "AMEND")} r article/cancel@de\n{mark}{mark}{german}") == "OK"
  expect desk.commit("r").starts_with("OK 3\n")
  expect desk.send("GET article/cancel") == "OK 3\n{english}"
  expect desk.send("GET article/cancel@de") == "OK 3\n{german}"

  desk.draft("link", ["article/faq\nSee [[cancel#top]]."])
  expect desk.preview("link") == "page faq 1"
  desk.draft("back", ["article/cancel\n{english}"])
  expect desk.preview("back") == ""
}

test "a mark doesn't keep a first line from being an only line, a move or a condition" {
  var desk = help_center()
  desk.publish([
    "condition/paying\n{mark}plan=gold",
    "article/a\n{mark}" + `{{only paying}}` + "\nSecret",
    "article/b\n{mark}" + `{{moved a}}`,
  ])
  page = each("a", "b")
  expect desk.send("READ {page} {phone}") == "ERR missing no such page"
  expect desk.send("READ {page} {tv}") == "OK 2\nSecret"
}

test "a snippet's mark doesn't reach the middle of a page" {
  var desk = help_center()
  heading = `## Refunds {#refunds}`
  desk.publish(["snippet/s\n{mark}{heading}", "article/p\nTop\n" + `{{> s}}`])
  expect desk.send("READ p {phone}") == "OK 2\nTop\n{heading}"
}

test "a mark anywhere else is in every reply, even at the start of a page" {
  var desk = help_center()
  desk.draft("r", ["article/hi\n" + `{{if device=phone}}` + mark + `{{end}}Hi`])
  expect desk.send("VIEW r hi {phone}") == "OK\n{mark}Hi"
  stamp = desk.stamp("r")
  for command in ["CHANGES", "DIGEST"] {
    expect desk.send("{command} r {stamp}").contains("\n+{mark}Hi\n")
  }

  expect desk.commit("r") == "OK 2\npage hi 2"
  expect desk.send("READ hi {phone}") == "OK 2\n{mark}Hi"
}

test "a tag doesn't have its line to itself if a mark is beside it" {
  var desk = help_center()
  line: Text = each(`{{if device=phone}}` + mark, mark + `{{if device=phone}}`)
  desk.publish(["article/hi\nTop\n{line}\nHi\n" + `{{end}}`])
  expect desk.send("READ hi {phone}") == "OK 2\nTop\n{mark}\nHi"
}

test "a text that an earlier build saved with a mark keeps it" {
  var desk = help_center()
  desk.draft("r", [])
  desk.state.put(ReleaseId { writer: "ann", name: "r" }, :article("old"), "{mark}Old\n", none)
  expect desk.commit("r") == "OK 2\npage old 1"
  for request in ["GET article/old", "READ old {phone}"] {
    expect desk.send(request) == "OK 2\n{mark}Old"
  }

  desk.draft("r", ["article/old\nOld"])
  expect desk.digest("r").ends_with("\n-{mark}Old\n+Old")
}
