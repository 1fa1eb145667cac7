import ./commands
import ./desk { Desk }
import ./shorter_notice { on_phones, on_tvs }

test "a sentence that pages share is given once for each way that it reads" {
  var desk = shorter_notice.desk()
  stamp = desk.stamp("r")
  expect desk.send("CHANGES r {stamp}").count("\nchange ") == 8
  expect desk.send("DIGEST r {stamp}") == "OK end\n{on_phones}\n{on_tvs}"
}

test "a page that is added or removed is one passage, even with no lines" {
  var desk = shorter_notice.desk()
  desk.draft("other", ["article/e"])
  expect desk.send("REMOVE other article/c") == "OK"
  expect desk.digest("other") == """
    OK end
    passage 1 removed
    pages c
    audiences phone.gold.*.*
    -# C
    -Tap Cancel within 30 days.
    passage 2 removed
    pages c
    audiences tv.gold.*.*
    -# C
    -Press Cancel within 30 days.
    passage 3 added
    pages e
    audiences *.*.*.*
    """
}

test "passages are one wherever and however often they come, unless their kinds differ" {
  var desk = Desk {}
  desk.publish(["audience/tv.free.us.en", "article/a\nx\ny", "article/c\nz"])
  desk.draft("r", ["article/a\nnew\nx\nmore\ny\nnew", "article/b\nnew", "article/c\nz\nnew"])
  expect desk.digest("r") == """
    OK end
    passage 1 edited
    pages a c
    audiences *.*.*.*
    +new
    passage 2 edited
    pages a
    audiences *.*.*.*
    +more
    passage 3 added
    pages b
    audiences *.*.*.*
    +new
    """
}

test "a pattern speaks of the audiences that are declared live or in the release" {
  var desk = Desk {}
  desk.publish(["audience/tv.free.us.en", "article/a"])
  desk.draft("r", ["audience/car.free.us.de"])
  expect desk.send("REMOVE r audience/tv.free.us.en") == "OK"
  expect desk.digest("r") == """
    OK end
    passage 1 added
    pages a
    audiences car.*.*.de
    passage 2 removed
    pages a
    audiences tv.*.*.en
    """
}

test "a reply ends at 100 passages or 1 MiB, and each has its pages from the whole release" {
  (filler_size, batch_size) = each((0, 100), (15_000, 70))
  var desk = Desk {}
  desk.publish(["audience/tv.free.us.en"])
  desk.draft("r", [])
  for n in 101..=300 {
    for page in ["a{n}", "b{n}"] {
      expect desk.send("PUT r article/{page}\n{n}{"x".repeat(filler_size)}") == "OK"
    }
  }

  var cursor = desk.stamp("r"), number = 0
  while number < 200 {
    parts = desk.send("DIGEST r {cursor}").split_text("\npassage ").map(it => "{it}")
    expect parts.size - 1 == min(batch_size, 200 - number)
    for part in parts[1..] {
      number += 1
      expect part.starts_with("{number} added\npages a{number + 100} b{number + 100}\n")
    }

    cursor = parts[0].trim_prefix("OK ")
  }

  expect cursor == "end"
}

test "a cursor that is malformed or outdated is refused, and one past the end gives nothing" {
  var desk = shorter_notice.desk()
  stamp = desk.stamp("r")
  for cursor in ["1", "{stamp}/", "{stamp}/-1", "{stamp}/a/0", "{stamp}/{Int.max_value()}"] {
    expect desk.send("DIGEST r {cursor}").starts_with("ERR bad ")
  }

  expect desk.send("CHANGES r {stamp}/1") == "ERR bad bad cursor"
  expect desk.send("DIGEST r {stamp}/{each(2, 1 << 56)}") == "OK end"
  expect desk.send("PUT r snippet/unused") == "OK"
  expect desk.send("DIGEST r {stamp}/1").starts_with("ERR outdated ")
}

test "a page that can't be expanded blocks the digest, however late it comes" {
  var desk = shorter_notice.desk()
  for n in 0..150 { expect desk.send("PUT r article/n{n}\n{n}") == "OK" }
  for item in ["snippet/long\n" + "x".repeat(60_000), "article/z\n" + `{{> long}}`.repeat(5)] {
    expect desk.send("PUT r {item}") == "OK"
  }

  stamp = desk.stamp("r")
  expect desk.send("CHANGES r {stamp}").starts_with("OK ")
  expect desk.send("DIGEST r {stamp}") == "ERR blocked too-large z"
  expect desk.send("TICK r {stamp} 1") == "ERR blocked too-large z"
}

// ## Ticking

const both = "OK end\n{on_phones}\n{on_tvs}"

test "a ticked passage is left out, and ticks change no stamp and no other reply" {
  var desk = shorter_notice.desk()
  stamp = desk.stamp("r")
  replies = (desk.send("PREVIEW r"), desk.send("CHANGES r {stamp}"))
  for _ in 0..2 { expect desk.send("TICK r {stamp} 1") == "OK" }
  expect desk.send("DIGEST r {stamp}") == "OK end\n{on_tvs}"
  expect (desk.send("PREVIEW r"), desk.send("CHANGES r {stamp}")) == replies
  for _ in 0..2 { expect desk.send("UNTICK r") == "OK" }
  expect desk.send("DIGEST r {stamp}") == both
  expect desk.send("TICK r {stamp} 1") == "OK"
  expect desk.send("COMMIT r {stamp}") == "OK 2\npage a 4\npage b 2\npage c 2"
}

test "a tick outlasts another writer's commit, unless the passage then reaches another page" {
  var desk = shorter_notice.desk()
  stamp = desk.stamp("r")
  expect desk.send("TICK r {stamp} 1 2") == "OK"
  expect desk.publish_as_bo(["PUT r article/d\n# D"])
  expect desk.send("DIGEST r {stamp}").starts_with("ERR outdated ")
  expect desk.send("TICK r {stamp} 1").starts_with("ERR outdated ")
  expect desk.digest("r") == "OK end"

  expect desk.publish_as_bo(["PUT r article/d\n" + `{{only device=tv}}` + "\n" + `{{> cancel}}`])
  expect desk.digest("r") == "OK end\n{on_tvs.replace("pages a b", "pages a b d")}"
}

test "a passage that reaches a new audience is listed again, even in the same words" {
  var desk = shorter_notice.desk()
  expect desk.tick("r", "1 2") == "OK"
  expect desk.publish_as_bo(["PUT r audience/tv.gold.eu.en"])
  expect desk.digest("r") == "OK end\n{on_tvs}"
}

test "a passage that reaches less is listed again, and only its last tick counts" {
  var desk = shorter_notice.desk()
  expect desk.tick("r", "1 2") == "OK"
  expect desk.send(
    "PUT r article/b\n# B\n"
      + `{{if device=tv}}{{> cancel}}{{else}}Tap Cancel within 30 days.{{end}}`
  ) == "OK"
  expect desk.digest("r") == "OK end\n{on_phones.replace("pages a b", "pages a")}"
  expect desk.tick("r", "1") == "OK"
  expect desk.digest("r") == "OK end"
  expect desk.send("REVERT r article/b") == "OK"
  expect desk.digest("r") == "OK end\n{on_phones}"
}

test "ticks outlast edits, even while their passages are gone or have other numbers" {
  var desk = shorter_notice.desk()
  expect desk.tick("r", "1 2") == "OK"
  expect desk.send("PUT r snippet/days\n7 days") == "OK"
  expect desk.digest("r") == both.replace("14", "7")
  expect desk.send("PUT r snippet/days\n14 days") == "OK"
  expect desk.digest("r") == "OK end"

  lines = [
    `{{if device=tv or plan=gold}}# Aa{{else}}# A{{end}}`,
    `{{if plan=gold}}Gold{{else}}Free{{end}}`,
    `{{> cancel}}`,
  ]
  expect desk.send("PUT r article/a\n{lines.join("\n")}") == "OK"
  expect desk.digest("r") == """
    OK end
    passage 2 edited
    pages a
    audiences phone.gold.*.* tv.*.*.*
    -# A
    +# Aa
    """
}

test "a cursor outlasts TICK and UNTICK, and skips just what is ticked when it's used" {
  var desk = shorter_notice.desk()
  desk.draft("new", [])
  for n in 1..=250 {
    expect desk.send("PUT new article/n{n.zero_pad(3)}\nn{n.zero_pad(3)}") == "OK"
  }

  stamp = desk.stamp("new")
  expect desk.send("DIGEST new {stamp}") == "OK {stamp}/100{new_articles(1, 100)}"
  expect desk.send("TICK new {stamp} 1 150") == "OK"
  for cursor in [stamp, "{stamp}/100"] {
    expect desk.send("DIGEST new {cursor}") == "OK end{new_articles(151, 250)}"
  }

  expect desk.send("UNTICK new") == "OK"
  expect desk.send("TICK new {stamp} 101 120") == "OK"
  expect desk.send("DIGEST new {stamp}") == "OK {stamp}/100{new_articles(1, 100)}"
  expect desk.send("UNTICK new") == "OK"
  expect desk.send("DIGEST new {stamp}/100") == "OK {stamp}/200{new_articles(101, 200)}"
  expect desk.send("TICK new {stamp} 101 250") == "OK"
  expect desk.send("DIGEST new {stamp}") == "OK end{new_articles(1, 100)}"
}

fn new_articles(first: Int, last: Int) -> Text {
  var text = ""
  for n in first..=last {
    name = "n{n.zero_pad(3)}"
    text.add("\npassage {n} added\npages {name}\naudiences *.*.*.*\n+{name}")
  }

  text
}

test "a number that the digest doesn't have is refused, and nothing is ticked" {
  var desk = shorter_notice.desk()
  numbers = each("0", "3", "1 3", "2 1", "0 2", "-1", "x", "", "1 2 2", "1 9223372036854775807")
  expect desk.tick("r", numbers).starts_with("ERR bad ")
  expect desk.digest("r") == both
}

test "ticks are just their release's, and go with it" {
  var desk = shorter_notice.desk()
  expect desk.tick("r", "1 2") == "OK"
  for (writer, release) in [("bo", "r"), ("ann", "r2")] {
    desk.writer = writer
    desk.draft(release, ["snippet/days\n14 days"])
    expect desk.digest(release) == both
    expect desk.send("UNTICK {release}") == "OK"
  }

  expect desk.digest("r") == "OK end"
  if each(false, true) {
    expect desk.send("DISCARD r") == "OK"
  } else {
    expect desk.commit("r").starts_with("OK ")
    desk.publish(["snippet/days\n30 days"])
  }

  desk.draft("r", ["snippet/days\n14 days"])
  expect desk.digest("r") == both
}

test "a cycle blocks DIGEST and TICK, but a conflict and a broken link don't" {
  var desk = shorter_notice.desk()
  expect desk.publish_as_bo(["PUT r snippet/days\n30 days"])
  expect desk.send("PUT r article/d\n[[nowhere]]") == "OK"
  expect desk.preview("r").count("problem ") == 2
  expect desk.tick("r", "3") == "OK"
  expect desk.digest("r") == both

  expect desk.send("PUT r snippet/days\n" + `{{> cancel}}`) == "OK"
  expect desk.digest("r") == "ERR blocked cycle days cancel"
  expect desk.tick("r", "1") == "ERR blocked cycle days cancel"
  expect desk.send("UNTICK r") == "OK"
}

test "a TICK that doesn't fit ticks nothing, and ticks take none of the edits' room" {
  set_time_limit(120s)
  var desk = Desk {}
  desk.publish(["audience/tv.free.us.en"])
  desk.draft("r", ["snippet/long\n" + "x".repeat(60_000)])

  // 69 of these fit.
  for n in 10..80 {
    expect desk.send("PUT r article/a{n}\n{n}" + `{{> long}}`.repeat(4)) == "OK"
  }

  stamp = desk.stamp("r")
  expect desk.send("TICK r {stamp} 1 70").starts_with("ERR full ")
  expect desk.send("TICK r {stamp} 1 68") == "OK"
  expect desk.send("TICK r {stamp} 69 70") == "ERR full a release's ticks may take 16 MiB"
  expect desk.send("DIGEST r {stamp}").starts_with("OK end\npassage 69 added\n")
  expect desk.send("TICK r {stamp} 1 69") == "OK"
  expect desk.send("DIGEST r {stamp}").starts_with("OK end\npassage 70 added\n")

  expect desk.send("PUT r snippet/unused\n" + "x".repeat(15 << 20)) == "OK"
  expect desk.send("UNTICK r") == "OK"
  expect desk.tick("r", "70") == "OK"
}

test "a selection isn't saved once its stamp is outdated" {
  var desk = shorter_notice.desk()
  release = ReleaseId { writer: "ann", name: "r" }
  selection = select(desk.state, release, desk.state.stamp(release), 1, 2)
  expect desk.send("DISCARD r") == "OK"
  desk.draft("r", ["snippet/days\n14 days"])
  expect commands.tick(edit desk.state, selection) fails Rejection { code: :outdated, .. }
}
