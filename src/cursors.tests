import ./desk { Desk }

test "each distinct change is shown once, with the audiences that see it" {
  var desk = Desk {}
  desk.publish([
    "audience/phone.free.us.en",
    "audience/phone.gold.us.en",
    "audience/tv.free.us.en",
    "snippet/how\n" + `{{if device=tv}}Press{{else}}Tap{{end}} Quit.`,
    "article/cancel\nCanceling\n" + `{{> how}}`,
    "article/perks\nPerks",
  ])
  desk.draft("r", [
    "snippet/how\n" + `{{if device=tv}}Press{{else}}Tap{{end}} Cancel.`,
    "article/perks\n" + `{{only plan=gold}}` + "\nPerks",
    "article/remote\n" + `{{only device=tv}}` + "\nRemote",
  ])
  stamp = desk.stamp("r")
  expect desk.send("CHANGES r {stamp}") == """
    OK end
    change cancel edited
    audiences phone.free.us.en phone.gold.us.en
    @@ -1,2 +1,2 @@
     Canceling
    -Tap Quit.
    +Tap Cancel.
    change cancel edited
    audiences tv.free.us.en
    @@ -1,2 +1,2 @@
     Canceling
    -Press Quit.
    +Press Cancel.
    change perks removed
    audiences phone.free.us.en tv.free.us.en
    @@ -1 +0,0 @@
    -Perks
    change remote added
    audiences tv.free.us.en
    @@ -0,0 +1 @@
    +Remote
    """
}

// A release of 70 articles, each of which reads differently on three devices.
fn long_release(filler: Str) -> Desk {
  var desk = Desk {}
  desk.draft("r", [
    "audience/car.free.us.en",
    "audience/phone.free.us.en",
    "audience/tv.free.us.en",
    "snippet/s\n" + `{{if device=tv}}tv{{end}}{{if device=car}}car{{end}}` + filler,
  ])
  for n in 10..80 { expect desk.send("PUT r article/a{n}\n" + `{{> s}}`) == "OK" }
  desk
}

test "a cursor goes on in the middle of a page, and skips and repeats nothing" {
  (filler_size, batch_sizes) = each((0, [100, 100, 10]), (15_000, [70, 70, 70]))
  var desk = long_release("x".repeat(filler_size))
  var cursor = desk.stamp("r"), seen = Set<Text>()
  for expected_size in batch_sizes {
    reply = desk.send("CHANGES r {cursor}")
    changes = reply.split_text("\nchange ").list()
    expect changes[1..].count(change => seen.add(change.trim_end())) == expected_size
    expect changes.size == expected_size + 1
    cursor = changes[0].trim_prefix("OK ")
  }

  expect cursor == "end"
}

test "a cursor is refused once its preview is outdated" {
  var desk = long_release("")
  stamp = desk.stamp("r")
  expect desk.send("CHANGES r {stamp}").starts_with("OK {stamp}/a43/1\n")
  expect desk.send("PUT r snippet/s\nnew") == "OK"
  expect desk.send("CHANGES r {stamp}/a43/1").starts_with("ERR outdated ")
}

test "a release that can't be expanded has no changes to show" {
  var desk = Desk {}
  desk.draft("r", ["snippet/a\n" + `{{> a}}`])
  stamp = desk.stamp("r")
  expect desk.send("CHANGES r {stamp}") == "ERR blocked cycle a"
}
