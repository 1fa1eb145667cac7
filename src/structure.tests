import ./desk { Desk }

fn preview_of(items: [Text]) -> Text {
  var desk = Desk {}
  desk.draft("r", items)
  desk.preview("r")
}

test "a snippet can't include itself, even if nothing uses it and nobody takes the branch" {
  expect preview_of(["snippet/a\n" + `{{> a}}`]) == "problem cycle a"
  expect preview_of([
    "snippet/a\n" + `{{> b}}`,
    "snippet/b\n" + `{{> c}}`,
    "snippet/c\n" + `{{if plan=none}}{{else}}{{> b}}{{end}}`,
  ]) == "problem cycle b c"
}

test "two ways to one snippet aren't a cycle" {
  expect preview_of(["snippet/a\n" + `{{> b}}{{> c}}`, "snippet/b\n" + `{{> c}}`, "snippet/c"])
    == ""
}

test "each missing item is reported once" {
  expect preview_of(["article/a\n" + `{{only x}}` + "\n" + `{{> y}}{{if not z}}{{> y}}{{end}}`])
    == """
      problem missing article/a condition/x
      problem missing article/a snippet/y
      problem missing article/a condition/z
      """
}

test "1,000 audiences may be declared" {
  var desk = Desk {}
  desk.draft("r", [])
  for n in 0..1_000 { expect desk.send("PUT r audience/tv.free.r{n}.en") == "OK" }
  expect not desk.send("PREVIEW r").contains("problem")
  expect desk.send("PUT r audience/tv.gold.us.en") == "OK"
  expect desk.send("PREVIEW r").ends_with("\nproblem too-many-audiences")
}
