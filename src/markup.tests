// Writes nodes with <name> for a snippet and (then|otherwise) for a choice.
fn shape(nodes: [Node]) -> Text {
  nodes
    .map(node => match node {
      :text(text) => text
      :include(name) => "<{name}>"
      :choice(_, then, otherwise) => "({shape(then)}|{shape(otherwise)})"
    })
    .join("")
}

fn lines(text: Str) -> Text { text.replace("/", "\n") }

test "tags are found among the text, and one on a line of its own leaves no blank line" {
  for (source, expected) in [
    ("", ""),
    (`é {{> a}}{{>b }} {#c} }}/`, `é <a><b> {#c} }}/`),
    (`  {{> a}}/`, "  <a>/"),
    (`a {{if x}}b{{else}}{{if y}}c{{end}}{{end}}./`, "a (b|(c|))./"),
    (`{{if x}}/a/  {{else}} /b/{{end}}/c/`, "(a/|b/)c/"),
    (`{{if x}}/{{if y}}/a/{{end}}/{{end}}`, "((a/|)|)"),
    (`{{if x}} {{end}}/`, "( |)/"),
    (`{{only x}}/{{if y}}/a/{{end}}/`, "(a/|)"),
  ] {
    expect shape(parse(lines(source)).nodes) == lines(expected)
  }
}

test "an only line isn't part of the wording" {
  source = lines(`{{only plan=gold}}/Hello/`)
  expect parse(source).only == Condition.parse("plan=gold")
  expect wording(source) == "Hello\n" and wording("Hello\n") == "Hello\n"
}

test "a moved line may have spaces just where an only line may" {
  blanks = ["", " ", "\t", "  "]
  (before, inner, gap) = (each(blanks), each(blanks), each(blanks))
  (last, after) = (each(blanks), each(blanks))
  line = "{before}\{\{{inner}TAG{gap}faq{last}}}{after}\n"
  is_allowed = parsed(line.replace("TAG", "only")) is not none
  expect is_allowed == (inner.is_empty() and gap.starts_with(" "))
  expect parsed(line.replace("TAG", "moved"))
    == if is_allowed { some(Document { moved_to: "faq" }) } else { none }
}

fn mistake_in(source: Str) -> Malformed? {
  _ = parse(source) catch mistake { return mistake }
  none
}

test "a mistake is reported with its line" {
  for (source, line, reason) in [
    (`a/{{> b/}}`, 2, "a tag isn't closed"),
    (`a/{{> B}}/`, 2, "bad tag"),
    (`{{if plan=}}{{end}}`, 1, "bad tag"),
    (`a/{{only x}}/`, 2, "bad tag"),
    (`{{only x y}}/`, 1, "bad condition"),
    (`a//{{end}}/`, 3, "there's no open if"),
    (`{{if x}}/a/`, 1, "an if needs its end"),
    (`{{if x}}/{{else}}/{{else}}/{{end}}`, 3, "an if needs its end"),
  ] {
    expect mistake_in(lines(source)) == Malformed { line, reason }
  }
}

test "ifs nest 16 deep" {
  expect parse(`{{if x}}`.repeat(16) + `{{end}}`.repeat(16)).nodes.size == 1
  expect parse(`{{if x}}`.repeat(17) + `{{end}}`.repeat(17)) fails Malformed { .. }
}

test "no mix of pieces makes the parser panic" (picks: List<u8>) {
  tags = [`{{if a}}`, `{{else}}`, `{{end}}`, `{{only a}}`, `{{moved a}}`, `{{>a}}`]
  pieces = tags[..] + [`{{`, `}}`, "\n", " ", "é"]
  _ = parse(picks.map(pick => pieces[pick % 11]).join("")) catch _ { return }
}
