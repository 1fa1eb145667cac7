// A site that is within the limits has to be previewed and digested, however its audiences differ.
// This gives 5,000 articles 200 texts each, with each kind of thing that a preview keeps for a
// page.
//
// It takes minutes, so the gate leaves it out. README.md says how to run it.
import server/listener
import /test/client { as_writer, ask, publish, stamp_of, with_server }

const article_count = 5_000
const region_count = 200

fn by_region(text: fn(Int) -> Text) -> Text {
  List.filled_by(region_count, n => "\{\{if region=r{n}}}{text(n)}\{\{end}}").join("")
}

fn footers() -> List<Text> {
  links = List.filled_by(40, n => "[[a{n}]]").join(" ")
  sections = List.filled_by(40, n => "# \{#s{n}}\n").join("")
  [
    links + by_region(n => "Call {n}."),
    sections + by_region(n => "Call {n}."),
    "\{\{if device!=d0}}{links}\{\{end}}" + by_region(n => "[[a{n}]]"),
    sections + by_region(n => "# \{#r{n}}"),
  ]
}

fn publish_all(edit writer: listener.Connection) {
  audiences: List<(Text, Text)> =
    List.filled_by(1_000, n => ("audience/d{n / region_count}.free.r{n % region_count}.en", ""))
  _ = publish(edit writer, audiences + [("snippet/footer", "")])
  _ = publish(edit writer, List.filled_by(article_count, n => ("article/a{n}", `{{> footer}}`)))

  for footer in footers() {
    if publish(edit writer, [("snippet/footer", footer)]) != article_count {
      panic("not every page changed")
    }
  }

  // A sentence that reads 200 ways can be ticked off whole.
  sentence = by_region(n => "Write to {n}.")
  for request in ["OPEN r", "PUT r snippet/footer\n{sentence}\n."] { _ = ask(edit writer, request) }
  stamp = stamp_of(edit writer, "r")
  _ = ask(edit writer, "TICK r {stamp} 1 {region_count}")
  if ask(edit writer, "DIGEST r {stamp}").size != 1 { panic("a passage isn't ticked") }
}

fn main() {
  port = client.free_port()
  with_server(port, memory: "2G", () => as_writer(port, publish_all))
}
