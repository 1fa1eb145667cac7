// A site that is within the limits has to be previewed and digested, however its audiences differ.
// This gives 5,000 articles 200 texts each, with each kind of thing that a preview keeps for a
// page.
//
// It takes minutes, so the gate leaves it out. README.md says how to run it.
import server/listener
import /test/client { as_writer, ask, draft, publish, stamp_of, with_server }
import /test/sites { by_region, region_count, regional_audiences, regional_line }

const article_count = 5_000

fn footers() -> List<Text> {
  links = List.filled_by(40, n => "[[a{n}]]").join(" ")
  sections = List.filled_by(40, n => "# \{#s{n}}\n").join("")
  [
    links + regional_line(),
    sections + regional_line(),
    "\{\{if device!=d0}}{links}\{\{end}}" + by_region(n => "[[a{n}]]"),
    sections + by_region(n => "# \{#r{n}}"),
  ]
}

fn publish_all(edit writer: listener.Connection) {
  _ = publish(edit writer, regional_audiences() + [("snippet/footer", "")])
  _ = publish(edit writer, List.filled_by(article_count, n => ("article/a{n}", `{{> footer}}`)))

  for footer in footers() {
    if publish(edit writer, [("snippet/footer", footer)]) != article_count {
      panic("not every page changed")
    }
  }

  // A sentence that reads 200 ways can be ticked off whole.
  draft(edit writer, "r", [("snippet/footer", by_region(n => "Write to {n}."))])
  stamp = stamp_of(edit writer, "r")
  _ = ask(edit writer, "TICK r {stamp} 1 {region_count}")
  if ask(edit writer, "DIGEST r {stamp}").size != 1 { panic("a passage isn't ticked") }
}

fn main() {
  port = client.free_port()
  with_server(port, memory: "2G", () => as_writer(port, publish_all))
}
