// A release whose preview is clean has to be published. This tries the fullest release of each
// kind, for each thing that a commit saves: texts, wordings, marks, links and mentions.
//
// It takes minutes, so the gate leaves it out. README.md says how to run it.
import server/listener
import /test/client { as_writer, Item, publish, with_server }
import /test/sites { long_name }

type Items = List<Item>

const texts_per_release = 255  // At nearly 64 KiB each, these fill a release.
const snippet_count = 8_000

fn short_name(n: Int) -> Text { n.to_radix(36, 3) }

fn many(count: Size, id: fn(Int) -> Text, text: Str) -> Items {
  List.filled_by(count, n => (id(n), "{text}"))
}

fn translations(count: Size, source: Str, text: Str) -> Items {
  many(count, n => "{source}@{long_name(n)}", text)
}

// Each translation is saved with its source's wording, and is then marked as stale.
fn wordings() -> List<Items> {
  [
    [("snippet/long", "x".repeat(65_535))],
    translations(texts_per_release, "snippet/long", ""),
    [("snippet/long", "")],
    translations(5_000, "snippet/long", "x".repeat(3_300)),
    [("snippet/long", "changed")],
  ]
}

// Each translation is saved with a chain of 5,000 snippets that it writes out, and is then marked.
fn snippets_written_out() -> List<Items> {
  chain: Items = List.filled_by(5_000, n => ("snippet/c{n}", "\{\{> c{n + 1}}}"))
  [
    [("snippet/c5000", "")],
    chain,
    translations(200, "snippet/c0", ""),
    [("snippet/c5000", "changed")],
  ]
}

// Every article gets 900 links, and then 900 others.
fn links() -> List<Items> {
  menus = [0, 900].map(first => List.filled_by(900, n => "[[{long_name(first + n)}]]").join("\n"))
  [
    [("audience/tv.free.us.en", ""), ("snippet/menu", "")],
    many(5_000, n => "article/{long_name(n)}", `{{> menu}}`),
    [("snippet/menu", menus[0])],
    [("snippet/menu", menus[1])],
  ]
}

// Two million mentions are added, and then removed.
fn mentions() -> List<Items> {
  snippets = many(snippet_count, n => "snippet/{short_name(n)}", "")
  includes = List.filled_by(snippet_count, n => "\{\{>{short_name(n)}}}").join("")
  source = "snippet/{long_name(0)}"
  [
    snippets[..4_000],
    snippets[4_000..] + [(source, "")],
    translations(texts_per_release, source, includes),
    translations(texts_per_release, source, ""),
  ]
}

fn publish_all(edit writer: listener.Connection) {
  for items in wordings() + snippets_written_out() + links() + mentions() {
    _ = publish(edit writer, items)
  }
}

fn main() {
  port = client.free_port()
  with_server(port, () => as_writer(port, publish_all))
}
