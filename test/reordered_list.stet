// Reverses a list of 240 lines that 500 articles include, below a line that reads 200 ways. That's
// 100,000 changes, and two passages. It then reorders lists in other ways, and in other places.
import random
import server/listener
import ./client { as_writer, ask, check, draft, Item, publish, stamp_of, with_server }
import ./sites { regional_audiences, regional_line }

const article_count = 500

// It's to be about 2 at most, and this allows for other scripts that run at the same time. Working
// out each change's diff makes it over 6.
const max_ratio = 3

fn countries() -> List<Text> { List.filled_by(240, n => "- Country {n}") }

fn build_site(edit writer: listener.Connection) {
  _ = publish(
    edit writer,
    regional_audiences()
      + [("snippet/head", regional_line()), ("snippet/list", countries().join("\n"))],
  )
  _ = publish(edit writer, List.filled_by(article_count, n => {
    ("article/a{n}", "# Page {n}\n" + `{{> head}}` + "\n" + `{{> list}}`)
  }))
}

fn time_of(edit writer: listener.Connection, request: Str) -> Duration {
  start = Clock.monotonic()
  _ = ask(edit writer, request)
  Clock.monotonic() - start
}

// Any try may be slowed by the rest of the machine, so one that's quick enough will do.
fn check_time(edit writer: listener.Connection, request: Str) {
  for _ in 0..3 {
    preview = time_of(edit writer, "PREVIEW r")
    if time_of(edit writer, request) <= preview * max_ratio { return }
  }

  panic("{request} takes much longer than the preview")
}

fn reverse_the_list(edit writer: listener.Connection) {
  build_site(edit writer)
  draft(edit writer, "r", [("snippet/list", countries().reversed().join("\n"))])
  stamp = stamp_of(edit writer, "r")
  reach = "pages {List.filled_by(article_count, n => "a{n}").sorted().join(" ")}\naudiences *.*.*.*"
  moved = countries()[..239]
  check(
    edit writer,
    "DIGEST r {stamp}",
    [
      "OK end",
      "passage 1 edited\n{reach}\n-{moved.join("\n-")}",
      "passage 2 edited\n{reach}\n+{moved.reversed().join("\n+")}",
    ].join("\n"),
  )
  for request in ["DIGEST r {stamp}", "TICK r {stamp} 1 2"] { check_time(edit writer, request) }
  _ = ask(edit writer, "DISCARD r")
}

// Each list has 50 articles of its own, whose `layout` has LIST in its place.
fn try_list(
  edit writer: listener.Connection,
  name: Str,
  layout: Str,
  before: [Text],
  after: [Text],
) {
  source = layout.replace("HEAD", `{{> head}}`).replace("LIST", "\{\{> {name}}}")
  articles: List<Item> = List.filled_by(
    50,
    n => ("article/{name}-{n}", "# Page {n}\n{source}\nThank you.\nEnd of page {n}."),
  )
  _ = publish(edit writer, articles + [("snippet/{name}", before.join("\n"))])
  draft(edit writer, "r", [("snippet/{name}", after.join("\n"))])
  stamp = stamp_of(edit writer, "r")
  check_time(edit writer, "DIGEST r {stamp}")
  _ = ask(edit writer, "DISCARD r")
}

fn reorder_other_lists(edit writer: listener.Connection) {
  var shuffled = countries(), rng = random.new(1)
  rng.shuffle(edit shuffled)
  orders = [shuffled, countries().sorted(), countries()[120..] + countries()[..120]]
  for i, layout in ["HEAD\nLIST", "Countries:\nLIST\nHEAD", "HEAD\n\nLIST\n\nHEAD"] {
    for j, list in orders {
      try_list(edit writer, "list-{i}-{j}", layout, countries(), list)
    }
  }

  paragraphs = countries().map(line => "{line}\n")
  try_list(edit writer, "spaced", "HEAD\n\nLIST", paragraphs, paragraphs.reversed())
}

fn main() {
  port = client.free_port()
  with_server(port, () => {
    as_writer(port, reverse_the_list)
    as_writer(port, reorder_other_lists)
  })
}
