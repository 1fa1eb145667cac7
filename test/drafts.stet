// Fetches and views each page of a release of 5,000 articles, as a tool would for translators.
import server/listener
import ./client { as_writer, check, draft, publish, with_server }

const article_count = 5_000

// Reading the whole release for each request takes over a minute.
const time_limit = 15s

fn source(n: Int) -> Text {
  "# Page {n}" + ("\n" + `{{if device=tv}}Press{{else}}Tap{{end}} Stop.`).repeat(20)
}

fn for_each_article(edit writer: listener.Connection, exchange: fn(Int) -> (Text, Text)) {
  start = Clock.monotonic()
  for n in 0..article_count {
    (request, expected) = exchange(n)
    check(edit writer, request, expected)
    if Clock.monotonic() - start > time_limit { panic("it took {time_limit} to get to {request}") }
  }
}

fn fetch_drafts(edit writer: listener.Connection) {
  _ = publish(edit writer, [("audience/tv.free.us.en", "")])
  draft(edit writer, "r", List.filled_by(article_count, n => ("article/a{n}", source(n))))
  for_each_article(edit writer, n => ("GET article/a{n} r", "OK 1\n{source(n)}"))
  for_each_article(edit writer, n => {
    ("VIEW r a{n} tv.free.us.en", "OK\n# Page {n}" + "\nPress Stop.".repeat(20))
  })
}

fn main() {
  port = client.free_port()
  with_server(port, () => as_writer(port, fetch_drafts))
}
