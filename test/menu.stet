// Publishes a menu of 250 links that 5,000 articles include. The release is one small edit, but its
// commit saves 80 MB of links.
import server/listener
import ./client { as_writer, Item, publish, with_server }
import ./sites { long_name }

const article_count = 5_000

fn publish_menu(edit writer: listener.Connection) {
  _ = publish(edit writer, [("audience/tv.free.us.en", ""), ("snippet/menu", "")])
  articles: List<Item> =
    List.filled_by(article_count, n => ("article/{long_name(n)}", `{{> menu}}`))
  _ = publish(edit writer, articles)

  menu = List.filled_by(250, n => "[[{long_name(n)}]]").join("\n")
  if publish(edit writer, [("snippet/menu", menu)]) != article_count {
    panic("not every page changed")
  }
}

fn main() {
  port = client.free_port()
  with_server(port, () => as_writer(port, publish_menu))
}
