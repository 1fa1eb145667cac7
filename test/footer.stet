// Publishes a footer that reads 200 ways, on 500 articles that have 40 links each. The server has
// 256 MB, so that this stands for ten times the articles under a preview's real limit.
import server/listener
import ./client { as_writer, Item, publish, with_server }
import ./sites { region_count, regional_line }

const article_count = 500

fn publish_footer(edit writer: listener.Connection) {
  audiences: List<Item> = List.filled_by(region_count, n => ("audience/tv.free.r{n}.en", ""))
  _ = publish(edit writer, audiences + [("snippet/footer", "")])

  links = List.filled_by(40, n => "[[a{n}]]").join(" ")
  _ = publish(edit writer, List.filled_by(article_count, n => {
    ("article/a{n}", "{links}\n" + `{{> footer}}`)
  }))

  if publish(edit writer, [("snippet/footer", regional_line())]) != article_count {
    panic("not every page changed")
  }
}

fn main() {
  port = client.free_port()
  with_server(port, memory: "256M", () => as_writer(port, publish_footer))
}
