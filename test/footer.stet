// Publishes a footer that reads 200 ways, on 500 articles that have 40 links each. The server has
// 256 MB, so that this stands for ten times the articles under a preview's real limit.
import server/listener
import ./client { as_writer, publish, with_server }

const article_count = 500

fn publish_footer(edit writer: listener.Connection) {
  audiences: List<(Text, Text)> = List.filled_by(200, n => ("audience/tv.free.r{n}.en", ""))
  _ = publish(edit writer, audiences + [("snippet/footer", "")])

  links = List.filled_by(40, n => "[[a{n}]]").join(" ")
  _ = publish(edit writer, List.filled_by(article_count, n => {
    ("article/a{n}", "{links}\n" + `{{> footer}}`)
  }))

  footer = List.filled_by(200, n => "\{\{if region=r{n}}}Call {n}.\{\{end}}").join("")
  if publish(edit writer, [("snippet/footer", footer)]) != article_count {
    panic("not every page changed")
  }
}

fn main() {
  port = client.free_port()
  with_server(port, memory: "256M", () => as_writer(port, publish_footer))
}
