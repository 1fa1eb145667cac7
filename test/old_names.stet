// Gives 5,000 articles an old name each and one article 5,000 more, for 1,000 audiences. It then
// changes all of those pages at once, and tries to move the one again.
import server/listener
import ./client { as_writer, ask, check, draft, Item, publish, with_server }
import ./sites { footer, varied_audiences }

const article_count = 5_000

fn many(item: fn(Int) -> Item) -> List<Item> { List.filled_by(article_count, n => item(n)) }

fn add_old_names(edit writer: listener.Connection) {
  _ = publish(edit writer, varied_audiences() + [footer("Quit")])
  _ = publish(edit writer, many(n => ("article/a{n}", "Page {n}\n" + `{{> footer}}`)))
  _ = publish(edit writer, many(n => ("article/old-{n}", "\{\{moved a{n}}}")))
  _ = publish(edit writer, many(n => ("article/older-{n}", `{{moved a0}}`)))
  if publish(edit writer, [footer("Cancel")]) != 3 * article_count {
    panic("not every name changed")
  }
}

fn read_and_move_again(edit writer: listener.Connection) {
  for n in 0..article_count {
    check(edit writer, "READ old-{n} d0.p0.r0.l0", "OK 5\nPage {n}\nPress Cancel")
    check(edit writer, "READ older-{n} d1.p0.r0.l0", "OK 5\nPage 0\nTap Cancel")
  }

  draft(edit writer, "r", [("article/a0", `{{moved a1}}`)])
  if ask(edit writer, "PREVIEW r").count(line => line.starts_with("problem moved-twice ")) != 100 {
    panic("the preview doesn't list the first 100 old names")
  }
}

fn main() {
  port = client.free_port()
  with_server(port, () => as_writer(port, add_old_names))
  with_server(port, () => as_writer(port, read_and_move_again))
}
