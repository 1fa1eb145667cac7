// What keeps a release from being published. README.md explains each.
import ./audiences { Audience }
import ./items { ItemId }
import ./names { Name }
import ./outlines { Link }

pub const max_problems = 100  // How many one preview lists.

pub type Problem =
  | conflict(item: ItemId, version: Int)
  | too_many_audiences
  | cycle(snippets: List<Name>)
  | missing(user: ItemId, used: ItemId)
  | moved_twice(old_name: Name, new_name: Name)
  | too_large(article: Name)
  | too_deep(article: Name)
  | bad_link(article: Name, start: Text)
  | broken_link(article: Name, link: Link, audiences: List<Audience>)

pub Problem is Shown {
  fn text(self) -> Text {
    match self {
      :conflict(item, version) => "conflict {item} {version}"
      :too_many_audiences => "too-many-audiences"
      :cycle(snippets) => "cycle {snippets.join(" ")}"
      :missing(user, used) => "missing {user} {used}"
      :moved_twice(old_name, new_name) => "moved-twice {old_name} {new_name}"
      :too_large(article) => "too-large {article}"
      :too_deep(article) => "too-deep {article}"
      :bad_link(article, start) => "bad-link {article} {start}"
      :broken_link(article, link, stranded) =>
        "broken-link {article} {link} {audiences.listing(stranded)}"
    }
  }
}
