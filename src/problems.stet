// What keeps a release from being published. README.md explains each.
import ./items { ItemId }
import ./names { Name }

pub const max_problems = 100  // How many one preview lists.

pub type Problem =
  | too_many_audiences
  | cycle(snippets: List<Name>)
  | missing(user: ItemId, used: ItemId)
  | too_large(article: Name)
  | too_deep(article: Name)

pub Problem is Shown {
  fn text(self) -> Text {
    match self {
      :too_many_audiences => "too-many-audiences"
      :cycle(snippets) => "cycle {snippets.join(" ")}"
      :missing(user, used) => "missing {user} {used}"
      :too_large(article) => "too-large {article}"
      :too_deep(article) => "too-deep {article}"
    }
  }
}
