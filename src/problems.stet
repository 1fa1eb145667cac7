// What keeps a release from being published. README.md explains each.
import ./items { ItemId }
import ./names { Name }

pub type Problem =
  | missing(user: ItemId, used: ItemId)
  | too_large(article: Name)
  | too_deep(article: Name)

pub Problem is Shown {
  fn text(self) -> Text {
    match self {
      :missing(user, used) => "missing {user} {used}"
      :too_large(article) => "too-large {article}"
      :too_deep(article) => "too-deep {article}"
    }
  }
}
