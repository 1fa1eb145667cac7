// Walks through a release's distinct changes, a batch at a time. A cursor holds all of the walk's
// state, so it costs the server nothing, and works on any connection until the preview is outdated.
import diff
import ./audiences { Audience }
import ./comparison { Comparison, Unsound }
import ./names { Name }
import ./pages { Change }
import ./passages { Kind, context_lines }
import ./releases { ReleaseId }
import ./state { Stamp, State }

// A batch ends once it has reached either of these.
const max_batch_changes = 100
const max_batch_size = 1 << 20

// The walk goes on from change number `index` of `article`. At the start, `article` is empty.
pub data Cursor { stamp: Stamp, article: Text = "", index: Int = 0 }

pub Cursor is Shown {
  fn text(self) -> Text { "{@stamp}/{@article}/{@index}" }
}

// `next` is none after the last change.
pub data Batch { text: Text, next: Cursor? }

// Fails with a Problem if the walk reaches something that can't be expanded.
pub fn next_batch(state: State, release: ReleaseId, cursor: Cursor) -> Batch {
  state.check_stamp(release, cursor.stamp)
  comparison = Comparison.of(state, release) catch Unsound(unsound) { fail unsound.problems[0] }
  batch_from(comparison, cursor)
}

fn batch_from(comparison: Comparison, cursor: Cursor) -> Batch {
  var text = "", count = 0
  for article in comparison.affected {
    if article < cursor.article { continue }
    (_, changes) = comparison.compare(article)
    for index, change in changes {
      if article == cursor.article and index < cursor.index { continue }
      if count == max_batch_changes or text.size >= max_batch_size {
        return Batch { text, next: Cursor { stamp: cursor.stamp, article, index } }
      }

      text.add(describe(article, change, comparison.audiences_at(change.audiences)))
      count += 1
    }
  }

  Batch { text, next: none }
}

fn describe(article: Name, change: Change, readers: [Audience]) -> Text {
  kind = Kind.of(change.before, change.after)
  hunks = diff.unified(change.before else "", change.after else "", context_lines).into_text()
    else panic("a diff is made of its texts' whole lines")
  "change {article} {kind.name}\naudiences {audiences.listing(readers)}\n{hunks}"
}
