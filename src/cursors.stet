// Walks through a release's distinct changes, or its digest, a batch at a time. A cursor holds all
// of the walk's state, so it costs the server nothing, and works on any connection until the
// preview is outdated.
import diff
import ./audiences { Audience }
import ./comparison { Comparison }
import ./digests { Digest }
import ./names { Name }
import ./pages { Change }
import ./passages { Kind, context_lines }
import ./patterns
import ./releases { ReleaseId }
import ./state { Stamp, State }
import ./ticks { Ticks }

// A batch ends once it has reached either of these.
const max_batch_count = 100
const max_batch_size = 1 << 20

// `next` is none after the last change or passage.
pub data Batch<Next> { text: Text, next: Next? }

// ## CHANGES

// The walk goes on from change number `index` of `article`. At the start, `article` is empty.
pub data ChangesCursor { stamp: Stamp, article: Text = "", index: Int = 0 }

pub ChangesCursor is Shown {
  fn text(self) -> Text { "{@stamp}/{@article}/{@index}" }
}

// Fails with a Problem if the walk reaches something that can't be expanded.
pub fn next_changes(
  state: State,
  release: ReleaseId,
  cursor: ChangesCursor,
) -> Batch<ChangesCursor> {
  changes_from(Comparison.as_previewed(state, release, cursor.stamp), cursor)
}

fn changes_from(comparison: Comparison, cursor: ChangesCursor) -> Batch<ChangesCursor> {
  var text = "", count = 0
  for article in comparison.affected {
    if article < cursor.article { continue }
    (_, changes) = comparison.compare(article)
    for index, change in changes {
      if article == cursor.article and index < cursor.index { continue }
      if count == max_batch_count or text.size >= max_batch_size {
        return Batch { text, next: ChangesCursor { stamp: cursor.stamp, article, index } }
      }

      text.add(describe_change(article, change, comparison.audiences_at(change.audiences)))
      count += 1
    }
  }

  Batch { text, next: none }
}

fn describe_change(article: Name, change: Change, readers: [Audience]) -> Text {
  kind = Kind.of(change.before, change.after)
  hunks = diff.unified(change.before else "", change.after else "", context_lines).into_text()
    else panic("a diff is made of its texts' whole lines")
  "change {article} {kind.name}\naudiences {audiences.listing(readers)}\n{hunks}"
}

// ## DIGEST

// The walk goes on with the passages whose numbers are above `after`.
pub data DigestCursor { stamp: Stamp, after: Size = 0 }

pub DigestCursor is Shown {
  fn text(self) -> Text { "{@stamp}/{@after}" }
}

// Fails with a Problem if anything in the release can't be expanded.
pub fn next_passages(
  state: State,
  release: ReleaseId,
  cursor: DigestCursor,
) -> Batch<DigestCursor> {
  comparison = Comparison.as_previewed(state, release, cursor.stamp)
  passages_from(comparison, state.releases.ticks_of(release), cursor)
}

fn passages_from(
  comparison: Comparison,
  ticks: Ticks,
  cursor: DigestCursor,
) -> Batch<DigestCursor> {
  // A tick hides one passage at most, and one more than a batch shows whether it's the last.
  digest = Digest.of(comparison, cursor.after + ticks.count() + max_batch_count + 1)
  var text = "", count = 0, after = cursor.after
  for position in cursor.after..digest.size() {
    if digest.is_ticked(position, ticks) { continue }
    if count == max_batch_count or text.size >= max_batch_size {
      return Batch { text, next: DigestCursor { stamp: cursor.stamp, after } }
    }

    text.add(describe_passage(digest, position))
    count += 1
    after = position + 1
  }

  Batch { text, next: none }
}

fn describe_passage(digest: Digest, position: Size) -> Text {
  passage = digest.passage(position)
  var text = "passage {position + 1} {passage.kind.name}\n"
  for group in digest.groups(position) {
    text.add("pages {group.pages.join(" ")}\n")
    text.add("audiences {patterns.listing(group.audiences, digest.everyone)}\n")
  }

  text + passage.marked_lines()
}
