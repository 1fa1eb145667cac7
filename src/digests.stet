// Gathers a release's distinct passages, each with who sees it on which pages.
import ./audiences { Audience }
import ./comparison { Comparison }
import ./names { Name }
import ./pages { Change }
import ./passages { Group, Passage }

// Says of each of `everyone` whether they see a passage on some page.
type Viewers = List<Bool>

// A passage's position is one less than its number.
pub type Digest {
  pub readonly everyone: List<Audience>,
  passages: Map<Passage, Map<Viewers, List<Name>>> = Map(),
}

// Keeps just the first `limit` passages, since all of them may not fit in memory. It still walks
// every change, and fails with a Problem if something can't be expanded.
pub fn Digest.of(comparison: Comparison, limit: Int) -> Digest {
  var digest = Digest { everyone: comparison.everyone }
  for article in comparison.affected {
    (_, changes) = comparison.compare(article)
    digest.add_page(article, changes, limit)
  }

  digest
}

fn Digest.add_page(edit self, article: Name, changes: [Change], limit: Int) {
  var on_page = Map<Size, Viewers>()
  for change in changes {
    for position in @positions_of(passages.between(change.before, change.after), limit) {
      edit viewers = on_page.get_or_insert_by(position, () => List.filled(@everyone.size, false))
      for at in change.audiences { viewers[at] = true }
    }
  }

  for position, viewers in on_page {
    @passages.value_at(position).get_or_insert(viewers, []).push(article)
  }
}

// Adds the passages that are new while there's room, and returns where the digest has them.
fn Digest.positions_of(edit self, found: [Passage], limit: Int) -> Set<Size> {
  var positions = Set<Size>()
  for passage in found {
    if @passages.size < limit and not @passages.has(passage) { @passages[passage] = Map() }
    if @passages.position(passage) is some(position) { positions.add(position) }
  }

  positions
}

pub fn Digest.size(self) -> Size { @passages.size }

pub fn Digest.passage(self, position: Size) -> read Passage { @passages.key_at(position) }

// The groups come in order of their first page, and each one's pages and audiences are sorted.
pub fn Digest.groups(self, position: Size) -> List<Group> {
  @passages.value_at(position).map((viewers, pages) => Group { pages, audiences: @among(viewers) })
}

fn Digest.among(self, viewers: Viewers) -> List<Audience> {
  var found = List<Audience>()
  for at, audience in @everyone {
    if viewers[at] { found.push(audience) }
  }

  found
}
