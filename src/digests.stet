// Gathers a release's distinct passages, each with who sees it on which pages, and ticks them off.
import ./audiences { Audience }
import ./comparison { Comparison }
import ./names { Name }
import ./pages { Change }
import ./passages { Group, Passage }
import ./rejection { Rejection }
import ./problems { Problem }
import ./releases { ReleaseId }
import ./state { Stamp, State }
import ./ticks { Ticks }

// Says of each of `everyone` whether they see a passage on some page.
type Viewers = List<Bool>

// A passage's position is one less than its number.
pub type Digest {
  pub readonly everyone: List<Audience>,
  passages: Map<Passage, Map<Viewers, List<Name>>> = Map(),
}

// Keeps just the first `limit` passages, since all of them may not fit in memory. It still walks
// every change, and fails with a Problem if something can't be expanded.
pub fn Digest.of(comparison: Comparison, limit: Int) -> Digest {
  var digest = Digest { everyone: comparison.everyone }
  for article in comparison.affected {
    (_, changes) = comparison.compare(article)
    digest.add_page(article, changes, limit)
  }

  digest
}

fn Digest.add_page(edit self, article: Name, changes: [Change], limit: Int) {
  var on_page = Map<Size, Viewers>()
  for change in changes {
    for position in @positions_of(passages.between(change.before, change.after), limit) {
      edit viewers = on_page.get_or_insert_by(position, () => List.filled(@everyone.size, false))
      for at in change.audiences { viewers[at] = true }
    }
  }

  for position, viewers in on_page {
    @passages.value_at(position).get_or_insert(viewers, []).push(article)
  }
}

// Adds the passages that are new while there's room, and returns where the digest has them.
fn Digest.positions_of(edit self, found: [Passage], limit: Int) -> Set<Size> {
  var positions = Set<Size>()
  for passage in found {
    if @passages.size < limit and not @passages.has(passage) { @passages[passage] = Map() }
    if @passages.position(passage) is some(position) { positions.add(position) }
  }

  positions
}

pub fn Digest.size(self) -> Size { @passages.size }

pub fn Digest.passage(self, position: Size) -> read Passage { @passages.key_at(position) }

// The groups come in order of their first page, and each one's pages and audiences are sorted.
pub fn Digest.groups(self, position: Size) -> List<Group> {
  @passages.value_at(position).map((viewers, pages) => Group { pages, audiences: @among(viewers) })
}

fn Digest.among(self, viewers: Viewers) -> List<Audience> {
  var found = List<Audience>()
  for at, audience in @everyone {
    if viewers[at] { found.push(audience) }
  }

  found
}

// ## Ticking

pub fn Digest.is_ticked(self, position: Size, ticks: Ticks) -> Bool {
  ticks.groups(@passage(position)) is some(ticked) and ticked == @groups(position)
}

// Some passages of the digest that `stamp` names, ready to be saved. Only `select` makes one.
pub type Selection {
  pub readonly release: ReleaseId,
  pub readonly stamp: Stamp,
  pub readonly ticks: Ticks,
}

// `first` and `last` are passages' numbers.
pub fn select(state: State, release: ReleaseId, stamp: Stamp, first: Int, last: Int) -> Selection {
  digest = Digest.of(Comparison.as_previewed(state, release, stamp), last) catch Problem(problem) {
    fail Rejection(:blocked, "{problem}")
  }

  Selection { release, stamp, ticks: digest.ticks_for(first, last) }
}

fn Digest.ticks_for(self, first: Int, last: Int) -> Ticks {
  if last < first { fail Rejection(:bad, "the last number is below the first") }
  if first < 1 or last > @size() { fail Rejection(:bad, "the digest has no such passage") }
  var ticks = Ticks()
  for position in first - 1..last { ticks.add(@passage(position), @groups(position)) }

  // Saving checks this too, but other writers would wait for that.
  ticks.check_room()
  ticks
}
