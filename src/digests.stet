// Gathers a release's distinct passages, each with who sees it on which pages, and ticks them off.
import ./audiences { Audience }
import ./comparison { Comparison }
import ./content { Content }
import ./meaning
import ./names { Name }
import ./pages { Change }
import ./passages { Group, Passage }
import ./problems { Problem }
import ./rejection { Rejection }
import ./releases { ReleaseId }
import ./state { Stamp, State }
import ./ticks { Ticks }
import ./windows { Cache, Window }

// Says of each of `everyone` whether they see a passage on some page.
type Viewers = List<Bool>

// A passage's position is one less than its number.
pub type Digest {
  pub readonly everyone: List<Audience>,
  passages: Map<Passage, Map<Viewers, List<Name>>> = Map(),
}

pub spec fn Digest.has(self, passage: Passage) -> Bool { @passages.has(passage) }

// Whether the digest has the passage on this page, for the audience at this position.
spec fn Digest.has_viewer(self, passage: Passage, article: Name, at: Int) -> Bool {
  opaque
  @passages.get(passage) is some(reach)
    and any viewers, pages in reach { viewers.get(at) == true and pages.has(article) }
}

pub spec fn Digest.shows(self, passage: Passage, article: Name, audience: Audience) -> Bool {
  opaque
  any at, it in @everyone { it == audience and @has_viewer(passage, article, at) }
}

// Whether the passage can't have been left out for lack of room.
spec fn Digest.has_room_for(self, passage: Passage, limit: Int) -> Bool {
  @has(passage) or @passages.size < limit
}

// Whether the passage is in the diff of what this audience is served, leaving out some whole lines
// that both texts begin or end with. That this is the whole texts' diff is only tested, in
// windows.tests, since the diff library doesn't promise it.
pub spec fn changes_for(
  live: Content,
  draft: Content,
  passage: Passage,
  article: Name,
  audience: Audience,
) -> Bool {
  opaque
  before = meaning.served(live, article, audience)
  after = meaning.served(draft, article, audience)
  before != after and Window.of(as_text(before), as_text(after)).passages().has(passage)
}

// To a proof, a page's bytes needn't make a Text. They do whenever the code can expand it.
spec fn as_text(page: List<u8>?) -> Text? {
  text = page else return none
  if is_utf8(text) and text.size <= Size.max_items() { text } else { none }
}

spec fn is_among(changes: [Change], passage: Passage, at: Int) -> Bool {
  any change in changes {
    change.audiences.has(at) and Window.of(change.before, change.after).passages().has(passage)
  }
}

// Keeps just the first `limit` passages, since all of them may not fit in memory. It still walks
// every change, and fails with a Problem if something can't be expanded.
pub fn Digest.of(comparison: Comparison, limit: Int) -> Digest {
  spec live = comparison.before.content
  spec draft = comparison.after.content
  claim if succeeds {
    every passage: Passage {
      if result.has(passage) or result.size() < limit {
        every article: Name {
          every audience: Audience {
            result.shows(passage, article, audience)
              == changes_for(live, draft, passage, article, audience)
          }
        }
      }
    }
  }

  var digest = Digest { everyone: comparison.everyone }, cache = Cache()
  for done, article in comparison.affected {
    invariant every passage: Passage {
      if digest.has_room_for(passage, limit) {
        every page: Name {
          every at, audience in comparison.everyone {
            digest.has_viewer(passage, page, at)
              == (comparison.affected[..done].has(page)
                and changes_for(live, draft, passage, page, audience))
          }
        }
      }
    }

    changes = changes_to(comparison, article)
    digest.add_page(article, changes, limit, edit cache)
  }

  digest
}

fn changes_to(comparison: Comparison, article: Name) -> List<Change> {
  claim if succeeds {
    every passage: Passage {
      every at, audience in comparison.everyone {
        is_among(result, passage, at) == changes_for(
          comparison.before.content, comparison.after.content, passage, article, audience,
        )
      }
    }
  }

  comparison.compare(article).1
}

fn Digest.add_page(edit self, article: Name, changes: [Change], limit: Int, edit cache: Cache) {
  claim @everyone == old @everyone
  claim every passage: Passage {
    if @has_room_for(passage, limit) {
      (old self).has_room_for(passage, limit) and every page: Name {
        every at in 0..@everyone.size {
          @has_viewer(passage, page, at)
            == ((old self).has_viewer(passage, page, at)
              or (page == article and is_among(changes, passage, at)))
        }
      }
    }
  }

  on_page = @viewers_of(changes, limit, edit cache)
  spec before = self
  for passage, viewers in on_page {
    invariant every other: Passage {
      @has(other) == before.has(other) and every page: Name {
        every at: Int {
          @has_viewer(other, page, at)
            == (before.has_viewer(other, page, at)
              or (page == article and not _rest.has(other) and views(on_page, other, at)))
        }
      }
    }

    @record_viewers(passage, article, viewers)
  }
}

spec fn views(on_page: Map<Passage, Viewers>, passage: Passage, at: Int) -> Bool {
  on_page.get(passage) is some(viewers) and viewers.get(at) == true
}

// Whether this is `before` with some passages added, which nobody sees yet.
spec fn Digest.only_admits_to(self, before: Digest, limit: Int) -> Bool {
  @everyone == before.everyone and every passage: Passage {
    (@has(passage) or not before.has(passage))
      and (before.has_room_for(passage, limit) or not @has_room_for(passage, limit))
      and every article: Name {
        every at: Int {
          @has_viewer(passage, article, at) == before.has_viewer(passage, article, at)
        }
      }
  }
}

// Who sees each of one page's passages, of those that the digest has room for.
fn Digest.viewers_of(
  edit self,
  changes: [Change],
  limit: Int,
  edit cache: Cache,
) -> Map<Passage, Viewers> {
  claim @only_admits_to(old self, limit)
  claim every passage, _ in result { @has(passage) }
  claim every passage: Passage {
    every at: Int {
      if @has_room_for(passage, limit) {
        views(result, passage, at) == is_among(changes, passage, at)
      }
    }
  }

  var on_page = Map<Passage, Viewers>()
  for done, change in changes {
    // So far, a passage's viewers are the audiences of the changes that have it.
    invariant every passage: Passage {
      every at: Int {
        if @has_room_for(passage, limit) {
          views(on_page, passage, at) == is_among(changes[..done], passage, at)
        }
      }
    }

    admitted = @admit(cache.passages(change.before, change.after), limit)
    add_viewers(edit on_page, admitted, change.audiences, @everyone.size)
  }

  on_page
}

// Adds the passages that are new while there's room, and returns those that the digest then has.
fn Digest.admit(edit self, found: [Passage], limit: Int) -> Set<Passage> {
  claim @only_admits_to(old self, limit)
  claim every passage in result { @has(passage) }
  claim every passage: Passage {
    if @has_room_for(passage, limit) { result.has(passage) == found.has(passage) }
  }

  var admitted = Set<Passage>()
  for done, passage in found {
    invariant @only_admits_to(old self, limit)
    invariant every it in admitted { @has(it) }
    invariant every it: Passage {
      if @has_room_for(it, limit) { admitted.has(it) == found[..done].has(it) }
    }

    if @passages.size < limit and not @passages.has(passage) { @passages[passage] = Map() }
    if @passages.has(passage) { admitted.add(passage) }
  }

  admitted
}

fn add_viewers(
  edit on_page: Map<Passage, Viewers>,
  found: Set<Passage>,
  audiences: [Int],
  count: Size,
) {
  claim every passage, _ in on_page { (old on_page).has(passage) or found.has(passage) }
  claim every passage: Passage {
    every at: Int {
      views(on_page, passage, at)
        == (views(old on_page, passage, at) or (found.has(passage) and audiences.has(at)))
    }
  }

  for passage in found {
    invariant every it, _ in on_page { (old on_page).has(it) or found.has(it) }
    invariant every it: Passage {
      every at: Int {
        views(on_page, it, at)
          == (views(old on_page, it, at)
            or (found.has(it) and not _rest.has(it) and audiences.has(at)))
      }
    }

    set_flags(edit on_page.get_or_insert_by(passage, () => List.filled(count, false)), audiences)
  }
}

fn set_flags(edit viewers: Viewers, audiences: [Int]) {
  claim every at: Int {
    (viewers.get(at) == true) == ((old viewers).get(at) == true or audiences.has(at))
  }

  for at in audiences { viewers[at] = true }
}

fn Digest.record_viewers(edit self, passage: Passage, article: Name, viewers: Viewers) {
  proved require @has(passage)
  claim @everyone == old @everyone and @passages.size == old @passages.size
  claim every other: Passage {
    @has(other) == (old self).has(other) and every page: Name {
      every at: Int {
        @has_viewer(other, page, at)
          == ((old self).has_viewer(other, page, at)
            or (other == passage and page == article and viewers.get(at) == true))
      }
    }
  }

  @passages[passage].get_or_insert(viewers, []).push(article)
}

pub fn Digest.size(self) -> Size { @passages.size }

pub fn Digest.passage(self, position: Size) -> read Passage { @passages.key_at(position) }

// The groups come in order of their first page, and each one's pages and audiences are sorted.
pub fn Digest.groups(self, position: Size) -> List<Group> {
  claim every article: Name {
    every audience: Audience {
      passages.reaches(result, article, audience) == @shows(@passage(position), article, audience)
    }
  }

  @passages.value_at(position).map((viewers, pages) => Group { pages, audiences: @among(viewers) })
}

fn Digest.among(self, viewers: Viewers) -> List<Audience> {
  claim every audience: Audience {
    result.has(audience) == any at, it in @everyone { it == audience and viewers.get(at) == true }
  }

  var found = List<Audience>()
  for at, audience in @everyone {
    if viewers[at] { found.push(audience) }
  }

  found
}

// ## Ticking

pub fn Digest.is_ticked(self, position: Size, ticks: Ticks) -> Bool {
  claim if result {
    ticks.has(@passage(position)) and @agrees_with(ticks, @passage(position))
  }

  ticks.groups(@passage(position)) is some(ticked) and ticked == @groups(position)
}

spec fn Digest.agrees_with(self, ticks: Ticks, passage: Passage) -> Bool {
  every article: Name {
    every audience: Audience {
      @shows(passage, article, audience) == ticks.cover(passage, article, audience)
    }
  }
}

// Some passages of the digest that `stamp` names, ready to be saved. Only `select` makes one.
pub type Selection {
  pub readonly release: ReleaseId,
  pub readonly stamp: Stamp,
  pub readonly ticks: Ticks,
  pub readonly draft: ProofOnly<Content>,
}

// `first` and `last` are passages' numbers.
pub fn select(state: State, release: ReleaseId, stamp: Stamp, first: Int, last: Int) -> Selection {
  claim if succeeds {
    result.release == release
      and result.stamp == stamp
      and state.has_stamp(release, stamp)
      and state.has_draft(release, result.draft)
  }

  claim if succeeds {
    every passage: Passage {
      if result.ticks.has(passage) {
        is_just_what_changes(result.ticks, passage, state.live, result.draft)
      }
    }
  }

  {
    comparison = Comparison.as_previewed(state, release, stamp)
    ticks = Digest.of(comparison, last).ticks_for(first, last)
    Selection { release, stamp, ticks, draft: proof_only(comparison.after.content) }
  } catch Problem(problem) {
    fail Rejection(:blocked, "{problem}")
  }
}

// Whether a passage's tick has exactly the pages and audiences for which that passage changes.
pub spec fn is_just_what_changes(
  ticks: Ticks,
  passage: Passage,
  live: Content,
  draft: Content,
) -> Bool {
  every article: Name {
    every audience: Audience {
      ticks.cover(passage, article, audience)
        == changes_for(live, draft, passage, article, audience)
    }
  }
}

fn Digest.ticks_for(self, first: Int, last: Int) -> Ticks {
  claim if succeeds {
    1 <= first <= last <= @size() and every passage: Passage {
      result.has(passage) == (any at in first - 1..last { @passage(at) == passage })
        and (if result.has(passage) { @has(passage) and @agrees_with(result, passage) })
    }
  }

  if last < first { fail Rejection(:bad, "the last number is below the first") }
  if first < 1 or last > @size() { fail Rejection(:bad, "the digest has no such passage") }
  var ticks = Ticks()
  for position in first - 1..last {
    invariant every passage: Passage {
      ticks.has(passage) == (any at in first - 1..position { @passage(at) == passage })
        and (if ticks.has(passage) { @has(passage) and @agrees_with(ticks, passage) })
    }

    ticks.add(@passage(position), @groups(position))
  }

  // Saving checks this too, but other writers would wait for that.
  ticks.check_room()
  ticks
}
