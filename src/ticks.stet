// The passages that a writer has read in one release, each with who saw it where when it was
// ticked.
import server/store
import ./audiences { Audience }
import ./names { Name }
import ./passages { Group, Passage }
import ./rejection { Rejection }

const max_ticks_size = 16 << 20

// What a group counts for, apart from its lists.
const group_size = 64

pub const ticks_are_full: Rejection =
  Rejection(:full, "a release's ticks may take {max_ticks_size >> 20} MiB")

// A Group, as the positions of its two lists.
data StoredGroup { pages: Size, audiences: Size }

// Many passages reach the same pages or the same audiences, so each list is kept once. Audiences
// are kept by name, since a pattern could come to match one that is declared later.
pub type Ticks {
  page_lists: Set<List<Name>> = Set(),
  audience_lists: Set<List<Audience>> = Set(),
  passages: Map<Passage, List<StoredGroup>> = Map(),
}
  claim every _, groups in @passages {
    every group in groups {
      group.pages < @page_lists.size and group.audiences < @audience_lists.size
    }
  }

pub Ticks is store.Row

pub spec fn Ticks.has(self, passage: Passage) -> Bool { @passages.has(passage) }

// Whether this audience saw the passage on this page when it was last ticked.
pub spec fn Ticks.cover(self, passage: Passage, article: Name, audience: Audience) -> Bool {
  opaque
  @passages.get(passage) is some(groups) and any group in groups {
    @page_lists.key_at(group.pages).has(article)
      and @audience_lists.key_at(group.audiences).has(audience)
  }
}

// Whether the two say the same of a passage.
pub spec fn Ticks.agree_on(self, passage: Passage, other: Ticks) -> Bool {
  @has(passage) == other.has(passage) and every article: Name {
    every audience: Audience {
      @cover(passage, article, audience) == other.cover(passage, article, audience)
    }
  }
}

pub fn Ticks.new() -> Ticks { Ticks {} }

pub fn Ticks.count(self) -> Size { @passages.size }

// Who saw a passage where when it was last ticked, or none if it never was.
pub fn Ticks.groups(self, passage: Passage) -> List<Group>? {
  claim (result is not none) == @has(passage)
  claim if result is some(groups) {
    every article: Name {
      every audience: Audience {
        passages.reaches(groups, article, audience) == @cover(passage, article, audience)
      }
    }
  }

  (try @passages.get(passage)).map(stored => Group {
    pages: @page_lists.key_at(stored.pages),
    audiences: @audience_lists.key_at(stored.audiences),
  })
}

pub fn Ticks.add(edit self, passage: Passage, groups: [Group]) {
  claim @has(passage) and every article: Name {
    every audience: Audience {
      @cover(passage, article, audience) == passages.reaches(groups, article, audience)
    }
  }

  claim every other: Passage { other == passage or @agree_on(other, old self) }

  var stored = List<StoredGroup>()
  for done, group in groups {
    invariant @only_adds_lists_to(old self)
    invariant stored.size == done and every at, it in stored {
      is_at(@page_lists, it.pages, groups[at].pages)
        and is_at(@audience_lists, it.audiences, groups[at].audiences)
    }

    stored.push(StoredGroup {
      pages: keep(edit @page_lists, group.pages),
      audiences: keep(edit @audience_lists, group.audiences),
    })
  }

  @passages[passage] = stored
}

// Adds the earlier ticks of other passages, and so leaves behind the lists that none still needs.
// Other writers wait for this, so it looks each list up just once.
pub fn Ticks.add_earlier(edit self, earlier: Ticks) {
  claim every passage: Passage {
    @agree_on(passage, if (old self).has(passage) { old self } else { earlier })
  }

  var positions = NewPositions {}
  for passage, _ in earlier.passages {
    invariant every other: Passage {
      if (old self).has(other) or _rest.has(other) {
        @agree_on(other, old self)
      } else {
        @agree_on(other, earlier)
      }
    }

    if not @passages.has(passage) { @copy_tick(passage, earlier, edit positions) }
  }
}

// The new position of each list that has been copied from the earlier ticks.
data NewPositions { pages: Map<Size, Size> = Map(), audiences: Map<Size, Size> = Map() }

fn Ticks.copy_tick(edit self, passage: Passage, earlier: Ticks, edit positions: NewPositions) {
  proved require earlier.has(passage), positions.are_right_for(earlier, self)
  claim positions.are_right_for(earlier, self) and @agree_on(passage, earlier)
  claim every other: Passage { other == passage or @agree_on(other, old self) }

  groups = earlier.passages[passage]
  var stored = List<StoredGroup>()
  for done, group in groups {
    invariant @only_adds_lists_to(old self) and positions.are_right_for(earlier, self)
    invariant stored.size == done and every at, it in stored {
      is_at(@page_lists, it.pages, earlier.page_lists.key_at(groups[at].pages))
        and is_at(
          @audience_lists,
          it.audiences,
          earlier.audience_lists.key_at(groups[at].audiences),
        )
    }

    stored.push(StoredGroup {
      pages: copy_list(earlier.page_lists, group.pages, edit @page_lists, edit positions.pages),
      audiences: copy_list(
        earlier.audience_lists,
        group.audiences,
        edit @audience_lists,
        edit positions.audiences,
      ),
    })
  }

  @passages[passage] = stored
}

// Returns the list's position.
fn keep<T: Key + Copy + Owned>(edit lists: Set<T>, list: T) -> Size {
  claim is_at(lists, result, list) and only_adds_to(lists, old lists)

  if lists.position(list) is some(position) { return position }
  lists.add(list)
  lists.size - 1
}

// Returns the position of the copy, which is only made once.
fn copy_list<T: Key + Copy + Owned>(
  from: Set<T>,
  position: Size,
  edit to: Set<T>,
  edit positions: Map<Size, Size>,
) -> Size {
  proved require position < from.size, are_copied(positions, from, to)
  claim is_at(to, result, from.key_at(position)) and only_adds_to(to, old to)
  claim are_copied(positions, from, to)

  if positions.get(position) is some(new_position) { return new_position }
  new_position = keep(edit to, from.key_at(position))
  positions[position] = new_position
  new_position
}

// README.md says how they're counted.
pub fn Ticks.check_room(self) {
  var size = 0
  for passage, groups in @passages {
    size += passage.removed.size + passage.added.size + groups.size * group_size
  }

  for names in @page_lists { size += names.sum(name => name.size + 1) }
  for readers in @audience_lists { size += readers.sum(audience => "{audience}".size + 1) }
  if size > max_ticks_size { fail ticks_are_full }
}

// ## For proofs

spec fn is_at<T: Key>(lists: Set<T>, position: Size, list: T) -> Bool {
  position < lists.size and lists.key_at(position) == list
}

spec fn only_adds_to<T: Key>(lists: Set<T>, before: Set<T>) -> Bool {
  before.size <= lists.size and every at in 0..before.size { lists.key_at(at) == before.key_at(at) }
}

spec fn Ticks.only_adds_lists_to(self, before: Ticks) -> Bool {
  identical(@passages, before.passages)
    and only_adds_to(@page_lists, before.page_lists)
    and only_adds_to(@audience_lists, before.audience_lists)
}

spec fn are_copied<T: Key>(positions: Map<Size, Size>, from: Set<T>, to: Set<T>) -> Bool {
  every position, new_position in positions {
    position < from.size and is_at(to, new_position, from.key_at(position))
  }
}

spec fn NewPositions.are_right_for(self, from: Ticks, to: Ticks) -> Bool {
  are_copied(@pages, from.page_lists, to.page_lists)
    and are_copied(@audiences, from.audience_lists, to.audience_lists)
}
