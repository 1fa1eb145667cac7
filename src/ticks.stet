// The passages that a writer has read in one release, each with who saw it where when it was
// ticked.
import server/store
import ./audiences { Audience }
import ./names { Name }
import ./passages { Group, Passage }
import ./rejection { Rejection }

const max_ticks_size = 16 << 20

// What a group counts for, apart from its lists.
const group_size = 64

pub const ticks_are_full: Rejection =
  Rejection(:full, "a release's ticks may take {max_ticks_size >> 20} MiB")

// A Group, as the positions of its two lists.
data StoredGroup { pages: Size, audiences: Size }

// Many passages reach the same pages or the same audiences, so each list is kept once. Audiences
// are kept by name, since a pattern could come to match one that is declared later.
pub type Ticks {
  page_lists: Set<List<Name>> = Set(),
  audience_lists: Set<List<Audience>> = Set(),
  passages: Map<Passage, List<StoredGroup>> = Map(),
}

pub Ticks is store.Row

pub fn Ticks.new() -> Ticks { Ticks {} }

pub fn Ticks.count(self) -> Size { @passages.size }

// Who saw a passage where when it was last ticked, or none if it never was.
pub fn Ticks.groups(self, passage: Passage) -> List<Group>? {
  (try @passages.get(passage)).map(stored => Group {
    pages: @page_lists.key_at(stored.pages),
    audiences: @audience_lists.key_at(stored.audiences),
  })
}

pub fn Ticks.add(edit self, passage: Passage, groups: [Group]) {
  var stored = List<StoredGroup>()
  for group in groups {
    stored.push(StoredGroup {
      pages: keep(edit @page_lists, group.pages),
      audiences: keep(edit @audience_lists, group.audiences),
    })
  }

  @passages[passage] = stored
}

// Adds the earlier ticks of other passages, and so leaves behind the lists that none still needs.
// Other writers wait for this, so it looks each list up just once.
pub fn Ticks.add_earlier(edit self, earlier: Ticks) {
  var page_moves = Map<Size, Size>(), audience_moves = Map<Size, Size>()
  for passage, groups in earlier.passages {
    if @passages.has(passage) { continue }
    var stored = List<StoredGroup>()
    for group in groups {
      stored.push(StoredGroup {
        pages: carry_over(earlier.page_lists, group.pages, edit @page_lists, edit page_moves),
        audiences: carry_over(
          earlier.audience_lists,
          group.audiences,
          edit @audience_lists,
          edit audience_moves,
        ),
      })
    }

    @passages[passage] = stored
  }
}

// Returns the list's position.
fn keep<T: Key + Copy + Owned>(edit lists: Set<T>, list: T) -> Size {
  if lists.position(list) is some(position) { return position }
  lists.add(list)
  lists.size - 1
}

// `moves` has the new position of each list that has been carried over.
fn carry_over<T: Key + Copy + Owned>(
  from: Set<T>,
  position: Size,
  edit to: Set<T>,
  edit moves: Map<Size, Size>,
) -> Size {
  if moves.get(position) is some(moved) { return moved }
  moved = keep(edit to, from.key_at(position))
  moves[position] = moved
  moved
}

// README.md says how they're counted.
pub fn Ticks.check_room(self) {
  var size = 0
  for passage, groups in @passages {
    size += passage.removed.size + passage.added.size + groups.size * group_size
  }

  for names in @page_lists { size += names.sum(name => name.size + 1) }
  for readers in @audience_lists { size += readers.sum(audience => "{audience}".size + 1) }
  if size > max_ticks_size { fail ticks_are_full }
}
