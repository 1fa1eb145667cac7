// Each writer's unpublished releases. Every row's key begins with its writer, so one writer has no
// way to name another's release.
import server/store
import ./items { Item, ItemId, SnippetWording }
import ./markup
import ./names { Name }
import ./passages { Passage }
import ./rejection { Rejection }
import ./ticks { Ticks }

// A release is published in one change to the store, which other writers have to wait for.
const max_edits = 5_000
const max_release_size = 16 << 20

const max_releases_per_writer = 100

pub const no_such_release: Rejection = Rejection(:missing, "you have no such release")

const name_is_taken: Rejection = Rejection(:exists, "you already have that release")

const too_many_releases: Rejection =
  Rejection(:full, "a writer may have {max_releases_per_writer} releases")

const release_is_full: Rejection =
  Rejection(:full, "a release may have {max_edits} edits, of {max_release_size >> 20} MiB")

pub data ReleaseId { writer: Text, name: Name }

// `item` is none if the edit removes it. `base` is the live version that the writer worked from.
// `is_wording_provisional` says that the next AMEND is to copy a translation's source wording
// afresh. Otherwise the release has settled that wording, and AMEND keeps it.
pub data Edit { item: Item?, base: Int, is_wording_provisional: Bool = false }

pub Edit is store.Row { is_wording_provisional as "is_only_amended" }

// `size` is the sum of its edits' sizes, less what `upgrade_edit` added. `revision` is new after
// every change to it.
data Release { opened_in: Int, size: Int = 0, revision: Int }

// Finds the edits that put a `moved` line, by their release and the name that the line gives.
data EditIndexes { moves: store.Index<(Text, Text, Text)> }

EditIndexes is store.Indexes<(Text, Text, Text), Edit> {
  fn add_keys(edit self, key: (Text, Text, Text), staged: Edit) {
    claim if staged.item is some(item) and markup.parsed(item.text)?.moved_to is some(name) {
      @moves.has((key.0, key.1, name))
    }

    if staged.item is some(item) and markup.moved_to(item.text) is some(name) {
      @moves.add((key.0, key.1, name))
    }
  }
}

pub type Releases {
  releases: store.Table<(Text, Text), Release> = store.Table(),
  last_revisions: store.Table<Text, Int> = store.Table(),
  edits: store.Table<(Text, Text, Text), Edit, store.InMemory, EditIndexes> = store.Table(),
  ticks: store.Table<(Text, Text), Ticks> = store.Table(),
}

pub Releases is store.Tables

pub fn Releases.new() -> Releases { Releases {} }

fn ReleaseId.key(self) -> (Text, Text) { (@writer, @name) }

fn ReleaseId.edit_key(self, item: ItemId) -> (Text, Text, Text) { (@writer, @name, item.key()) }

fn Edit.size(self) -> Int {
  item = @item else return 0
  item.text.size
    + (item.translated_from?.size else 0)
    + item.written_out.sum(it => it.name.size + (it.wording?.size else 0))
}

fn Releases.release(self, id: ReleaseId) -> Release {
  @releases.get(id.key()) else fail no_such_release
}

pub fn Releases.check_open(self, id: ReleaseId) { _ = @release(id) }

pub fn Releases.names(self, writer: Str) -> List<Text> {
  @releases.keys_in(:under(writer)).map(key => key.1)
}

// This is none if the release isn't open.
pub spec fn Releases.revision_of(self, id: ReleaseId) -> Int? {
  @releases.row((id.writer, id.name))?.revision
}

spec fn Releases.last_revision(self, writer: Text) -> Int { @last_revisions.row(writer) else 0 }

// No open release has a revision that is still to be given out.
pub spec fn Releases.is_valid(self) -> Bool {
  opaque
  every id: ReleaseId {
    if @revision_of(id) is some(revision) { revision <= @last_revision(id.writer) }
  }
}

// Each release either has a revision that was given out since, or is just as it was.
pub spec fn Releases.follows(self, earlier: Releases) -> Bool {
  opaque
  (every writer: Text { @last_revision(writer) >= earlier.last_revision(writer) })
    and every id: ReleaseId {
      if @revision_of(id) is some(revision) and revision <= earlier.last_revision(id.writer) {
        earlier.revision_of(id) == revision
          and every item: ItemId { @edit_of(id, item) == earlier.edit_of(id, item) }
      }
    }
}

pub fn Releases.revision(self, id: ReleaseId) -> Int { @release(id).revision }

// A release's edit of one item, for claims.
pub spec fn Releases.edit_of(self, id: ReleaseId, item: ItemId) -> Edit? {
  opaque
  @edits.row((id.writer, id.name, item.spelling()))
}

// Whether these are all of a release's edits, and no others.
pub spec fn Releases.has_just(self, id: ReleaseId, edits: [(ItemId, Edit)]) -> Bool {
  (every (item, staged) in edits { @edit_of(id, item) == staged }) and every item: ItemId {
    if @edit_of(id, item) is some(staged) { edits.has((item, staged)) }
  }
}

pub fn Releases.edits_of(self, id: ReleaseId) -> List<(ItemId, Edit)> {
  claim if succeeds { @has_just(id, result) }

  @check_open(id)
  @edit_keys(id)
    .map(key => (ItemId.of_key(key.2), @edits.get(key) else panic("it was just listed")))
}

fn Releases.edit_keys(self, id: ReleaseId) -> List<(Text, Text, Text)> {
  claim result.strictly_sorted((a, b) => a < b)
  claim every key: (Text, Text, Text) {
    result.has(key) == (key.0 == id.writer and key.1 == id.name and @edits.row(key) is not none)
  }

  @edits.keys_in(:under(id.key()))
}

pub fn Releases.open(edit self, id: ReleaseId, version: Int) {
  claim if succeeds and (old self).is_valid() { @is_valid() and @follows(old self) }
  claim @differ_only_for(id.writer, old self)

  // It's refused only if this writer has used the name, or has no room.
  spec is_taken = (old self).revision_of(id) is not none
  claim fails
    == (is_taken or (old @releases).count_in(:under(id.writer)) >= max_releases_per_writer)
  claim if fails rejection {
    rejection == if is_taken { name_is_taken } else { too_many_releases }
  }

  claim if succeeds {
    @last_revisions.row(id.writer) == (old self).last_revision(id.writer) + 1
      and @releases.row((id.writer, id.name)) is some(now)
      and now.opened_in == version
      and now.size == 0
      and now.revision == @last_revision(id.writer)
      and @releases.differs_only_at(old @releases, (id.writer, id.name))
  }

  if @releases.has(id.key()) { fail name_is_taken }
  if @releases.count_under(id.writer) >= max_releases_per_writer { fail too_many_releases }

  @releases.insert(id.key(), Release { opened_in: version, revision: @new_revision(id.writer) })
}

// Whether this is `before` with one release gone.
pub spec fn Releases.lack_just(self, id: ReleaseId, before: Releases) -> Bool {
  identical(@last_revisions, before.last_revisions)
    and (every key: (Text, Text) {
      @releases.row(key)
        == if key.0 == id.writer and key.1 == id.name { none } else { before.releases.row(key) }
    })
    and (every key: (Text, Text) {
      identical(
        @ticks.row(key),
        if key.0 == id.writer and key.1 == id.name { none } else { before.ticks.row(key) },
      )
    })
    and every key: (Text, Text, Text) {
      @edits.row(key)
        == if key.0 == id.writer and key.1 == id.name { none } else { before.edits.row(key) }
    }
}

pub fn Releases.discard(edit self, id: ReleaseId) {
  claim fails == ((old self).revision_of(id) is none)
  claim if fails rejection { rejection == no_such_release }
  claim if succeeds { @lack_just(id, old self) }
  claim if succeeds and (old self).is_valid() { @is_valid() and @follows(old self) }
  claim @differ_only_for(id.writer, old self)

  @check_open(id)
  @releases.remove(id.key())
  _ = @edits.remove_range(:under(id.key()))
  @ticks.remove(id.key())
}

pub fn Releases.staged(self, id: ReleaseId, item_id: ItemId) -> Edit? {
  claim if succeeds { result == @edit_of(id, item_id) }

  @check_open(id)
  @find_edit(id, item_id)
}

// Like `staged`, for a caller who knows that the release is open.
pub fn Releases.find_edit(self, id: ReleaseId, item_id: ItemId) -> Edit? {
  claim result == @edit_of(id, item_id)

  @edits.get(id.edit_key(item_id))
}

// The items on which the release puts a `moved` line that gives this name.
pub fn Releases.moved_to(self, id: ReleaseId, name: Name) -> List<ItemId> {
  claim every item_id: ItemId {
    if @edit_of(id, item_id)?.item is some(item) and markup.parsed(item.text)?.moved_to == name {
      result.has(item_id)
    }
  }

  keys = @edits.all_with_key(it => it.moves, (id.writer, id.name, name)).keys()
  keys.map(key => ItemId.of_key(key.2))
}

// The release's edits of any of these items, in order.
pub fn Releases.edits_among(self, id: ReleaseId, items: Set<ItemId>) -> List<(ItemId, Edit)> {
  claim result.strictly_sorted((a, b) => a.0.spelling() < b.0.spelling())
  claim every (item, staged) in result { items.has(item) and @edit_of(id, item) == staged }
  claim every item in items {
    if @edit_of(id, item) is some(staged) { result.has((item, staged)) }
  }

  edited =
    items.keys().filter(item => @find_edit(id, item) is not none).sorted_by(item => item.key())
  edited.map(item => (item, @find_edit(id, item) else panic("it was just found")))
}

// Those of the items that the release has no edit of.
pub fn Releases.unedited(self, id: ReleaseId, items: [ItemId]) -> List<ItemId> {
  claim result == items.filter(item => @edit_of(id, item) is none)

  items.filter(item => @find_edit(id, item) is none)
}

// The live version that an edit is taken to start from, if the writer doesn't say.
pub spec fn Releases.base_of(self, id: ReleaseId, item: ItemId) -> Int? {
  @edit_of(id, item)?.base else @releases.row((id.writer, id.name))?.opened_in
}

pub fn Releases.default_base(self, id: ReleaseId, item_id: ItemId) -> Int {
  claim if succeeds { result == @base_of(id, item_id) }

  @staged(id, item_id)?.base else @release(id).opened_in
}

pub fn Releases.stage(edit self, id: ReleaseId, item_id: ItemId, take staged: Edit) {
  @set_edit(id, item_id, staged)
}

pub fn Releases.revert(edit self, id: ReleaseId, item_id: ItemId) {
  if @staged(id, item_id) is none { fail Rejection(:missing, "the release doesn't edit that") }
  @set_edit(id, item_id, none)
}

spec fn size_of(staged: Edit?) -> Int {
  item = staged?.item else return 0
  item.text.size
    + (item.translated_from?.size else 0)
    + item.written_out.sum(it => it.name.size + (it.wording?.size else 0))
}

spec fn count_of(staged: Edit?) -> Int {
  if staged is none { 0 } else { 1 }
}

// Every change to a release's edits comes through here.
fn Releases.set_edit(edit self, id: ReleaseId, item_id: ItemId, take replacement: Edit?) {
  claim if succeeds {
    every item: ItemId {
      @edit_of(id, item) == if item == item_id { replacement } else { (old self).edit_of(id, item) }
    }
  }

  claim if succeeds and (old self).is_valid() { @is_valid() and @follows(old self) }
  claim @differ_only_for(id.writer, old self)

  // It's refused only if there's no such release, or no room in it.
  spec was = (old self).releases.row((id.writer, id.name))
  spec earlier = (old self).edit_of(id, item_id)
  spec size = (was?.size else 0) + size_of(old replacement) - size_of(earlier)
  spec count = (old self).edits.count_in(:under((id.writer, id.name)))
    + count_of(old replacement)
    - count_of(earlier)
  claim succeeds == (was is not none and size <= max_release_size and count <= max_edits)
  claim if fails rejection {
    rejection == if was is none { no_such_release } else { release_is_full }
  }

  claim if succeeds {
    @last_revisions.row(id.writer) == (old self).last_revision(id.writer) + 1
      and @releases.row((id.writer, id.name)) is some(now)
      and now.opened_in == was?.opened_in
      and now.size == size
      and now.revision == @last_revision(id.writer)
      and @releases.differs_only_at(old @releases, (id.writer, id.name))
      and @edits.differs_only_at(old @edits, (id.writer, id.name, item_id.spelling()))
      and @edits.row((id.writer, id.name, item_id.spelling())) == replacement
  }

  var release = @release(id)
  key = id.edit_key(item_id)
  release.size += (replacement?.size() else 0) - (@edits.get(key)?.size() else 0)
  if take replacement is some(new_edit) { @edits.put(key, new_edit) } else { @edits.remove(key) }
  if release.size > max_release_size or @edits.count_under(id.key()) > max_edits {
    fail release_is_full
  }

  release.revision = @new_revision(id.writer)
  @releases.put(id.key(), release)
}

// These are counted by writer, so that a release which reuses a name doesn't reuse its revisions.
fn Releases.new_revision(edit self, writer: Str) -> Int {
  revision = (@last_revisions.get(writer) else 0) + 1
  @last_revisions.put(writer, revision)
  revision
}

// ## Ticks

pub fn Releases.ticks_of(self, id: ReleaseId) -> Ticks { @ticks.get(id.key()) else Ticks() }

// Whether each release's ticks are as they were, or else gone.
pub spec fn Releases.have_no_new_ticks(self, before: Releases) -> Bool {
  every key: (Text, Text) {
    @ticks.row(key) is none or identical(@ticks.row(key), before.ticks.row(key))
  }
}

// This leaves the revision alone, since a tick outdates no stamp.
pub fn Releases.tick(edit self, id: ReleaseId, take latest: Ticks) {
  claim if (old self).is_valid() { @is_valid() and @follows(old self) }
  claim @differ_only_for(id.writer, old self)
  claim @ticks.differs_only_at(old @ticks, (id.writer, id.name))
  claim if succeeds {
    every passage: Passage {
      @ticks_of(id).agree_on(
        passage,
        if (old latest).has(passage) { old latest } else { (old self).ticks_of(id) },
      )
    }
  }

  @check_open(id)
  latest.add_earlier(@ticks_of(id))
  latest.check_room()
  @ticks.put(id.key(), latest)
}

pub fn Releases.untick(edit self, id: ReleaseId) {
  claim if (old self).is_valid() { @is_valid() and @follows(old self) }
  claim @differ_only_for(id.writer, old self)

  @check_open(id)
  @ticks.remove(id.key())
}

// ## For State.upgrade

pub fn Releases.ids(self) -> List<ReleaseId> {
  @releases.keys_in(:all).map(((writer, name)) => {
    ReleaseId { writer, name: Name.of(name) else panic("keys are made from names") }
  })
}

// The release is left with the room that it had, since it may be full already.
pub fn Releases.upgrade_edit(
  edit self,
  id: ReleaseId,
  item_id: ItemId,
  take snippets: List<SnippetWording>,
) {
  claim if (old self).is_valid() { @is_valid() }

  var staged = @find_edit(id, item_id) else panic("the release has the edit")
  if edit staged.item is some(item) { item.written_out = snippets }
  @edits.put(id.edit_key(item_id), staged)
}

pub fn Releases.outdate_stamp(edit self, id: ReleaseId) {
  claim if (old self).is_valid() { @is_valid() }

  release = @release(id)
  @releases.put(id.key(), Release { ..release, revision: @new_revision(id.writer) })
}

// ## For privacy.stet

// Whether the two have the same rows for this writer.
pub spec fn Releases.look_alike_to(self, writer: Str, other: Releases) -> Bool {
  @last_revisions.row(writer) == other.last_revisions.row(writer)
    and (every key: (Text, Text) {
      key.0 != writer or @releases.row(key) == other.releases.row(key)
    })
    and (every key: (Text, Text) {
      key.0 != writer or identical(@ticks.row(key), other.ticks.row(key))
    })
    and every key: (Text, Text, Text) { key.0 != writer or @edits.row(key) == other.edits.row(key) }
}

pub spec fn Releases.differ_only_for(self, owner: Str, other: Releases) -> Bool {
  every writer: Text { writer == owner or @look_alike_to(writer, other) }
}

pub proof fn names_agree(one: Releases, other: Releases, writer: Str) {
  require one.look_alike_to(writer, other)
  claim one.names(writer) == other.names(writer)

  same_members_sorted(
    one.releases.keys_in(:under(writer)),
    other.releases.keys_in(:under(writer)),
    (a, b) => a < b,
  )
}

pub proof fn edits_agree(one: Releases, other: Releases, id: ReleaseId) {
  require one.look_alike_to(id.writer, other)
  claim if one.edits_of(id) returns these and other.edits_of(id) returns those {
    identical(these, those)
  }

  if one.edits_of(id) returns _ and other.edits_of(id) returns _ {
    same_members_sorted(one.edit_keys(id), other.edit_keys(id), (a, b) => a < b)
  }
}

pub proof fn unedited_agree(one: Releases, other: Releases, id: ReleaseId, items: [ItemId]) {
  require one.look_alike_to(id.writer, other)
  claim items.filter(item => one.edit_of(id, item) is none)
    == items.filter(item => other.edit_of(id, item) is none)

  if not items.is_empty() { unedited_agree(one, other, id, items[..items.size - 1]) }
}

// This is code, since a proof only knows a count by listing the rows.
pub fn counts_agree(one: Releases, other: Releases, id: ReleaseId) {
  proved require one.look_alike_to(id.writer, other)
  claim one.releases.count_in(:under(id.writer)) == other.releases.count_in(:under(id.writer))
  claim one.edits.count_in(:under(id.key())) == other.edits.count_in(:under(id.key()))

  _opened = (one.releases.keys_in(:under(id.writer)), other.releases.keys_in(:under(id.writer)))
  _edited = (one.edit_keys(id), other.edit_keys(id))
  proof same_members_sorted(_opened.0, _opened.1, (a, b) => a < b)
  proof same_members_sorted(_edited.0, _edited.1, (a, b) => a < b)
}
