// Each writer's unpublished releases. Every row's key begins with its writer, so one writer has no
// way to name another's release.
import server/store
import ./items { Item, ItemId }
import ./names { Name }
import ./rejection { Rejection }

// A release is published in one change to the store, which these keep well within its limits.
const max_edits = 5_000
const max_release_size = 16 << 20

const max_releases_per_writer = 100

pub data ReleaseId { writer: Text, name: Name }

// `item` is none if the edit removes it. `base` is the live version that the writer worked from.
pub data Edit { item: Item?, base: Int }

// `size` is the sum of its edits' sizes, and `revision` is new after every change to it.
data Release { opened_in: Int, size: Int = 0, revision: Int }

pub type Releases {
  releases: store.Table<(Text, Text), Release> = store.Table(),
  last_revisions: store.Table<Text, Int> = store.Table(),
  edits: store.Table<(Text, Text, Text), Edit> = store.Table(),
}

pub Releases is store.Tables

pub fn Releases.new() -> Releases { Releases {} }

fn ReleaseId.key(self) -> (Text, Text) { (@writer, @name) }

fn ReleaseId.edit_key(self, item: ItemId) -> (Text, Text, Text) { (@writer, @name, item.key()) }

fn Edit.size(self) -> Int {
  item = @item else return 0
  item.text.size + (item.translated_from?.size else 0)
}

fn Releases.release(self, id: ReleaseId) -> Release {
  @releases.get(id.key()) else fail Rejection(:missing, "you have no such release")
}

pub fn Releases.names(self, writer: Str) -> List<Text> {
  @releases.all().under(writer).keys().map(key => key.1)
}

// This is none if the release isn't open.
pub spec fn Releases.revision_of(self, id: ReleaseId) -> Int? {
  @releases.row((id.writer, id.name))?.revision
}

spec fn Releases.last_revision(self, writer: Text) -> Int { @last_revisions.row(writer) else 0 }

// No open release has a revision that is still to be given out.
pub spec fn Releases.is_valid(self) -> Bool {
  opaque
  every id: ReleaseId {
    if @revision_of(id) is some(revision) { revision <= @last_revision(id.writer) }
  }
}

// Each release either has a revision that was given out since, or is just as it was.
pub spec fn Releases.follows(self, earlier: Releases) -> Bool {
  opaque
  (every writer: Text { @last_revision(writer) >= earlier.last_revision(writer) })
    and every id: ReleaseId {
      if @revision_of(id) is some(revision) and revision <= earlier.last_revision(id.writer) {
        earlier.revision_of(id) == revision
          and every item: ItemId { @edit_of(id, item) == earlier.edit_of(id, item) }
      }
    }
}

pub fn Releases.revision(self, id: ReleaseId) -> Int { @release(id).revision }

// A release's edit of one item, for claims.
pub spec fn Releases.edit_of(self, id: ReleaseId, item: ItemId) -> Edit? {
  opaque
  @edits.row((id.writer, id.name, item.spelling()))
}

// Whether these are all of a release's edits, and no others.
pub spec fn Releases.has_just(self, id: ReleaseId, edits: [(ItemId, Edit)]) -> Bool {
  (every (item, staged) in edits { @edit_of(id, item) == staged }) and every item: ItemId {
    if @edit_of(id, item) is some(staged) { edits.has((item, staged)) }
  }
}

pub fn Releases.edits_of(self, id: ReleaseId) -> List<(ItemId, Edit)> {
  claim if succeeds { @has_just(id, result) }

  _ = @release(id)
  @edits.all().under(id.key()).to_list().map(((key, staged)) => (ItemId.of_key(key.2), staged))
}

pub fn Releases.open(edit self, id: ReleaseId, version: Int) {
  claim if succeeds and (old self).is_valid() { @is_valid() and @follows(old self) }

  if @releases.has(id.key()) { fail Rejection(:exists, "you already have that release") }
  if @releases.count_under(id.writer) >= max_releases_per_writer {
    fail Rejection(:full, "a writer may have {max_releases_per_writer} releases")
  }

  @releases.insert(id.key(), Release { opened_in: version, revision: @new_revision(id.writer) })
}

pub fn Releases.discard(edit self, id: ReleaseId) {
  claim if succeeds and (old self).is_valid() { @is_valid() and @follows(old self) }

  _ = @release(id)
  @releases.remove(id.key())
  _ = @edits.remove_range(:under(id.key()))
}

pub fn Releases.staged(self, id: ReleaseId, item_id: ItemId) -> Edit? {
  claim if succeeds { result == @edit_of(id, item_id) }

  _ = @release(id)
  @edits.get(id.edit_key(item_id))
}

// The live version that an edit is taken to start from, if the writer doesn't say.
pub spec fn Releases.base_of(self, id: ReleaseId, item: ItemId) -> Int? {
  @edit_of(id, item)?.base else @releases.row((id.writer, id.name))?.opened_in
}

pub fn Releases.default_base(self, id: ReleaseId, item_id: ItemId) -> Int {
  claim if succeeds { result == @base_of(id, item_id) }

  @staged(id, item_id)?.base else @release(id).opened_in
}

pub fn Releases.stage(edit self, id: ReleaseId, item_id: ItemId, take staged: Edit) {
  @set_edit(id, item_id, staged)
}

pub fn Releases.revert(edit self, id: ReleaseId, item_id: ItemId) {
  if @staged(id, item_id) is none { fail Rejection(:missing, "the release doesn't edit that") }
  @set_edit(id, item_id, none)
}

// Every change to a release's edits comes through here.
fn Releases.set_edit(edit self, id: ReleaseId, item_id: ItemId, take replacement: Edit?) {
  claim if succeeds {
    every item: ItemId {
      @edit_of(id, item) == if item == item_id { replacement } else { (old self).edit_of(id, item) }
    }
  }

  claim if succeeds and (old self).is_valid() { @is_valid() and @follows(old self) }

  var release = @release(id)
  key = id.edit_key(item_id)
  release.size += (replacement?.size() else 0) - (@edits.get(key)?.size() else 0)
  if take replacement is some(new_edit) { @edits.put(key, new_edit) } else { @edits.remove(key) }
  if release.size > max_release_size or @edits.count_under(id.key()) > max_edits {
    fail Rejection(:full, "a release may have {max_edits} edits, of {max_release_size >> 20} MiB")
  }

  release.revision = @new_revision(id.writer)
  @releases.put(id.key(), release)
}

// These are counted by writer, so that a release which reuses a name doesn't reuse its revisions.
fn Releases.new_revision(edit self, writer: Str) -> Int {
  revision = (@last_revisions.get(writer) else 0) + 1
  @last_revisions.put(writer, revision)
  revision
}
