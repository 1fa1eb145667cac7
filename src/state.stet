// The stored data, and the rules that every change to it has to follow.
import server/saved_state
import server/store
import ./content { Content }
import ./items { Item, ItemId }
import ./link_check { LinkMap }
import ./rejection { Rejection }
import ./releases { Edit, ReleaseId, Releases }
import ./review { Approval }

// `version` is the number of commits so far.
pub type State {
  pub readonly version: Int = 0,
  pub readonly live: Content = Content(),
  pub readonly links: LinkMap = LinkMap(),
  pub releases: Releases = Releases(),
}

pub State is store.Tables

pub const database = saved_state.Database<State>.new()

pub fn State.new() -> State { State {} }

pub State is saved_state.Stored {
  // This runs after every change, and nothing is saved if a rule is broken.
  fn rules(before: State, after: State, edit tx: saved_state.Tx) {
    is_versioned = after.version == before.version + 1
      or (after.version == before.version and after.live.is_unchanged_since(before.live))
    tx.guard_rule("the live content changes only with a new version", is_versioned)
  }
}

pub fn State.put(edit self, release: ReleaseId, id: ItemId, text: Str) {
  items.check_text(id, text)
  @releases.stage(release, id, Item { text })
}

// Removing an item that only the release has just takes that edit back.
pub fn State.remove(edit self, release: ReleaseId, id: ItemId) {
  if @live.has(id) { @releases.stage(release, id, none) } else { @releases.revert(release, id) }
}

// What would be live if the release were committed now.
pub fn State.draft(self, id: ReleaseId) -> Content {
  var draft = copy @live
  apply(edit draft, @releases.edits_of(id))
  draft
}

fn apply(edit content: Content, edits: [(ItemId, Edit)]) {
  for (id, staged) in edits { content.set(id, staged.item) }
}

// Names one state of the live content and of a release, and so one preview.
pub data Stamp { version: Int, revision: Int }

pub Stamp is Shown {
  fn text(self) -> Text { "{@version}.{@revision}" }
}

pub fn State.stamp(self, id: ReleaseId) -> Stamp {
  Stamp { version: @version, revision: @releases.revision(id) }
}

pub fn State.check_stamp(self, id: ReleaseId, previewed: Stamp) {
  if previewed != @stamp(id) {
    fail Rejection(:outdated, "something has changed, so preview again")
  }
}

// The approval was worked out from an earlier State, so this checks that it still applies.
pub fn State.publish(edit self, approval: Approval) {
  claim if succeeds {
    approval.review.stamp.version == old @version and @version == old @version + 1
  }

  @check_stamp(approval.release, approval.review.stamp)
  apply(edit @live, @releases.edits_of(approval.release))
  for page in approval.review.pages { @links.set(page.article, page.targets) }
  @releases.discard(approval.release)
  @version += 1
}
