// The stored data, and the rules that every change to it has to follow.
import server/saved_state
import server/store
import ./affected
import ./audiences { Audience }
import ./conflicts { LastChanges }
import ./content { Content }
import ./excerpts
import ./items { Item, ItemId, SnippetWording }
import ./link_check { LinkMap }
import ./markup
import ./meaning
import ./names { Name }
import ./problems { Problem }
import ./rejection { Rejection }
import ./releases { Edit, ReleaseId, Releases }
import ./renames
import ./review { Approval }
import ./translations { StaleMarks }
import ./written_out

// `version` is the number of commits so far. `is_upgraded` says that `upgrade` has run.
pub type State {
  pub readonly version: Int = 0,
  pub readonly live: Content = Content(),
  pub readonly links: LinkMap = LinkMap(),
  pub readonly stale: StaleMarks = StaleMarks(),
  last_changes: LastChanges = store.Table(),
  pub releases: Releases = Releases(),
  pub readonly is_upgraded: Bool = false,
}

pub State is store.Tables

pub const database = saved_state.Database<State>.new()

pub fn State.new() -> State { State {} }

pub State is saved_state.Stored {
  // This runs after every change, and nothing is saved if a rule is broken.
  fn rules(before: State, after: State, edit tx: saved_state.Tx) {
    is_versioned = after.version == before.version + 1
      or (after.version == before.version and after.live.is_unchanged_since(before.live))
    is_upgrade = after.is_upgraded and not before.is_upgraded
    tx.guard_rule("the live content changes only with a new version", is_versioned or is_upgrade)

    // These are proved of every change that the server can make.
    if not tx.skips_proof {
      proved require if before.is_valid() { after.is_valid() }
      proved require if before.is_valid() { after.follows(before) }
    }
  }
}

// What is true once a new server has started, and stays true. Nothing checks it of the data that is
// loaded.
pub spec fn State.is_valid(self) -> Bool { @is_upgraded and @releases.is_valid() }

// How a State relates to any earlier one.
pub spec fn State.follows(self, earlier: State) -> Bool {
  opaque
  @releases.follows(earlier.releases)
    and (@version > earlier.version or @publishes_the_same_as(earlier))
    and every id: ItemId {
      @changed_in(id) > earlier.version
        or (@changed_in(id) == earlier.changed_in(id) and @live.at(id) == earlier.live.at(id))
    }
}

pub spec fn State.publishes_the_same_as(self, other: State) -> Bool {
  identical(self, State { ..other, releases: @releases })
}

// Whether two States differ only in other writers' releases.
pub spec fn State.looks_alike_to(self, writer: Str, other: State) -> Bool {
  @publishes_the_same_as(other) and @releases.look_alike_to(writer, other.releases)
}

// ## Editing

pub fn State.put(edit self, release: ReleaseId, id: ItemId, text: Str, stated_base: Int?) {
  claim if succeeds {
    @releases.edit_of(release, id) is some(staged)
      and staged.item is some(item)
      and item.text == text
      and not staged.is_wording_provisional
      and staged.base == (stated_base else (old @releases).base_of(release, id))
  }

  // A translation is taken to be of its source wording as the release has it.
  claim if succeeds and id is :translation(source, _) {
    @drafted(release, id) is some(translation)
      and (old self).drafted(release, source.id()) is not none
      and every draft: Content {
        if (old self).has_draft(release, draft) {
          translations.was_made_from(translation, draft, id)
        }
      }
  }

  staged = @edit_to_put(release, id, text, stated_base)
  @releases.stage(release, id, staged)
}

// This and `written_out_by` are public for privacy.stet.
pub fn State.edit_to_put(
  self,
  release: ReleaseId,
  id: ItemId,
  text: Str,
  stated_base: Int?,
) -> Edit {
  items.check_text(id, text)
  base = @base(release, id, stated_base)
  item = if id is :translation(_, _) { @translate(release, id, text, base) } else { Item { text } }
  Edit { item, base }
}

fn State.translate(self, release: ReleaseId, id: ItemId, text: Str, base: Int) -> Item {
  @releases.check_open(release)
  snippets = @written_out_by(release, id, text)
  from_live = @releases.unedited(release, written_out.originals(id, snippets))
  conflicts.check_wording(@last_changes, id, from_live, base)

  source = @draft_item(release, id.source()) else fail Rejection(:missing, "no such source")
  Item { text, translated_from: markup.wording(source.text), written_out: snippets }
}

pub fn State.written_out_by(
  self,
  release: ReleaseId,
  id: ItemId,
  text: Str,
) -> List<SnippetWording> {
  claim every draft: Content {
    if @has_draft(release, draft) { written_out.lists(result, draft, id, text) }
  }

  written_out.find(id, text, used => @draft_item(release, used)?.text)
}

// One item of the draft, without building the rest.
pub fn State.draft_item(self, release: ReleaseId, id: ItemId) -> Item? {
  claim result == @drafted(release, id)

  if @releases.find_edit(release, id) is some(staged) { return staged.item }
  if @releases.find_edit(release, id.source()) is some(staged) and staged.item is none {
    return none
  }

  @live.item(id)
}

// Changes a translation's text, without saying that it matches the source.
pub fn State.amend(edit self, release: ReleaseId, id: ItemId, text: Str, stated_base: Int?) {
  spec drafted = (old self).drafted(release, id)
  spec predecessor = renames.sole_predecessor(old self, release, id)
  claim if succeeds {
    id is :translation(_, _) and (drafted else predecessor) is not none
  }

  // It keeps the source wording that the release has settled, or else that of the live translation
  // that the release sees, or else its predecessor's.
  spec earlier = (old @releases).edit_of(release, id)
  spec was_settled = drafted is not none and earlier?.is_wording_provisional == false
  spec original = if drafted is none {
    predecessor
  } else if was_settled {
    drafted
  } else {
    (old @live).at(id) else predecessor else drafted
  }

  claim if succeeds {
    @releases.edit_of(release, id) is some(staged)
      and original is some(kept)
      and staged.item is some(item)
      and item.text == text
      and item.translated_from == kept.translated_from
      and item.written_out == kept.written_out
      and staged.is_wording_provisional
        == if drafted is none { @live.at(id) is none } else { not was_settled }
      and staged.base == (stated_base else (old @releases).base_of(release, id))
  }

  staged = @edit_to_amend(release, id, text, stated_base)
  @releases.stage(release, id, staged)
}

// This is public for privacy.stet.
pub fn State.edit_to_amend(
  self,
  release: ReleaseId,
  id: ItemId,
  text: Str,
  stated_base: Int?,
) -> Edit {
  if id is not :translation(_, _) { fail Rejection(:bad, "only a translation can be amended") }
  items.check_text(id, text)
  base = @base(release, id, stated_base)
  kept = @wording_to_keep(release, id)
  Edit { item: Item { ..kept.original, text }, base, is_wording_provisional: kept.is_provisional }
}

// `original` is the translation whose source wording an amendment keeps.
data KeptWording { original: Item, is_provisional: Bool }

fn State.wording_to_keep(self, release: ReleaseId, id: ItemId) -> KeptWording {
  is_settled = @releases.staged(release, id)?.is_wording_provisional == false
  match @draft_item(release, id) {
    // The release has put it, or has carried it over in place of a live one, as in the last case.
    some(drafted) if is_settled => KeptWording { original: drafted, is_provisional: false }

    // What an earlier amendment copied from may have been replaced or removed since.
    some(drafted) => KeptWording {
      original: @live.item(id) else renames.sole_predecessor(self, release, id) else drafted,
      is_provisional: true,
    }

    // Only a rename can supply it. If the release had removed a live one, the next amendment
    // mustn't go back to that, so this one settles the wording.
    none => KeptWording {
      original: renames.sole_predecessor(self, release, id)
        else fail Rejection(:missing, "no such translation"),
      is_provisional: not @live.has(id),
    }
  }
}

// Removing an item that only the release has just takes that edit back.
pub fn State.remove(edit self, release: ReleaseId, id: ItemId, stated_base: Int?) {
  claim if succeeds {
    match @releases.edit_of(release, id) {
      some(staged) => staged.item is none
        and staged.base == (stated_base else (old @releases).base_of(release, id))
      none => @live.at(id) is none
    }
  }

  base = @base(release, id, stated_base)
  if not @live.has(id) { return @releases.revert(release, id) }
  @releases.stage(release, id, Edit { item: none, base })
}

fn State.base(self, release: ReleaseId, id: ItemId, stated: Int?) -> Int {
  base = stated else @releases.default_base(release, id)
  if base > @version { fail Rejection(:bad, "there's no version {base} yet") }
  base
}

// The version that last put or removed an item, or 0 if none has.
pub spec fn State.changed_in(self, id: ItemId) -> Int { conflicts.version_in(@last_changes, id) }

// Whether the release would replace this item or leave it behind, by an edit that is older than its
// last change.
pub spec fn State.is_overtaken(self, release: ReleaseId, lost: ItemId) -> Bool {
  any id: ItemId {
    @releases.edit_of(release, id) is some(staged)
      and @changed_in(lost) > staged.base
      and (conflicts.replaces(@live, id, staged, lost)
        or (conflicts.leaves_behind(@live, @last_changes, id, staged, lost)
          and @releases.edit_of(release, lost) is none))
  }
}

// The edits that would overwrite or hide something which their writer hasn't seen.
pub fn State.conflicts(self, release: ReleaseId) -> List<Problem> {
  claim if succeeds {
    result.is_empty() == every lost: ItemId { not @is_overtaken(release, lost) }
  }

  conflicts.find(@live, @last_changes, @releases.edits_of(release))
}

// ## Publishing

// An item is as the release's edit has it. With no edit it stays as it is, unless it translates a
// source that the release removes.
pub spec fn State.drafted(self, release: ReleaseId, id: ItemId) -> Item? {
  opaque
  if @releases.edit_of(release, id) is some(staged) { return staged.item }
  if id is :translation(source, _)
      and @releases.edit_of(release, source.id()) is some(staged)
      and staged.item is none {
    return none
  }

  @live.at(id)
}

pub spec fn State.has_draft(self, release: ReleaseId, draft: Content) -> Bool {
  every id: ItemId { draft.at(id) == @drafted(release, id) }
}

// What would be live if the release were committed now.
pub fn State.draft(self, release: ReleaseId) -> Content {
  claim if succeeds {
    every id: ItemId { result.at(id) == @drafted(release, id) }
  }

  var draft = copy @live
  apply(edit draft, @releases.edits_of(release))
  draft
}

// The live content with just those of the release's edits that one audience's page is made from.
pub fn State.draft_for(self, release: ReleaseId, article: Name, audience: Audience) -> Content {
  claim if succeeds {
    every draft: Content {
      if @has_draft(release, draft) {
        meaning.served(result, article, audience) == meaning.served(draft, article, audience)
      }
    }
  }

  @releases.check_open(release)
  ids = @excerpt(release, article, audience)
  var part = copy @live
  apply(edit part, @releases.edits_among(release, ids))
  prove every id in ids {
    if ids.has(id.source()) { part.at(id) == @drafted(release, id) }
  }

  prove every draft: Content {
    if @has_draft(release, draft) {
      meaning.served(part, article, audience) == meaning.served(draft, article, audience)
    }
  } by {
    if @has_draft(release, draft) {
      affected.an_excerpt_reads_alike(part, draft, ids, article, audience)
    }
  }

  part
}

// This is public for privacy.stet.
pub fn State.excerpt(self, release: ReleaseId, article: Name, audience: Audience) -> Set<ItemId> {
  claim every draft: Content {
    if @has_draft(release, draft) { excerpts.are_just_enough(result, draft, article, audience) }
  }

  excerpts.find(article, audience, id => @draft_item(release, id)?.text)
}

// The removals come first, so that a source's can't swallow a translation that is put.
fn apply(edit content: Content, edits: [(ItemId, Edit)]) {
  proved require every a in edits {
    every b in edits { a.0 != b.0 or a.1 == b.1 }
  }

  claim every (id, staged) in edits { content.at(id) == staged.item }
  claim every id: ItemId {
    if not edits.any(it => it.0 == id) {
      content.at(id) == if removes(edits, id) { none } else { (old content).at(id) }
    }
  }

  for done, (id, staged) in edits {
    invariant every other: ItemId {
      content.at(other)
        == if removes(edits[..done], other) { none } else { (old content).at(other) }
    }

    if staged.item is none { content.set(id, none) }
  }

  for done, (id, staged) in edits {
    invariant every at, (other, it) in edits {
      if at < done or it.item is none { content.at(other) == it.item }
    }

    if staged.item is not none { content.set(id, staged.item) }
  }
}

spec fn removes(edits: [(ItemId, Edit)], id: ItemId) -> Bool {
  any (edited, staged) in edits {
    staged.item is none and (id == edited or id.translates(edited))
  }
}

// Names one state of the live content and of a release, and so one preview.
pub data Stamp { version: Int, revision: Int }

pub Stamp is Shown {
  fn text(self) -> Text { "{@version}.{@revision}" }
}

pub spec fn State.has_stamp(self, id: ReleaseId, stamp: Stamp) -> Bool {
  @version == stamp.version and @releases.revision_of(id) == stamp.revision
}

pub fn State.stamp(self, id: ReleaseId) -> Stamp {
  claim if succeeds { @has_stamp(id, result) }

  Stamp { version: @version, revision: @releases.revision(id) }
}

pub fn State.check_stamp(self, id: ReleaseId, previewed: Stamp) {
  claim succeeds == @has_stamp(id, previewed)

  if previewed != @stamp(id) {
    fail Rejection(:outdated, "something has changed, so preview again")
  }
}

// The approval was worked out from an earlier State, so this checks that it still applies.
pub fn State.publish(edit self, approval: Approval) {
  claim succeeds == (old self).has_stamp(approval.release, approval.review.stamp)
  claim if succeeds {
    approval.review.stamp.version == old @version and @version == old @version + 1
  }

  claim if succeeds and (old self).is_valid() { @is_valid() and @follows(old self) }

  // Every edit goes live, and nothing else does.
  claim if succeeds {
    every id: ItemId { @live.at(id) == (old self).drafted(approval.release, id) }
  }

  claim if succeeds {
    review.links_follow(@links, old @links, approval.review.pages)
  }

  claim if succeeds { @releases.lack_just(approval.release, old @releases) }
  claim if succeeds { @stale.follow(old @stale, approval.review.translations) }

  @check_stamp(approval.release, approval.review.stamp)
  @version += 1
  edits = @releases.edits_of(approval.release)
  replaced = conflicts.replaced_by_any(@live, edits)

  // Every item that changes is recorded, so a later commit can't overwrite it unseen.
  prove every id: ItemId {
    replaced.has(id) or @drafted(approval.release, id) == @live.at(id)
  }

  conflicts.record_changes(edit @last_changes, replaced, @version)
  apply(edit @live, edits)
  review.record_links(edit @links, approval.review.pages)
  @stale.apply(approval.review.translations)
  @releases.discard(approval.release)
}

// ## Data from before translations kept the snippets that they write out

// Takes each translation to be made from the snippets as they now stand, live or in its release, so
// that the marks stay as they are. This runs once, before a store's first request.
pub fn State.upgrade(edit self) {
  claim if old @is_upgraded { identical(self, old self) }
  claim if (old @releases).is_valid() { @is_valid() }
  claim identical(self, State { ..old self, live: @live, releases: @releases, is_upgraded: true })
  claim every id: ItemId { @live.at(id)?.text == (old @live).at(id)?.text }

  if @is_upgraded { return }
  for release in @releases.ids() {
    @upgrade_release(release) catch _ { panic("it was just listed") }
  }

  for id in @live.translations() {
    item = @live.item(id) else panic("it was just listed")
    snippets = written_out_as_put(id, item, used => @live.text(used))
    if not snippets.is_empty() { @live.set(id, Item { ..item, written_out: snippets }) }
  }

  @is_upgraded = true
}

fn State.upgrade_release(edit self, release: ReleaseId) {
  edits = @releases.edits_of(release)
  for (id, staged) in edits {
    item = staged.item else continue
    snippets = written_out_as_put(id, item, used => @draft_item(release, used)?.text)
    if not snippets.is_empty() { @releases.upgrade_edit(release, id, snippets) }
  }

  // An earlier preview didn't say which marks would go.
  if edits.any(((id, _)) => ([id] + @live.translations_of(id)).any(it => @stale.is_marked(it))) {
    @releases.outdate_stamp(release)
  }
}

// This starts from the wording that was translated, so that a stale translation loses its mark if
// that comes back.
fn written_out_as_put(
  id: ItemId,
  item: Item,
  text_of: fn(ItemId) -> Text?,
) -> List<SnippetWording> {
  wording = item.translated_from else return []
  written_out.find(id, item.text, used => if used == id.source() { wording } else { text_of(used) })
}
