// A release's *draft* is what would be live if it were committed now. `drafted` defines it, and
// there are three ways to read it, so that a request costs no more than what it's about:
// - `draft_item` gives one item, for GET and the edits.
// - `draft_for` gives enough for one audience's page, for VIEW.
// - `draft` gives all of it, for whatever compares it with the live content.
part of state

// An item is as the release's edit has it. With no edit it stays as it is, unless it translates a
// source that the release removes.
pub spec fn State.drafted(self, release: ReleaseId, id: ItemId) -> Item? {
  opaque
  if @releases.edit_of(release, id) is some(staged) { return staged.item }
  if id is :translation(source, _)
      and @releases.edit_of(release, source.id()) is some(staged)
      and staged.item is none {
    return none
  }

  @live.at(id)
}

pub spec fn State.has_draft(self, release: ReleaseId, draft: Content) -> Bool {
  every id: ItemId { draft.at(id) == @drafted(release, id) }
}

pub fn State.draft_item(self, release: ReleaseId, id: ItemId) -> Item? {
  claim result == @drafted(release, id)

  if @releases.find_edit(release, id) is some(staged) { return staged.item }
  if @releases.find_edit(release, id.source()) is some(staged) and staged.item is none {
    return none
  }

  @live.item(id)
}

// The live content with just those of the release's edits that one audience's page is made from.
pub fn State.draft_for(self, release: ReleaseId, article: Name, audience: Audience) -> Content {
  claim if succeeds {
    every draft: Content {
      if @has_draft(release, draft) {
        meaning.served(result, article, audience) == meaning.served(draft, article, audience)
      }
    }
  }

  @releases.check_open(release)
  ids = @excerpt(release, article, audience)
  var part = copy @live
  apply(edit part, @releases.edits_among(release, ids))
  prove every id in ids {
    if ids.has(id.source()) { part.at(id) == @drafted(release, id) }
  }

  prove every draft: Content {
    if @has_draft(release, draft) {
      meaning.served(part, article, audience) == meaning.served(draft, article, audience)
    }
  } by {
    if @has_draft(release, draft) {
      affected.an_excerpt_reads_alike(part, draft, ids, article, audience)
    }
  }

  part
}

// This is public for privacy.stet.
pub fn State.excerpt(self, release: ReleaseId, article: Name, audience: Audience) -> Set<ItemId> {
  claim every draft: Content {
    if @has_draft(release, draft) { excerpts.are_just_enough(result, draft, article, audience) }
  }

  excerpts.find(article, audience, id => @draft_item(release, id)?.text)
}

pub fn State.draft(self, release: ReleaseId) -> Content {
  claim if succeeds {
    every id: ItemId { result.at(id) == @drafted(release, id) }
  }

  var draft = copy @live
  apply(edit draft, @releases.edits_of(release))
  draft
}

// The removals come first, so that a source's can't swallow a translation that is put.
fn apply(edit content: Content, edits: [(ItemId, Edit)]) {
  proved require every a in edits {
    every b in edits { a.0 != b.0 or a.1 == b.1 }
  }

  claim every (id, staged) in edits { content.at(id) == staged.item }
  claim every id: ItemId {
    if not edits.any(it => it.0 == id) {
      content.at(id) == if removes(edits, id) { none } else { (old content).at(id) }
    }
  }

  for done, (id, staged) in edits {
    invariant every other: ItemId {
      content.at(other)
        == if removes(edits[..done], other) { none } else { (old content).at(other) }
    }

    if staged.item is none { content.set(id, none) }
  }

  for done, (id, staged) in edits {
    invariant every at, (other, it) in edits {
      if at < done or it.item is none { content.at(other) == it.item }
    }

    if staged.item is not none { content.set(id, staged.item) }
  }
}

spec fn removes(edits: [(ItemId, Edit)], id: ItemId) -> Bool {
  any (edited, staged) in edits {
    staged.item is none and (id == edited or id.translates(edited))
  }
}
