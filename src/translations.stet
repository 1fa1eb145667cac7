// Marks the translations whose source wording has changed. A translation keeps the wording that it
// was made from, so a mark also goes if the source is changed back.
import server/store
import ./affected
import ./content { Content }
import ./items { Item, ItemId, SnippetWording }
import ./markup
import ./names { Name }
import ./renames
import ./written_out

data Marked {}

// The live translations that are stale.
pub type StaleMarks { marked: store.Table<Text, Marked> = store.Table() }

pub StaleMarks is store.Tables

pub fn StaleMarks.new() -> StaleMarks { StaleMarks {} }

pub fn StaleMarks.keys_after(self, key: Text, limit: Size) -> List<Text> {
  @marked.all().after(key).limit(limit).keys()
}

pub spec fn StaleMarks.has(self, id: ItemId) -> Bool {
  opaque
  @marked.row(id.spelling()) is not none
}

pub fn StaleMarks.is_marked(self, id: ItemId) -> Bool {
  claim result == @has(id)

  @marked.has(id.key())
}

// A translation is out of date if its source wording isn't what was translated.
pub spec fn is_out_of_date(content: Content, id: ItemId) -> Bool {
  id is :translation(source, _)
    and content.at(id) is some(translation)
    and content.at(source.id()) is not none
    and not was_made_from(translation, content, id)
}

// Whether it has the wording of its source, and of just the snippets that it writes out.
pub spec fn was_made_from(translation: Item, content: Content, id: ItemId) -> Bool {
  opaque
  content.at(id.source()) is some(original)
    and translation.translated_from is some(wording)
    and wording == markup.wording(original.text)
    and written_out.lists(translation.written_out, content, id, translation.text)
}

pub spec fn StaleMarks.are_right_for(self, content: Content) -> Bool {
  every id: ItemId { @has(id) == is_out_of_date(content, id) }
}

pub spec fn StaleMarks.has_marked_predecessor(
  self,
  live: Content,
  draft: Content,
  id: ItemId,
) -> Bool {
  opaque
  any earlier: ItemId {
    @has(earlier) and renames.is_predecessor(live, draft, earlier, id)
  }
}

pub proof fn same_items_have_the_same_marked_predecessors(
  marks: StaleMarks,
  live: Content,
  one: Content,
  other: Content,
) {
  claim if (every id: ItemId { one.at(id) == other.at(id) }) {
    every id: ItemId {
      marks.has_marked_predecessor(live, one, id) == marks.has_marked_predecessor(live, other, id)
    }
  }
}

pub data Verdict { translation: ItemId, is_stale: Bool }

// Each verdict is right for the draft, and whatever has none is as stale there as it is now.
pub spec fn are_enough(verdicts: [Verdict], live: Content, draft: Content) -> Bool {
  (every verdict in verdicts {
    verdict.is_stale == is_out_of_date(draft, verdict.translation)
  })
    and every id: ItemId {
      verdicts.any(it => it.translation == id)
        or is_out_of_date(draft, id) == is_out_of_date(live, id)
    }
}

// Whether these marks are `before` with the verdicts applied.
pub spec fn StaleMarks.follow(self, before: StaleMarks, verdicts: [Verdict]) -> Bool {
  every id: ItemId {
    verdicts.any(it => it.translation == id and it.is_stale == @has(id))
      or (not verdicts.any(it => it.translation == id) and @has(id) == before.has(id))
  }
}

pub fn StaleMarks.apply(edit self, verdicts: [Verdict]) {
  claim @follow(old self, verdicts)

  for verdict in verdicts { @set(verdict) }
}

fn StaleMarks.set(edit self, verdict: Verdict) {
  claim every id: ItemId {
    @has(id) == if id == verdict.translation { verdict.is_stale } else { (old self).has(id) }
  }

  key = verdict.translation.key()
  if verdict.is_stale { @marked.put(key, Marked {}) } else { @marked.remove(key) }
}

// The translations that would be live with no mark, and either have one now, or are edited and
// have a marked predecessor.
pub fn StaleMarks.cleared_by(
  self,
  verdicts: [Verdict],
  live: Content,
  draft: Content,
  edited: [ItemId],
) -> List<ItemId> {
  claim if draft.differs_only_by(live, edited) {
    every id: ItemId {
      result.has(id)
        == ((@has(id) or (edited.has(id) and @has_marked_predecessor(live, draft, id)))
          and draft.at(id) is not none
          and verdicts.any(it => it.translation == id and not it.is_stale))
    }
  }

  successors = @edited_successors_of_marked(live, draft, edited)
  verdicts
    .filter(it => not it.is_stale and draft.has(it.translation))
    .map(it => it.translation)
    .filter(id => @is_marked(id) or successors.has(id))
}

fn StaleMarks.edited_successors_of_marked(
  self,
  live: Content,
  draft: Content,
  edited: [ItemId],
) -> Set<ItemId> {
  claim if draft.differs_only_by(live, edited) {
    every id: ItemId {
      result.has(id) == (edited.has(id) and @has_marked_predecessor(live, draft, id))
    }
  }

  marked = renames.successions(live, draft, edited).filter(it => @is_marked(it.predecessor))
  Set.of(marked.map(it => it.successor)).intersection(Set.of(edited))
}

// Judges each translation that a release edits, or any part of whose source wording it edits.
pub fn judge(live: Content, draft: Content, edited: [ItemId]) -> List<Verdict> {
  claim if draft.differs_only_by(live, edited) { are_enough(result, live, draft) }
  claim every id in edited {
    if id is :translation(_, _) { result.any(it => it.translation == id) }
  }

  touched = touched_translations(live, edited).union(Set.of(writing_out_any(draft, edited)))
  prove every id: ItemId {
    if draft.differs_only_by(live, edited) and not touched.has(id) {
      is_out_of_date(draft, id) == is_out_of_date(live, id)
    }
  } by {
    nothing_else_matters(draft, live, id)
  }

  touched.into_list()
    .sorted_by(id => id.key())
    .map(id => Verdict { translation: id, is_stale: is_stale(draft, id) })
}

// A mark depends only on the translation, its source and the snippets that it writes out.
pub proof fn nothing_else_matters(one: Content, other: Content, id: ItemId) {
  claim if one.at(id) is some(translation)
      and other.at(id) == translation
      and written_out.is_unchanged(one, other, id, translation.text) {
    is_out_of_date(one, id) == is_out_of_date(other, id)
  }

  if one.at(id) is some(translation)
      and written_out.is_unchanged(one, other, id, translation.text) {
    written_out.nothing_else_matters(one, other, id, translation.text, translation.written_out)
  }
}

pub proof fn same_items_are_as_stale(one: Content, other: Content) {
  claim if (every id: ItemId { one.at(id) == other.at(id) }) {
    every id: ItemId { is_out_of_date(one, id) == is_out_of_date(other, id) }
  }

  if (every id: ItemId { one.at(id) == other.at(id) }) {
    prove every id: ItemId { is_out_of_date(one, id) == is_out_of_date(other, id) } by {
      nothing_else_matters(one, other, id)
    }
  }
}

fn touched_translations(live: Content, edited: [ItemId]) -> Set<ItemId> {
  claim every id in result { id is :translation(_, _) }
  claim every id: ItemId {
    if id is :translation(source, _)
        and (edited.has(id) or (edited.has(source.id()) and live.at(id) is not none)) {
      result.has(id)
    }
  }

  var touched = Set.of(edited.filter(id => id is :translation(_, _)))
  for done, source in edited {
    invariant every id: ItemId {
      if id is :translation(original, _)
          and (edited.has(id) or (edited[..done].has(original.id()) and live.at(id) is not none)) {
        touched.has(id)
      }
    }

    touched.extend(live.translations_of(source))
  }

  touched
}

// The translations that write out an edited snippet.
fn writing_out_any(draft: Content, edited: [ItemId]) -> List<ItemId> {
  claim every id in result { id is :translation(_, _) }
  claim every id: ItemId {
    every name: Name {
      if id is :translation(_, _) and writes_out(draft, id, name) and edited.has(:snippet(name)) {
        result.has(id)
      }
    }
  }

  snippets = Set.of(edited.filter(id => id is :snippet(_)))
  reached = affected.reached_from(draft, snippets.keys())
  prove every id: ItemId {
    every name: Name {
      if writes_out(draft, id, name) and edited.has(:snippet(name)) { reached.has(id.source()) }
    }
  } by {
    if draft.at(id) is some(translation) {
      written_out.users_lead_to_the_source(reached, draft, id, translation.text)
    }
  }

  translations_of_any(draft, reached.keys()).filter(id => writes_out_any(draft, id, snippets))
}

spec fn writes_out(content: Content, id: ItemId, snippet: Name) -> Bool {
  content.at(id) is some(translation)
    and written_out.writes_out(content, id, translation.text, snippet)
}

fn translations_of_any(content: Content, sources: [ItemId]) -> List<ItemId> {
  claim every id in result { id is :translation(_, _) }
  claim every id: ItemId {
    if id is :translation(_, _) and content.at(id) is not none and sources.has(id.source()) {
      result.has(id)
    }
  }

  sources.flat_map(source => content.translations_of(source))
}

fn writes_out_any(content: Content, id: ItemId, snippets: Set<ItemId>) -> Bool {
  claim result == any name: Name {
    writes_out(content, id, name) and snippets.has(:snippet(name))
  }

  text = content.text(id) else return false
  written_out_in(content, id, text).any(it => snippets.has(:snippet(it.name)))
}

fn written_out_in(content: Content, id: ItemId, text: Str) -> List<SnippetWording> {
  claim written_out.lists(result, content, id, text)

  written_out.find(id, text, used => content.text(used))
}

// One that has been removed isn't stale, so that it loses its mark.
fn is_stale(content: Content, id: ItemId) -> Bool {
  claim if id is :translation(_, _) { result == is_out_of_date(content, id) }

  translation = content.item(id) else return false
  source = content.text(id.source()) else panic("a sound draft has each translation's source")
  snippets = written_out_in(content, id, translation.text)
  proof written_out.only_one_list_is_right(
    snippets, translation.written_out, content, id, translation.text,
  )
  translation.translated_from != markup.wording(source) or translation.written_out != snippets
}
