// Marks the translations whose source wording has changed. A translation keeps the wording that it
// was made from, so a mark also goes if the source is changed back.
import server/store
import ./affected
import ./content { Content }
import ./items { Item, ItemId }
import ./markup
import ./written_out

data Marked {}

// The live translations that are stale.
pub type StaleMarks { marked: store.Table<Text, Marked> = store.Table() }

pub StaleMarks is store.Tables

pub fn StaleMarks.new() -> StaleMarks { StaleMarks {} }

pub fn StaleMarks.keys_after(self, key: Text, limit: Size) -> List<Text> {
  @marked.all().after(key).limit(limit).keys()
}

pub spec fn StaleMarks.has(self, id: ItemId) -> Bool {
  opaque
  @marked.row(id.spelling()) is not none
}

pub fn StaleMarks.is_marked(self, id: ItemId) -> Bool {
  claim result == @has(id)

  @marked.has(id.key())
}

// A translation is out of date if its source wording isn't what was translated.
pub spec fn is_out_of_date(content: Content, id: ItemId) -> Bool {
  id is :translation(source, _)
    and content.at(id) is some(translation)
    and content.at(source.id()) is not none
    and not was_made_from(translation, content, id)
}

// Whether it has the wording of its source, and of just the snippets that it writes out.
pub spec fn was_made_from(translation: Item, content: Content, id: ItemId) -> Bool {
  opaque
  content.at(id.source()) is some(original)
    and translation.translated_from is some(wording)
    and wording == markup.wording(original.text)
    and written_out.lists(translation.written_out, content, id, translation.text)
}

pub spec fn StaleMarks.are_right_for(self, content: Content) -> Bool {
  every id: ItemId { @has(id) == is_out_of_date(content, id) }
}

pub data Verdict { translation: ItemId, is_stale: Bool }

// Each verdict is right for the draft, and whatever has none is as stale there as it is now.
pub spec fn are_enough(verdicts: [Verdict], live: Content, draft: Content) -> Bool {
  (every verdict in verdicts {
    verdict.is_stale == is_out_of_date(draft, verdict.translation)
  })
    and every id: ItemId {
      verdicts.any(it => it.translation == id)
        or is_out_of_date(draft, id) == is_out_of_date(live, id)
    }
}

// Whether these marks are `before` with the verdicts applied.
pub spec fn StaleMarks.follow(self, before: StaleMarks, verdicts: [Verdict]) -> Bool {
  every id: ItemId {
    verdicts.any(it => it.translation == id and it.is_stale == @has(id))
      or (not verdicts.any(it => it.translation == id) and @has(id) == before.has(id))
  }
}

pub fn StaleMarks.apply(edit self, verdicts: [Verdict]) {
  claim @follow(old self, verdicts)

  for verdict in verdicts { @set(verdict) }
}

fn StaleMarks.set(edit self, verdict: Verdict) {
  claim every id: ItemId {
    @has(id) == if id == verdict.translation { verdict.is_stale } else { (old self).has(id) }
  }

  key = verdict.translation.key()
  if verdict.is_stale { @marked.put(key, Marked {}) } else { @marked.remove(key) }
}

// The translations that stay in the draft, and would lose their marks.
pub fn StaleMarks.cleared_by(self, verdicts: [Verdict], draft: Content) -> List<ItemId> {
  claim every id: ItemId {
    result.has(id)
      == (@has(id)
        and draft.at(id) is not none
        and verdicts.any(it => it.translation == id and not it.is_stale))
  }

  verdicts
    .filter(it => not it.is_stale and @is_marked(it.translation) and draft.has(it.translation))
    .map(it => it.translation)
}

// Judges each translation that a release edits, or any part of whose source wording it edits.
pub fn judge(live: Content, draft: Content, edited: [ItemId]) -> List<Verdict> {
  claim if draft.differs_only_by(live, edited) { are_enough(result, live, draft) }

  touched_translations(live, edited)
    .union(Set.of(writing_out_any(draft, edited)))
    .into_list()
    .sorted_by(id => id.key())
    .map(id => Verdict { translation: id, is_stale: is_stale(draft, id) })
}

fn touched_translations(live: Content, edited: [ItemId]) -> Set<ItemId> {
  claim every id in result { id is :translation(_, _) }
  claim every id: ItemId {
    if id is :translation(source, _)
        and (edited.has(id) or (edited.has(source.id()) and live.at(id) is not none)) {
      result.has(id)
    }
  }

  var touched = Set.of(edited.filter(id => id is :translation(_, _)))
  for done, source in edited {
    invariant every id in touched { id is :translation(_, _) }
    invariant every id: ItemId {
      if id is :translation(original, _)
          and (edited.has(id) or (edited[..done].has(original.id()) and live.at(id) is not none)) {
        touched.has(id)
      }
    }

    touched.extend(live.translations_of(source))
  }

  touched
}

// The translations that write out an edited snippet.
fn writing_out_any(draft: Content, edited: [ItemId]) -> List<ItemId> {
  snippets = Set.of(edited.filter(id => id is :snippet(_)))
  affected.reached_from(draft, snippets.keys())
    .keys()
    .flat_map(source => draft.translations_of(source))
    .filter(id => {
      text = draft.text(id) else panic("it was just listed")
      written_out
        .find(id, text, used => draft.text(used))
        .any(it => snippets.has(:snippet(it.name)))
    })
}

// One that has been removed isn't stale, so that it loses its mark.
fn is_stale(content: Content, id: ItemId) -> Bool {
  claim if id is :translation(_, _) { result == is_out_of_date(content, id) }

  translation = content.item(id) else return false
  source = content.text(id.source()) else panic("a sound draft has each translation's source")
  translation.translated_from != markup.wording(source)
    or translation.written_out != written_out.find(id, translation.text, used => content.text(used))
}
