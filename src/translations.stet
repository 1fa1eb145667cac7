// Marks the translations whose source wording has changed. A translation keeps the wording that it
// was made from, so a mark also goes if the source is changed back.
import server/store
import ./content { Content }
import ./items { ItemId }
import ./markup

data Marked {}

// The live translations that are stale.
pub type StaleMarks { marked: store.Table<Text, Marked> = store.Table() }

pub StaleMarks is store.Tables

pub fn StaleMarks.new() -> StaleMarks { StaleMarks {} }

pub fn StaleMarks.keys_after(self, key: Text, limit: Size) -> List<Text> {
  @marked.all().after(key).limit(limit).keys()
}

pub data Verdict { translation: ItemId, is_stale: Bool }

pub fn StaleMarks.set(edit self, verdict: Verdict) {
  key = verdict.translation.key()
  if verdict.is_stale { @marked.put(key, Marked {}) } else { @marked.remove(key) }
}

// Judges each translation that a release edits, or whose source it edits.
pub fn judge(live: Content, draft: Content, edited: [ItemId]) -> List<Verdict> {
  var touched = Set.of(edited.filter(id => id is :translation(_, _)))
  for id in edited { touched.extend(live.translations_of(id)) }
  touched
    .map(id => Verdict { translation: id, is_stale: is_stale(draft, id) })
    .sorted_by(it => it.translation.key())
}

// One that has been removed isn't stale, so that it loses its mark.
fn is_stale(content: Content, id: ItemId) -> Bool {
  translation = content.item(id) else return false
  source = content.text(id.source()) else panic("a sound draft has each translation's source")
  translation.translated_from != markup.wording(source)
}
