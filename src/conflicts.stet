// Finds the edits that would overwrite something which their writer hasn't seen.
import server/store
import ./content { Content }
import ./items { ItemId }
import ./problems { Problem }
import ./rejection { Rejection }
import ./releases { Edit }

// The version that last put or removed each item. It's 0 for one that has no row.
pub type LastChanges = store.Table<Text, Int>

pub spec fn version_in(last_changes: LastChanges, id: ItemId) -> Int {
  opaque
  last_changes.row(id.spelling()) else 0
}

pub fn last_change(last_changes: LastChanges, id: ItemId) -> Int {
  claim result == version_in(last_changes, id)

  last_changes.get(id.key()) else 0
}

// An edit replaces its own item, and a removal also takes that item's live translations.
pub spec fn replaces(live: Content, id: ItemId, staged: Edit, lost: ItemId) -> Bool {
  lost == id or (staged.item is none and lost.translates(id) and live.at(lost) is not none)
}

fn replaced_by(live: Content, id: ItemId, staged: Edit) -> List<ItemId> {
  claim every lost: ItemId { result.has(lost) == replaces(live, id, staged, lost) }

  if staged.item is none { [id] + live.translations_of(id) } else { [id] }
}

pub fn replaced_by_any(live: Content, edits: [(ItemId, Edit)]) -> List<ItemId> {
  claim every (id, staged) in edits {
    every lost: ItemId {
      if replaces(live, id, staged, lost) { result.has(lost) }
    }
  }

  edits.flat_map(((id, staged)) => replaced_by(live, id, staged))
}

spec fn loses(
  live: Content,
  last_changes: LastChanges,
  edits: [(ItemId, Edit)],
  lost: ItemId,
) -> Bool {
  any (id, staged) in edits {
    replaces(live, id, staged, lost) and version_in(last_changes, lost) > staged.base
  }
}

pub fn find(live: Content, last_changes: LastChanges, edits: [(ItemId, Edit)]) -> List<Problem> {
  claim result.is_empty() == every lost: ItemId { not loses(live, last_changes, edits, lost) }

  var overtaken = Set<ItemId>()
  for (id, staged) in edits {
    replaced = replaced_by(live, id, staged)
    overtaken.extend(replaced.filter(lost => last_change(last_changes, lost) > staged.base))
  }

  overtaken.map(lost => Problem.conflict(lost, last_change(last_changes, lost)))
}

// If one of a translation's live originals is newer than `base`, there's no telling which wording
// was translated.
pub fn check_wording(
  last_changes: LastChanges,
  translation: ItemId,
  originals: [ItemId],
  base: Int,
) {
  var newer = originals.filter(id => last_change(last_changes, id) > base)
  if newer.is_empty() { return }

  // The writer will answer with a newer VERSION, which also says that they've seen the translation.
  // So if that has changed too, this is their only chance to hear of it.
  if last_change(last_changes, translation) > base { newer.push(translation) }
  var detail = ""
  for at, id in newer {
    name: Text = if id == translation.source() { "the source" } else { id.key() }
    detail.add(if at == 0 { "{name} was changed" } else { ", and {name}" })
    detail.add(" in version {last_change(last_changes, id)}")
  }

  fail Rejection(:outdated, detail)
}

pub fn record_changes(edit last_changes: LastChanges, ids: [ItemId], version: Int) {
  claim every id: ItemId {
    version_in(last_changes, id)
      == if ids.has(id) { version } else { version_in(old last_changes, id) }
  }

  for changed in ids { last_changes.put(changed.key(), version) }
}
