// Finds the edits that would overwrite or hide something which their writer hasn't seen.
import server/store
import ./content { Content }
import ./items { ItemId }
import ./problems { Problem }
import ./rejection { Rejection }
import ./releases { Edit }
import ./renames

// The version that last put or removed each item. It's 0 for one that has no row.
pub type LastChanges = store.Table<Text, Int>

pub spec fn version_in(last_changes: LastChanges, id: ItemId) -> Int {
  opaque
  last_changes.row(id.spelling()) else 0
}

pub fn last_change(last_changes: LastChanges, id: ItemId) -> Int {
  claim result == version_in(last_changes, id)

  last_changes.get(id.key()) else 0
}

// An edit replaces its own item, and a removal also takes that item's live translations.
pub spec fn replaces(live: Content, id: ItemId, staged: Edit, lost: ItemId) -> Bool {
  lost == id or (staged.item is none and lost.translates(id) and live.at(lost) is not none)
}

fn replaced_by(live: Content, id: ItemId, staged: Edit) -> List<ItemId> {
  claim every lost: ItemId { result.has(lost) == replaces(live, id, staged, lost) }

  if staged.item is none { [id] + live.translations_of(id) } else { [id] }
}

pub fn replaced_by_any(live: Content, edits: [(ItemId, Edit)]) -> List<ItemId> {
  claim every (id, staged) in edits {
    every lost: ItemId {
      if replaces(live, id, staged, lost) { result.has(lost) }
    }
  }

  edits.flat_map(((id, staged)) => replaced_by(live, id, staged))
}

// A rename hides the old name's translations, and so answers for each one that has ever been
// changed. That includes those that are gone, since the new name may have a copy.
pub spec fn leaves_behind(
  live: Content,
  last_changes: LastChanges,
  id: ItemId,
  staged: Edit,
  lost: ItemId,
) -> Bool {
  renames.new_name_by(live, id, staged.item?.text) is not none
    and lost.translates(id)
    and last_changes.row(lost.spelling()) is not none
}

fn left_behind_by(
  live: Content,
  last_changes: LastChanges,
  id: ItemId,
  staged: Edit,
) -> List<ItemId> {
  claim every lost: ItemId {
    result.has(lost) == leaves_behind(live, last_changes, id, staged, lost)
  }

  if renames.new_name(live, id, staged.item?.text) is none { return [] }
  found = items.ids_of(last_changes.all().with_prefix("{id}@").keys())
  prove every lost: ItemId {
    found.has(lost) == (lost.translates(id) and last_changes.row(lost.spelling()) is not none)
  } by {
    items.translations_share_a_prefix(lost, id)
  }

  found
}

// An item that the release edits goes by that edit's base alone, and not by a rename's.
spec fn loses(
  live: Content,
  last_changes: LastChanges,
  edits: [(ItemId, Edit)],
  lost: ItemId,
) -> Bool {
  is_edited = edits.any(it => it.0 == lost)
  any (id, staged) in edits {
    version_in(last_changes, lost) > staged.base
      and (replaces(live, id, staged, lost)
        or (leaves_behind(live, last_changes, id, staged, lost) and not is_edited))
  }
}

pub fn find(live: Content, last_changes: LastChanges, edits: [(ItemId, Edit)]) -> List<Problem> {
  claim result.is_empty() == every lost: ItemId { not loses(live, last_changes, edits, lost) }

  edited = Set.of(edits.map(it => it.0))
  overtaken =
    Set.of(edits.flat_map(((id, staged)) => overtaking(live, last_changes, edited, id, staged)))
  prove every lost: ItemId {
    overtaken.has(lost) == loses(live, last_changes, edits, lost)
  }

  overtaken.map(lost => Problem.conflict(lost, last_change(last_changes, lost)))
}

// What one edit would replace or leave behind, of the items that are newer than it.
fn overtaking(
  live: Content,
  last_changes: LastChanges,
  edited: Set<ItemId>,
  id: ItemId,
  staged: Edit,
) -> List<ItemId> {
  claim every lost: ItemId {
    result.has(lost)
      == (version_in(last_changes, lost) > staged.base
        and (replaces(live, id, staged, lost)
          or (leaves_behind(live, last_changes, id, staged, lost) and not edited.has(lost))))
  }

  left_behind = left_behind_by(live, last_changes, id, staged).filter(it => not edited.has(it))
  (replaced_by(live, id, staged) + left_behind).filter(
    it => last_change(last_changes, it) > staged.base
  )
}

// If one of a translation's live originals is newer than `base`, there's no telling which wording
// was translated.
pub fn check_wording(
  last_changes: LastChanges,
  translation: ItemId,
  originals: [ItemId],
  base: Int,
) {
  var newer = originals.filter(id => last_change(last_changes, id) > base)
  if newer.is_empty() { return }

  // The writer will answer with a newer VERSION, which also says that they've seen the translation.
  // So if that has changed too, this is their only chance to hear of it.
  if last_change(last_changes, translation) > base { newer.push(translation) }
  var detail = ""
  for at, id in newer {
    name: Text = if id == translation.source() { "the source" } else { id.key() }
    detail.add(if at == 0 { "{name} was changed" } else { ", and {name}" })
    detail.add(" in version {last_change(last_changes, id)}")
  }

  fail Rejection(:outdated, detail)
}

pub fn record_changes(edit last_changes: LastChanges, ids: [ItemId], version: Int) {
  claim every id: ItemId {
    version_in(last_changes, id)
      == if ids.has(id) { version } else { version_in(old last_changes, id) }
  }

  for changed in ids { last_changes.put(changed.key(), version) }
}
