// A release renames a page if it puts a `moved` line on a live article that hadn't moved.
//
// Each live translation of that page is then a *predecessor* of the one in the same language under
// the new name, which is its *successor*. AMEND takes a successor's source wording from its
// predecessor, and a preview says so if a predecessor's stale mark doesn't reach its successor.
import ./content { Content }
import ./items { Item, ItemId }
import ./markup
import ./meaning
import ./names { Name }
import ./releases { ReleaseId }
import ./state { State }

// The name to which an item is renamed by giving it this text, or none if that's no rename.
pub spec fn new_name_by(live: Content, id: ItemId, text: Text?) -> Name? {
  opaque
  if id is :article(article) and meaning.is_own_page(live, article) and text is some(it) {
    markup.parsed(it)?.moved_to
  } else {
    none
  }
}

pub fn new_name(live: Content, id: ItemId, text: Text?) -> Name? {
  claim result == new_name_by(live, id, text)

  if id is not :article(_) { return none }
  name = try markup.moved_to(try text)
  if markup.moved_to(try live.text(id)) is none { name } else { none }
}

// Whether those who read `earlier` under a page's old name would read `later` instead.
pub spec fn is_predecessor(live: Content, draft: Content, earlier: ItemId, later: ItemId) -> Bool {
  opaque
  earlier is :translation(:article(old_name), language)
    and live.at(earlier) is not none
    and meaning.is_own_page(live, old_name)
    and meaning.new_name(draft, old_name) is some(name)
    and later == :translation(:article(name), language)
}

// ## For a preview, which has the whole draft

pub data Succession { predecessor: ItemId, successor: ItemId }

// There's one for each live translation of a page that the draft renames.
pub fn successions(live: Content, draft: Content, edited: [ItemId]) -> List<Succession> {
  claim every it in result { is_predecessor(live, draft, it.predecessor, it.successor) }
  claim if draft.differs_only_by(live, edited) {
    every predecessor: ItemId {
      every successor: ItemId {
        if is_predecessor(live, draft, predecessor, successor) {
          result.has(Succession { predecessor, successor })
        }
      }
    }
  }

  edited.flat_map(id => successions_from(live, draft, id))
}

fn successions_from(live: Content, draft: Content, source: ItemId) -> List<Succession> {
  claim every it: Succession {
    result.has(it)
      == (it.predecessor.translates(source)
        and is_predecessor(live, draft, it.predecessor, it.successor))
  }

  name = new_name(live, source, draft.text(source)) else return []
  live.translations_of(source).map(predecessor => {
    :translation(_, language) = predecessor else panic("it's a translation")
    Succession { predecessor, successor: :translation(:article(name), language) }
  })
}

// ## For AMEND, which mustn't read the whole release

// This is none unless the translation has exactly one predecessor.
pub fn sole_predecessor(state: State, release: ReleaseId, id: ItemId) -> Item? {
  claim every draft: Content {
    if state.has_draft(release, draft) { is_sole_predecessor(result, state.live, draft, id) }
  }

  found = predecessors(state, release, id)
  first = try found.first()
  if found.all(it => it == first) { state.live.item(first) } else { none }
}

// Whether `found` is the translation's one predecessor, or else is none since it has none or
// several.
pub spec fn is_sole_predecessor(found: Item?, live: Content, draft: Content, id: ItemId) -> Bool {
  (found is none or any earlier: ItemId { is_predecessor(live, draft, earlier, id) })
    and every earlier: ItemId {
      if is_predecessor(live, draft, earlier, id) {
        is_alone = every other: ItemId {
          other == earlier or not is_predecessor(live, draft, other, id)
        }

        found == if is_alone { live.at(earlier) } else { none }
      }
    }
}

fn predecessors(state: State, release: ReleaseId, id: ItemId) -> List<ItemId> {
  claim every draft: Content {
    if state.has_draft(release, draft) {
      every earlier: ItemId {
        result.has(earlier) == is_predecessor(state.live, draft, earlier, id)
      }
    }
  }

  :translation(:article(name), language) = id else return []
  state.releases.moved_to(release, name).filter_map(moved => {
    :article(old_name) = moved else return none
    earlier = ItemId.translation(:article(old_name), language)
    text = state.releases.find_edit(release, moved)?.item?.text
    is_renamed = new_name(state.live, moved, text) == name
    if is_renamed and state.live.has(earlier) { earlier } else { none }
  })
}
