// A release renames a page if it puts a `moved` line on a live article that hadn't moved.
import ./content { Content }
import ./items { ItemId }
import ./markup
import ./meaning
import ./names { Name }

// The name to which an item is renamed by giving it this text, or none if that's no rename.
pub spec fn new_name_by(live: Content, id: ItemId, text: Text?) -> Name? {
  opaque
  if id is :article(article) and meaning.is_own_page(live, article) and text is some(it) {
    markup.parsed(it)?.moved_to
  } else {
    none
  }
}

pub fn new_name(live: Content, id: ItemId, text: Text?) -> Name? {
  claim result == new_name_by(live, id, text)

  if id is not :article(_) { return none }
  name = try markup.moved_to(try text)
  if markup.moved_to(try live.text(id)) is none { name } else { none }
}

// Whether those who read `earlier` under a page's old name would read `later` instead.
pub spec fn takes_the_place_of(
  live: Content,
  draft: Content,
  later: ItemId,
  earlier: ItemId,
) -> Bool {
  opaque
  earlier is :translation(:article(old_name), language)
    and live.at(earlier) is not none
    and meaning.is_own_page(live, old_name)
    and meaning.new_name(draft, old_name) is some(name)
    and later == :translation(:article(name), language)
}

// Each live translation of a page that the draft renames, with its id under the new name.
pub fn successors(live: Content, draft: Content, edited: [ItemId]) -> List<(ItemId, ItemId)> {
  claim every (earlier, later) in result { takes_the_place_of(live, draft, later, earlier) }
  claim if draft.differs_only_by(live, edited) {
    every earlier: ItemId {
      every later: ItemId {
        if takes_the_place_of(live, draft, later, earlier) { result.has((earlier, later)) }
      }
    }
  }

  edited.flat_map(id => successors_of(live, draft, id))
}

fn successors_of(live: Content, draft: Content, id: ItemId) -> List<(ItemId, ItemId)> {
  claim every earlier: ItemId {
    every later: ItemId {
      result.has((earlier, later))
        == (earlier.translates(id) and takes_the_place_of(live, draft, later, earlier))
    }
  }

  name = new_name(live, id, draft.text(id)) else return []
  live.translations_of(id).map(earlier => {
    :translation(_, language) = earlier else panic("it's a translation")
    (earlier, ItemId.translation(:article(name), language))
  })
}
