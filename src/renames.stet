// A release renames a page if it puts a `moved` line on a live article that hadn't moved.
import ./content { Content }
import ./items { ItemId }
import ./markup
import ./meaning
import ./names { Name }
import ./releases { Edit }

// The name to which an edit renames its item, or none if it's no rename.
pub spec fn new_name_by(live: Content, id: ItemId, staged: Edit) -> Name? {
  opaque
  if id is :article(article) and meaning.is_own_page(live, article) and staged.item is some(item) {
    markup.parsed(item.text)?.moved_to
  } else {
    none
  }
}

pub fn new_name(live: Content, id: ItemId, staged: Edit) -> Name? {
  claim result == new_name_by(live, id, staged)

  if id is not :article(_) { return none }
  name = try markup.moved_to((try staged.item).text)
  if markup.moved_to(try live.text(id)) is none { name } else { none }
}

// Whether those who read one translation under a page's old name would read the other instead.
pub spec fn takes_the_place_of(live: Content, draft: Content, id: ItemId, earlier: ItemId) -> Bool {
  earlier is :translation(:article(old_name), language)
    and meaning.is_own_page(live, old_name)
    and meaning.new_name(draft, old_name) is some(name)
    and id == :translation(:article(name), language)
}
