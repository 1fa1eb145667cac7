// A whole set of items: what is live, or what would be after a release. A copy is cheap, since it
// shares its rows with the original.
import server/store
import ./items { Item, ItemId }

pub type Content { items: store.Table<Text, Item> = store.Table() }

pub Content is store.Tables

pub fn Content.new() -> Content { Content {} }

pub fn Content.has(self, id: ItemId) -> Bool { @items.has(id.key()) }

pub fn Content.text(self, id: ItemId) -> Text? { @items.get(id.key())?.text }

// Puts an item, or removes it.
pub fn Content.set(edit self, id: ItemId, take replacement: Item?) {
  if take replacement is some(item) { @items.put(id.key(), item) } else { @items.remove(id.key()) }
}
