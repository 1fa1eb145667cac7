// A whole set of items: what is live, or what would be after a release. A copy is cheap, since it
// shares its rows with the original.
import server/store
import ./audiences { Audience }
import ./items { Item, ItemId }
import ./names

data ItemIndexes { mentions: store.Index<Text> }

ItemIndexes is store.Indexes<Text, Item> {
  fn add_keys(edit self, key: Text, item: Item) {
    claim every user: ItemId {
      every used: ItemId {
        if user.spelling() == key and items.is_mentioned(used, user, item.text) {
          @mentions.has(used.spelling())
        }
      }
    }

    mentioned = items.mentions(ItemId.of_key(key), item.text)
    for done, used in mentioned {
      invariant every at in 0..done { @mentions.has(mentioned[at].spelling()) }

      @mentions.add(used.key())
    }
  }
}

pub type Content { items: store.Table<Text, Item, store.InMemory, ItemIndexes> = store.Table() }

pub Content is store.Tables

pub fn Content.new() -> Content { Content {} }

// The item with this id, for claims.
pub spec fn Content.at(self, id: ItemId) -> Item? {
  opaque
  @items.row(id.spelling())
}

// Whether the only differences are in the edited items, and in translations that went with those.
pub spec fn Content.differs_only_by(self, live: Content, edited: [ItemId]) -> Bool {
  every id: ItemId {
    @at(id) == live.at(id)
      or edited.has(id)
      or (@at(id) is none and id is :translation(source, _) and edited.has(source.id()))
  }
}

pub fn Content.has(self, id: ItemId) -> Bool {
  claim result == (@at(id) is not none)

  @items.has(id.key())
}

pub fn Content.item(self, id: ItemId) -> Item? {
  claim result == @at(id)

  @items.get(id.key())
}

pub fn Content.text(self, id: ItemId) -> Text? {
  claim result == @at(id)?.text

  @items.read(id.key(), item => item.text)
}

pub fn Content.keys_after(self, key: Text, limit: Size) -> List<Text> {
  @items.all().after(key).limit(limit).keys()
}

pub fn Content.audiences(self) -> List<Audience> {
  claim every audience: Audience {
    result.has(audience) == (@at(:audience(audience)) is not none)
  }

  @ids_with_prefix("audience/").map(id => {
    :audience(audience) = id else panic("the key has an audience's prefix")
    audience
  })
}

pub fn Content.articles(self) -> List<ItemId> {
  claim every name: names.Name {
    result.has(:article(name)) == (@at(:article(name)) is not none)
  }

  @ids_with_prefix("article/").filter(id => id is :article(_))
}

pub fn Content.translations(self) -> List<ItemId> {
  @ids_with_prefix("").filter(id => id is :translation(_, _))
}

pub fn Content.translations_of(self, source: ItemId) -> List<ItemId> {
  claim every id: ItemId {
    result.has(id) == (id.translates(source) and @at(id) is not none)
  }

  found = @ids_with_prefix("{source}@")
  prove every id: ItemId {
    found.has(id) == (id.translates(source) and @at(id) is not none)
  } by {
    items.translations_share_a_prefix(id, source)
  }

  found
}

fn Content.ids_with_prefix(self, prefix: Text) -> List<ItemId> {
  claim every id: ItemId {
    result.has(id) == (id.spelling().starts_with(prefix) and @at(id) is not none)
  }

  items.ids_of(@items.all().with_prefix(prefix).keys())
}

pub spec fn Content.has_mention(self, user: ItemId, used: ItemId) -> Bool {
  @at(user) is some(item) and items.is_mentioned(used, user, item.text)
}

// What an item's text mentions, which is nothing if there's no such item.
pub fn Content.used_by(self, id: ItemId) -> List<ItemId> {
  claim every used: ItemId { result.has(used) == @has_mention(id, used) }

  items.mentions(id, @text(id) else return [])
}

// The items whose texts mention this one.
pub fn Content.users_of(self, id: ItemId) -> List<ItemId> {
  claim every user: ItemId {
    if @has_mention(user, id) { result.has(user) }
  }

  @items.all_with_key(it => it.mentions, id.key()).keys().map(key => ItemId.of_key(key))
}

// Puts an item, or removes it along with its translations.
pub fn Content.set(edit self, id: ItemId, take replacement: Item?) {
  claim every other: ItemId {
    @at(other)
      == if other == id {
        replacement
      } else if replacement is none and other.translates(id) {
        none
      } else {
        (old self).at(other)
      }
  }

  if replacement is none {
    swept = @translations_of(id)
    for done, translation in swept {
      invariant every other: ItemId {
        @at(other) == if swept[..done].has(other) { none } else { (old self).at(other) }
      }

      @items.remove(translation.key())
    }
  }

  if take replacement is some(item) { @items.put(id.key(), item) } else { @items.remove(id.key()) }
}

// `before` has to be from earlier in the same change to the store.
pub fn Content.is_unchanged_since(self, before: Content) -> Bool {
  @items.all_changes(before.items, (_, _, _) => false)
}
