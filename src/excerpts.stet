// Finds the items that one page is made from for one audience, so that VIEW needn't build a
// release's whole draft.
import ./audiences { Audience }
import ./content { Content }
import ./items { ItemId }
import ./names { Name }

spec fn is_translation(other: ItemId, id: ItemId, language: Name) -> Bool {
  other is :translation(source, its_language) and source.id() == id and its_language == language
}

spec fn has_needs_of(ids: Set<ItemId>, content: Content, id: ItemId, language: Name) -> Bool {
  every other: ItemId {
    if content.has_mention(id, other)
        or is_translation(other, id, language)
        or other == id.source() {
      ids.has(other)
    }
  }
}

// Whether these have the audience, the article and all that it may lead to in that language.
pub spec fn suffice(ids: Set<ItemId>, content: Content, article: Name, audience: Audience) -> Bool {
  ids.has(:audience(audience))
    and ids.has(:article(article))
    and every id in ids { has_needs_of(ids, content, id, audience.language) }
}

spec fn has_no_spare(
  ids: Set<ItemId>,
  content: Content,
  article: Name,
  audience: Audience,
) -> Bool {
  every others: Set<ItemId> {
    if suffice(others, content, article, audience) {
      every id in ids { others.has(id) }
    }
  }
}

pub spec fn are_just_enough(
  ids: Set<ItemId>,
  content: Content,
  article: Name,
  audience: Audience,
) -> Bool {
  suffice(ids, content, article, audience) and has_no_spare(ids, content, article, audience)
}

// `text_of` reads the content. A draft may have a cycle, or lack any of the items.
pub fn find(article: Name, audience: Audience, text_of: fn(ItemId) -> Text?) -> Set<ItemId> {
  claim every content: Content {
    if (every id: ItemId { text_of(id) == content.at(id)?.text }) {
      are_just_enough(result, content, article, audience)
    }
  }

  var found = Set.of([ItemId.audience(audience), :article(article)]), done = 0
  while done < found.size {
    invariant 0 <= done <= found.size
      and found.has(:audience(audience))
      and found.has(:article(article))
    invariant every content: Content {
      if (every id: ItemId { text_of(id) == content.at(id)?.text }) {
        (every at in 0..done {
          has_needs_of(found, content, found.key_at(at), audience.language)
        }) and has_no_spare(found, content, article, audience)
      }
    }

    id = copy found.key_at(done)
    found.extend(needs_of(id, text_of(id), audience.language))
    done += 1
  }

  found
}

fn needs_of(id: ItemId, text: Str?, language: Name) -> List<ItemId> {
  claim every other: ItemId {
    result.has(other)
      == (is_translation(other, id, language)
        or other == id.source()
        or (text is some(it) and items.is_mentioned(other, id, it)))
  }

  var needed: List<ItemId> = if text is some(it) { items.mentions(id, it) } else { [] }
  needed.push(id.source())
  if id is :article(name) { needed.push(:translation(:article(name), language)) }
  if id is :snippet(name) { needed.push(:translation(:snippet(name), language)) }
  needed
}
