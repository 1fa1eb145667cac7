// Finds the articles that a release may change, and proves that it changes no other.
import ./audiences { Audience }
import ./conditions { Condition }
import ./content { Content }
import ./excerpts
import ./items { ItemId, Source }
import ./markup { Node }
import ./meaning
import ./names { Name }

pub fn articles(live: Content, draft: Content, edited: [ItemId]) -> List<Name> {
  proved require draft.differs_only_by(live, edited)
  claim every article: Name {
    result.has(article) or meaning.reads_alike(live, draft, article)
  }

  reached = reached_from(draft, edited)
  proof others_are_unchanged(live, draft, edited, reached)
  if declare_the_same(live, draft) { return articles_among(reached.keys()) }
  articles_among(reached.union(Set.of(draft.articles())).keys())
}

spec fn have_the_same_audiences(live: Content, draft: Content) -> Bool {
  opaque
  every it: Audience {
    (live.at(:audience(it)) is none) == (draft.at(:audience(it)) is none)
  }
}

fn declare_the_same(live: Content, draft: Content) -> Bool {
  claim if result { have_the_same_audiences(live, draft) }

  live.audiences() == draft.audiences()
}

fn articles_among(ids: [ItemId]) -> List<Name> {
  claim every name: Name { result.has(name) == ids.has(:article(name)) }

  ids.filter_map(id => if id is :article(name) { some(name) } else { none }).sorted()
}

// Whether it has the edited items, and the source and the users of each item that it has.
pub spec fn is_closed(reached: Set<ItemId>, draft: Content, edited: [ItemId]) -> Bool {
  opaque
  (every id in edited { reached.has(id) }) and every id in reached {
    reached.has(id.source()) and every user: ItemId {
      if draft.has_mention(user, id) { reached.has(user) }
    }
  }
}

// Only the draft's mentions are followed. An item that mentions something in the live content and
// not in the draft has been edited itself.
pub fn reached_from(draft: Content, edited: [ItemId]) -> Set<ItemId> {
  claim is_closed(result, draft, edited)

  var reached = Set.of(edited), done = 0
  while done < reached.size {
    invariant every at in 0..done {
      reached.has(reached.key_at(at).source()) and every user: ItemId {
        if draft.has_mention(user, reached.key_at(at)) { reached.has(user) }
      }
    }

    id = reached.key_at(done)
    dependents = draft.users_of(id) + [id.source()]
    reached.extend(dependents)
    done += 1
  }

  reached
}

// ## Why a page reads alike if none of its items differ

// The items that may differ between two Contents. A preview knows those that its edits reach, while
// VIEW knows those that it has copied from the draft, and nothing of the rest.
spec type Differing = only(Set<ItemId>) | all_but(Set<ItemId>)

spec fn Differing.has(self, id: ItemId) -> Bool {
  match self {
    :only(ids) => ids.has(id)
    :all_but(ids) => not ids.has(id)
  }
}

// Any other item is unchanged, as is its translation, and it mentions none that may differ.
spec fn spreads_no_further(
  live: Content,
  draft: Content,
  differing: Differing,
  language: Name,
) -> Bool {
  opaque
  every id: ItemId {
    if not differing.has(id.source())
        and (if id is :translation(_, its) { its == language } else { true }) {
      draft.at(id) == live.at(id) and every used: ItemId {
        if differing.has(used) { not draft.has_mention(id, used) }
      }
    }
  }
}

spec fn avoids(node: Node, differing: Differing) -> Bool {
  every used: ItemId {
    if differing.has(used) { not items.is_in_node(used, node) }
  }
}

// A page's text depends on nothing but the items.
pub proof fn same_items_read_alike(one: Content, other: Content) {
  require every id: ItemId { one.at(id) == other.at(id) }
  claim every article: Name { meaning.reads_alike(one, other, article) }

  others_are_unchanged(one, other, [], Set<ItemId>())
}

// One page's text only depends on the items in its excerpt.
pub proof fn an_excerpt_reads_alike(
  part: Content,
  draft: Content,
  ids: Set<ItemId>,
  article: Name,
  audience: Audience,
) {
  require excerpts.suffice(ids, draft, article, audience),
    every id in ids { part.at(id) == draft.at(id) }
  claim meaning.served(part, article, audience) == meaning.served(draft, article, audience)

  pages_agree(part, draft, :all_but(ids), article, audience)
}

proof fn others_are_unchanged(
  live: Content,
  draft: Content,
  edited: [ItemId],
  reached: Set<ItemId>,
) {
  require draft.differs_only_by(live, edited), is_closed(reached, draft, edited)
  claim every article: Name {
    if have_the_same_audiences(live, draft) or draft.at(:article(article)) is none {
      reached.has(:article(article)) or meaning.reads_alike(live, draft, article)
    }
  }

  prove every article: Name {
    every audience: Audience {
      reached.has(:article(article))
        or meaning.page(live, article, audience) == meaning.page(draft, article, audience)
    }
  } by {
    pages_agree(live, draft, :only(reached), article, audience)
  }
}

proof fn pages_agree(
  live: Content,
  draft: Content,
  differing: Differing,
  article: Name,
  audience: Audience,
) {
  require spreads_no_further(live, draft, differing, audience.language)
  claim differing.has(:article(article))
    or meaning.page(live, article, audience) == meaning.page(draft, article, audience)

  if differing.has(:article(article)) { return }
  own_pages_agree(live, draft, differing, meaning.new_name(draft, article) else article, audience)
}

proof fn own_pages_agree(
  live: Content,
  draft: Content,
  differing: Differing,
  article: Name,
  audience: Audience,
) {
  require spreads_no_further(live, draft, differing, audience.language),
    not differing.has(:article(article))
  claim meaning.own_page(live, article, audience) == meaning.own_page(draft, article, audience)

  texts_agree(live, draft, differing, :article(article), audience.language)
  nodes = meaning.nodes_in(draft, :article(article), audience.language)
  expansions_agree(live, draft, differing, nodes, audience, meaning.max_nested_snippets)
  if meaning.document(draft, :article(article))?.only is some(condition) {
    conditions_agree(live, draft, differing, condition, audience)
  }
}

proof fn texts_agree(
  live: Content,
  draft: Content,
  differing: Differing,
  source: Source,
  language: Name,
) {
  require spreads_no_further(live, draft, differing, language), not differing.has(source.id())
  claim meaning.nodes_in(live, source, language) == meaning.nodes_in(draft, source, language)
  claim every node in meaning.nodes_in(draft, source, language) { avoids(node, differing) }
}

proof fn expansions_agree(
  live: Content,
  draft: Content,
  differing: Differing,
  nodes: [Node],
  audience: Audience,
  levels: Int,
) {
  require spreads_no_further(live, draft, differing, audience.language),
    every node in nodes { avoids(node, differing) }
  decreases (max(levels, 0), nodes.sum(node => node.weight()))
  claim meaning.expanded(live, nodes, audience, levels)
    == meaning.expanded(draft, nodes, audience, levels)

  if nodes.is_empty() { return }
  last = nodes[nodes.size - 1]
  expansions_agree(live, draft, differing, nodes[..nodes.size - 1], audience, levels)
  if last is :include(name) and levels > 0 {
    texts_agree(live, draft, differing, :snippet(name), audience.language)
    inner = meaning.nodes_in(draft, :snippet(name), audience.language)
    expansions_agree(live, draft, differing, inner, audience, levels - 1)
  }

  if last is :choice(condition, then, otherwise) {
    conditions_agree(live, draft, differing, condition, audience)
    expansions_agree(live, draft, differing, then, audience, levels)
    expansions_agree(live, draft, differing, otherwise, audience, levels)
  }
}

proof fn conditions_agree(
  live: Content,
  draft: Content,
  differing: Differing,
  condition: Condition,
  audience: Audience,
) {
  require spreads_no_further(live, draft, differing, audience.language)
  require every used: ItemId {
    if differing.has(used) { not items.is_in_condition(used, condition) }
  }

  claim meaning.holds(live, condition, audience) == meaning.holds(draft, condition, audience)

  if condition is :opposite(inner) { conditions_agree(live, draft, differing, inner, audience) }
  if condition is :all_of(parts) | :any_of(parts) {
    prove every part in parts {
      meaning.holds(live, part, audience) == meaning.holds(draft, part, audience)
    } by {
      conditions_agree(live, draft, differing, part, audience)
    }
  }
}
