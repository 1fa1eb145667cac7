// Checks that a draft's items fit together, whoever reads them. The live content has passed these
// checks already, so only the edited items can have brought a fault.
import ./content { Content }
import ./cycles { Includes }
import ./items { ItemId }
import ./markup
import ./meaning
import ./names { Name }
import ./problems { Problem, max_problems }

const max_audiences = 1_000

pub fn find_problems(draft: Content, edited: [ItemId]) -> List<Problem> {
  claim if result.is_empty() { has_no_cycle_through(draft, edited) }
  claim if result.is_empty() {
    every id in edited { has_no_bad_move_around(draft, id) }
  }

  var found = List<Problem>()
  if draft.audiences().size > max_audiences { found.push(:too_many_audiences) }
  if find_cycle(draft, edited) is some(snippets) { found.push(:cycle(snippets)) }
  for done, id in edited {
    invariant if found.is_empty() {
      has_no_cycle_through(draft, edited)
        and every at in 0..done { has_no_bad_move_around(draft, edited[at]) }
    }

    if found.size >= max_problems { break }
    for problem in missing_around(draft, id) + moved_twice_around(draft, id) {
      found.push_unique(problem)
    }
  }

  found
}

// What an edited item uses but can't find, or if it was removed, what still uses it.
fn missing_around(draft: Content, id: ItemId) -> List<Problem> {
  claim if result.is_empty() {
    every other: ItemId {
      (if draft.has_mention(id, other) { draft.at(other) is not none })
        and if draft.has_mention(other, id) { draft.at(id) is not none }
    }
  }

  pairs = if draft.has(id) {
    (draft.used_by(id) + [id.source()]).filter(used => not draft.has(used)).map(used => (id, used))
  } else {
    draft.users_of(id).map(user => (user, id))
  }

  pairs.first_items(max_problems).map(((user, used)) => Problem.missing(user, used))
}

// ## Moves

pub spec fn has_no_bad_move(content: Content) -> Bool {
  opaque
  every article: Name {
    if meaning.new_name(content, article) is some(name) { meaning.is_own_page(content, name) }
  }
}

// This is about the moves from one item, and to it.
spec fn has_no_bad_move_around(content: Content, id: ItemId) -> Bool {
  every article: Name {
    if meaning.new_name(content, article) is some(name)
        and (id == :article(article) or id == :article(name)) {
      meaning.is_own_page(content, name)
    }
  }
}

// An edited article that has moved may be the first of two moves, or the second.
fn moved_twice_around(draft: Content, id: ItemId) -> List<Problem> {
  claim if result.is_empty() {
    every article: Name {
      if meaning.new_name(draft, article) is some(name)
          and (id == :article(article) or id == :article(name)) {
        meaning.new_name(draft, name) is none
      }
    }
  }

  :article(name) = id else return []
  new_name = moved_to(draft, name) else return []
  var found = List<Problem>()
  if moved_to(draft, new_name) is not none { found.push(:moved_twice(name, new_name)) }

  // Only a move mentions an article.
  for user in draft.users_of(id).first_items(max_problems) {
    :article(old_name) = user else panic("only an article's source can move")
    found.push(:moved_twice(old_name, name))
  }

  found
}

fn moved_to(content: Content, article: Name) -> Name? {
  claim result == meaning.new_name(content, article)

  markup.moved_to(try content.text(:article(article)))
}

// A bad move between two articles that aren't edited would be live already.
pub proof fn edits_bring_no_bad_move(live: Content, draft: Content, edited: [ItemId]) {
  require draft.differs_only_by(live, edited)
  require every id in edited { has_no_bad_move_around(draft, id) }
  claim if has_no_bad_move(live) { has_no_bad_move(draft) }
}

// ## Cycles

// A snippet counts as including whatever any branch of it does, in any language.
spec fn includes(content: Content, outer: Name, inner: Name) -> Bool {
  opaque
  any id: ItemId {
    id.source() == :snippet(outer) and content.has_mention(id, :snippet(inner))
  }
}

// Each snippet includes the next, and the last is the first.
spec fn is_cycle(content: Content, chain: [Name]) -> Bool {
  chain.size >= 2
    and chain[0] == chain[chain.size - 1]
    and every at in 1..chain.size { includes(content, chain[at - 1], chain[at]) }
}

pub spec fn has_no_cycle(content: Content) -> Bool {
  opaque
  every chain: List<Name> { not is_cycle(content, chain) }
}

spec fn has_no_cycle_through(content: Content, edited: [ItemId]) -> Bool {
  opaque
  every chain: List<Name> {
    every at in 0..chain.size {
      not (is_cycle(content, chain) and is_among(chain[at], edited))
    }
  }
}

fn find_cycle(draft: Content, edited: [ItemId]) -> List<Name>? {
  claim if result is none { has_no_cycle_through(draft, edited) }

  gathered = gather(draft, snippets_among(edited))
  prove every chain: List<Name> {
    every at in 0..chain.size {
      if is_cycle(draft, chain) and is_among(chain[at], edited) { cycles.is_cycle(gathered, chain) }
    }
  } by {
    the_rest_is_gathered(gathered, draft, chain, at)
    the_rest_is_gathered(gathered, draft, chain, 0)
  }

  cycles.find(gathered)
}

// Whether each of its snippets lists all that it includes, and those are there too.
spec fn is_complete(gathered: Includes, draft: Content) -> Bool {
  every outer, listed in gathered {
    every inner: Name {
      if includes(draft, outer, inner) { listed.has(inner) and gathered.has(inner) }
    }
  }
}

// What these snippets include, and what those do, and so on.
fn gather(draft: Content, snippets: [Name]) -> Includes {
  claim is_complete(result, draft) and every name in snippets { result.has(name) }

  var gathered: Includes = Map(), reached = Set.of(snippets), done = 0
  while done < reached.size {
    invariant 0 <= done <= reached.size and every name in snippets { reached.has(name) }
    invariant every at in 0..done { gathered.has(reached.key_at(at)) }
    invariant every name, listed in gathered {
      every inner: Name {
        if includes(draft, name, inner) { listed.has(inner) and reached.has(inner) }
      }
    }

    outer = copy reached.key_at(done)
    included = included_by(draft, outer)
    reached.extend(included)
    gathered[outer] = included
    done += 1
  }

  gathered
}

fn included_by(draft: Content, snippet: Name) -> List<Name> {
  claim every inner: Name {
    if includes(draft, snippet, inner) { result.has(inner) }
  }

  source = ItemId.snippet(snippet)
  snippets_among(used_by_any(draft, [source] + draft.translations_of(source)))
}

fn used_by_any(draft: Content, ids: [ItemId]) -> List<ItemId> {
  claim every id in ids {
    every used: ItemId {
      if draft.has_mention(id, used) { result.has(used) }
    }
  }

  ids.flat_map(id => draft.used_by(id))
}

spec fn is_among(snippet: Name, ids: [ItemId]) -> Bool {
  any id in ids { id.source() == :snippet(snippet) }
}

fn snippets_among(ids: [ItemId]) -> List<Name> {
  claim every name: Name { result.has(name) == is_among(name, ids) }

  ids.filter_map(id => if id.source() is :snippet(name) { some(name) } else { none })
}

proof fn the_rest_is_gathered(gathered: Includes, draft: Content, chain: [Name], from: Int) {
  require is_complete(gathered, draft), is_cycle(draft, chain)
  require 0 <= from < chain.size, gathered.has(chain[from])
  decreases chain.size - from
  claim every at in from..chain.size { gathered.has(chain[at]) }

  if from + 1 < chain.size { the_rest_is_gathered(gathered, draft, chain, from + 1) }
}

// A cycle that passes through no edited snippet would be live already.
pub proof fn edits_bring_no_cycle(live: Content, draft: Content, edited: [ItemId]) {
  require draft.differs_only_by(live, edited), has_no_cycle_through(draft, edited)
  claim if has_no_cycle(live) { has_no_cycle(draft) }

  prove every outer: Name {
    every inner: Name {
      if includes(draft, outer, inner) and not is_among(outer, edited) {
        includes(live, outer, inner)
      }
    }
  }
}
