// Checks that a draft's items fit together, whoever reads them. The live content has passed these
// checks already, so only the edited items can have brought a fault.
import graph
import ./content { Content }
import ./cycles
import ./items { ItemId }
import ./names { Name }
import ./problems { Problem, max_problems }

const max_audiences = 1_000

pub fn find_problems(draft: Content, edited: [ItemId]) -> List<Problem> {
  var found = List<Problem>()
  if draft.audiences().size > max_audiences { found.push(:too_many_audiences) }
  if find_cycle(draft, edited) is some(snippets) { found.push(:cycle(snippets)) }
  for id in edited {
    if found.size >= max_problems { break }
    for problem in missing_around(draft, id) { found.push_unique(problem) }
  }

  found
}

// What an edited item uses but can't find, or if it was removed, what still uses it.
fn missing_around(draft: Content, id: ItemId) -> List<Problem> {
  pairs = if draft.has(id) {
    (draft.used_by(id) + [id.source()]).filter(used => not draft.has(used)).map(used => (id, used))
  } else {
    draft.users_of(id).map(user => (user, id))
  }

  pairs.first_items(max_problems).map(((user, used)) => Problem.missing(user, used))
}

// A snippet counts as including whatever any branch of it does, in any language.
fn find_cycle(draft: Content, edited: [ItemId]) -> List<Name>? {
  reached = graph.reachable(snippets_among(edited), name => included_by(draft, name))
  cycles.find(Map.of(reached.keys(), name => (name, included_by(draft, name))))
}

fn included_by(draft: Content, snippet: Name) -> List<Name> {
  source = ItemId.snippet(snippet)
  snippets_among(([source] + draft.translations_of(source)).flat_map(id => draft.used_by(id)))
}

fn snippets_among(ids: [ItemId]) -> List<Name> {
  ids.filter_map(id => if id.source() is :snippet(name) { some(name) } else { none })
}
