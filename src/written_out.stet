// Finds the snippets that a translation writes out. Those are the ones that its source includes and
// its own text doesn't, in any branch, and then whatever their sources include, and so on down.
import ./content { Content }
import ./items { ItemId, SnippetWording }
import ./names { Name }

spec data Chain { names: List<Name> }

// The source includes the first snippet, each includes the next, and the text includes none.
spec fn is_chain(content: Content, id: ItemId, text: Str, names: [Name]) -> Bool {
  last = names.last() else return true
  earlier = names[..names.size - 1]
  outer = if earlier.last() is some(name) { ItemId.snippet(name) } else { id.source() }
  is_chain(content, id, text, earlier)
    and content.has_mention(outer, :snippet(last))
    and not items.is_mentioned(:snippet(last), id, text)
}

// Whether the translation `id` writes out this snippet, if it has this text.
pub spec fn writes_out(content: Content, id: ItemId, text: Str, snippet: Name) -> Bool {
  opaque
  any chain: Chain {
    chain.names.last() == snippet and is_chain(content, id, text, chain.names)
  }
}

// Whether these are just the snippets that it writes out, in order, and as the content words them.
pub spec fn lists(snippets: [SnippetWording], content: Content, id: ItemId, text: Str) -> Bool {
  snippets.strictly_sorted((a, b) => a.name < b.name) and every it: SnippetWording {
    snippets.has(it)
      == (writes_out(content, id, text, it.name)
        and it.wording == content.at(:snippet(it.name))?.text)
  }
}

// `text_of` reads the content, so that a PUT needn't build its release's whole draft. A draft may
// have a cycle, or lack a snippet.
pub fn find(id: ItemId, text: Str, text_of: fn(ItemId) -> Text?) -> List<SnippetWording> {
  included = Set.of(snippets_in(id, text))
  var reached = Set<Name>(), found = List<SnippetWording>()
  reached.extend(snippets_in(id.source(), text_of(id.source())).filter(it => not included.has(it)))
  while found.size < reached.size {
    name = copy reached.key_at(found.size)
    wording = text_of(:snippet(name))
    reached.extend(snippets_in(:snippet(name), wording).filter(it => not included.has(it)))
    found.push(SnippetWording { name, wording })
  }

  found.sort_by(it => it.name[..])
  found
}

fn snippets_in(id: ItemId, text: Str?) -> List<Name> {
  items.mentions(id, text else return [])
    .filter_map(used => if used is :snippet(name) { some(name) } else { none })
}
