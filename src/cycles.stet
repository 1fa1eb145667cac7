// Finds a snippet that includes itself. The graph library proposes an order for the snippets, and a
// small check that is proved to rule out cycles decides.
import graph
import ./names { Name }

// The snippets that each snippet includes directly.
pub type Includes = Map<Name, List<Name>>

// Each snippet in the chain includes the next.
spec fn is_chain(includes: Includes, chain: [Name]) -> Bool {
  every i in 1..chain.size {
    includes.get(chain[i - 1]) is some(inner) and inner.has(chain[i])
  }
}

pub spec fn is_cycle(includes: Includes, chain: [Name]) -> Bool {
  chain.size >= 2 and is_chain(includes, chain) and chain[0] == chain[chain.size - 1]
}

// Returns snippets that each include the next, where the last includes the first.
pub fn find(includes: Includes) -> List<Name>? {
  // If none is found, no snippet includes itself, through however many others.
  claim if result is none {
    every chain: List<Name> { not is_cycle(includes, chain) }
  }

  var edges = List<(Name, Name)>()
  for outer, inner in includes { edges.append(inner.map(name => (outer, name))) }
  order = match graph.dependency_order(includes.keys(), edges) {
    :cycle(snippets) => return snippets
    :sorted(snippets) => snippets
  }

  var ranks = Map<Name, Int>()
  for rank, name in order { ranks[name] = rank }
  if not only_descends(includes, ranks) { panic("a snippet is sorted after those it includes") }
  prove every chain: List<Name> { not is_cycle(includes, chain) } by {
    chains_descend(includes, ranks, chain)
  }

  none
}

fn only_descends(includes: Includes, ranks: Map<Name, Int>) -> Bool {
  every outer, inner in includes { inner.all(name => is_below(ranks, name, outer)) }
}

fn is_below(ranks: Map<Name, Int>, lower: Name, upper: Name) -> Bool {
  ranks.get(lower) is some(low) and ranks.get(upper) is some(high) and low < high
}

proof fn chains_descend(includes: Includes, ranks: Map<Name, Int>, chain: [Name]) {
  require only_descends(includes, ranks)
  claim if chain.size >= 2 and is_chain(includes, chain) {
    is_below(ranks, chain[chain.size - 1], chain[0])
  }

  if chain.size > 2 { chains_descend(includes, ranks, chain[..chain.size - 1]) }
}
