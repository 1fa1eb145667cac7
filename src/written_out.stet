// Finds the snippets that a translation writes out. Those are the ones that its source includes and
// its own text doesn't, in any branch, and then whatever their sources include, and so on down.
//
// Throughout, `id` and `text` are the translation's.
import ./content { Content }
import ./items { ItemId, SnippetWording }
import ./names { Name }

// `outer` includes the snippet, and the translation doesn't.
spec fn is_step(content: Content, id: ItemId, text: Str, outer: ItemId, snippet: Name) -> Bool {
  content.has_mention(outer, :snippet(snippet))
    and not items.is_mentioned(:snippet(snippet), id, text)
}

// Whether the snippet is this many steps below those that the source itself includes.
spec fn is_at_depth(content: Content, id: ItemId, text: Str, snippet: Name, depth: Int) -> Bool {
  decreases max(depth, 0)

  if depth <= 0 { return is_step(content, id, text, id.source(), snippet) }
  any outer: Name {
    is_step(content, id, text, :snippet(outer), snippet)
      and is_at_depth(content, id, text, outer, depth - 1)
  }
}

spec data Depth { steps: Int }

pub spec fn writes_out(content: Content, id: ItemId, text: Str, snippet: Name) -> Bool {
  opaque
  any depth: Depth { is_at_depth(content, id, text, snippet, depth.steps) }
}

// Whether these are just the snippets that it writes out, in order, and as the content words them.
pub spec fn lists(snippets: [SnippetWording], content: Content, id: ItemId, text: Str) -> Bool {
  snippets.strictly_sorted((a, b) => a.name < b.name)
    and (every it in snippets { it.wording == content.at(:snippet(it.name))?.text })
    and every name: Name {
      snippets.any(it => it.name == name) == writes_out(content, id, text, name)
    }
}

// `text_of` reads the content, so that a PUT needn't build its release's whole draft. A draft may
// have a cycle, or lack a snippet.
pub fn find(id: ItemId, text: Str, text_of: fn(ItemId) -> Text?) -> List<SnippetWording> {
  claim every content: Content {
    if (every used: ItemId { text_of(used) == content.at(used)?.text }) {
      lists(result, content, id, text)
    }
  }

  find_names(id, text, text_of)
    .into_list()
    .sorted()
    .map(name => SnippetWording { name, wording: text_of(:snippet(name)) })
}

// The items whose wordings make up a source wording. In a cycle, the source is among the snippets.
pub fn originals(id: ItemId, snippets: [SnippetWording]) -> List<ItemId> {
  [id.source()] + snippets.map(it => ItemId.snippet(it.name)).filter(it => it != id.source())
}

fn find_names(id: ItemId, text: Str, text_of: fn(ItemId) -> Text?) -> Set<Name> {
  claim every content: Content {
    if (every used: ItemId { text_of(used) == content.at(used)?.text }) {
      every name: Name { result.has(name) == writes_out(content, id, text, name) }
    }
  }

  included = Set.of(snippets_in(id, text))
  var reached = Set.of(steps_from(id.source(), text_of(id.source()), included)), done = 0
  while done < reached.size {
    invariant 0 <= done <= reached.size
    invariant every content: Content {
      if (every used: ItemId { text_of(used) == content.at(used)?.text }) {
        (every name in reached { writes_out(content, id, text, name) })
          and has_steps_from(reached, content, id, text, id.source())
          and every at in 0..done {
            has_steps_from(reached, content, id, text, :snippet(reached.key_at(at)))
          }
      }
    }

    outer = ItemId.snippet(reached.key_at(done))
    reached.extend(steps_from(outer, text_of(outer), included))
    done += 1
  }

  prove every content: Content {
    if (every used: ItemId { text_of(used) == content.at(used)?.text }) {
      every name: Name {
        if writes_out(content, id, text, name) { reached.has(name) }
      }
    }
  } by {
    none_is_missed(reached, content, id, text)
  }

  reached
}

fn steps_from(outer: ItemId, text: Str?, included: Set<Name>) -> List<Name> {
  claim every name: Name {
    result.has(name)
      == (text is some(it)
        and items.is_mentioned(:snippet(name), outer, it)
        and not included.has(name))
  }

  snippets_in(outer, text else return []).filter(name => not included.has(name))
}

fn snippets_in(id: ItemId, text: Str) -> List<Name> {
  claim every name: Name {
    result.has(name) == items.is_mentioned(:snippet(name), id, text)
  }

  items.mentions(id, text)
    .filter_map(used => if used is :snippet(name) { some(name) } else { none })
}

// ## Proofs

spec fn has_steps_from(
  reached: Set<Name>,
  content: Content,
  id: ItemId,
  text: Str,
  outer: ItemId,
) -> Bool {
  every name: Name {
    if is_step(content, id, text, outer, name) { reached.has(name) }
  }
}

proof fn a_first_step_is_written_out(content: Content, id: ItemId, text: Str, snippet: Name) {
  about writes_out(content, id, text, snippet)
  claim if is_step(content, id, text, id.source(), snippet) {
    writes_out(content, id, text, snippet)
  }
}

proof fn a_depth_is_enough(content: Content, id: ItemId, text: Str, snippet: Name, depth: Depth) {
  claim if is_at_depth(content, id, text, snippet, depth.steps) {
    writes_out(content, id, text, snippet)
  }
}

proof fn a_further_step_is_written_out(
  content: Content,
  id: ItemId,
  text: Str,
  outer: Name,
  snippet: Name,
) {
  about writes_out(content, id, text, outer), writes_out(content, id, text, snippet)
  claim if writes_out(content, id, text, outer)
      and is_step(content, id, text, :snippet(outer), snippet) {
    writes_out(content, id, text, snippet)
  }

  prove every depth: Depth {
    if is_at_depth(content, id, text, outer, depth.steps)
        and is_step(content, id, text, :snippet(outer), snippet) {
      writes_out(content, id, text, snippet)
    }
  } by {
    a_depth_is_enough(content, id, text, snippet, Depth { steps: max(depth.steps, 0) + 1 })
  }
}

proof fn none_is_missed(reached: Set<Name>, content: Content, id: ItemId, text: Str) {
  require has_steps_from(reached, content, id, text, id.source())
  require every outer in reached { has_steps_from(reached, content, id, text, :snippet(outer)) }
  claim every name: Name {
    if writes_out(content, id, text, name) { reached.has(name) }
  }

  prove every depth: Depth {
    every name: Name {
      if is_at_depth(content, id, text, name, depth.steps) { reached.has(name) }
    }
  } by {
    no_depth_is_missed(reached, content, id, text, depth.steps)
  }
}

proof fn no_depth_is_missed(
  reached: Set<Name>,
  content: Content,
  id: ItemId,
  text: Str,
  depth: Int,
) {
  require has_steps_from(reached, content, id, text, id.source())
  require every outer in reached { has_steps_from(reached, content, id, text, :snippet(outer)) }
  decreases max(depth, 0)
  claim every name: Name {
    if is_at_depth(content, id, text, name, depth) { reached.has(name) }
  }

  if depth > 0 { no_depth_is_missed(reached, content, id, text, depth - 1) }
}

pub proof fn only_one_list_is_right(
  one: [SnippetWording],
  other: [SnippetWording],
  content: Content,
  id: ItemId,
  text: Str,
) {
  claim if lists(one, content, id, text) and lists(other, content, id, text) {
    identical(one, other)
  }

  if lists(one, content, id, text) and lists(other, content, id, text) {
    same_members_sorted(one, other, (a, b) => a.name < b.name)
  }
}

// Whether `other` has the source, and each snippet that is written out in `one`, with the same
// text.
pub spec fn is_unchanged(one: Content, other: Content, id: ItemId, text: Str) -> Bool {
  one.at(id.source())?.text == other.at(id.source())?.text and every name: Name {
    if writes_out(one, id, text, name) {
      one.at(:snippet(name))?.text == other.at(:snippet(name))?.text
    }
  }
}

pub proof fn nothing_else_matters(
  one: Content,
  other: Content,
  id: ItemId,
  text: Str,
  snippets: [SnippetWording],
) {
  require is_unchanged(one, other, id, text)
  claim lists(snippets, one, id, text) == lists(snippets, other, id, text)

  prove every depth: Depth {
    every name: Name {
      is_at_depth(one, id, text, name, depth.steps)
        == is_at_depth(other, id, text, name, depth.steps)
    }
  } by {
    depths_agree(one, other, id, text, depth.steps)
  }
}

proof fn depths_agree(one: Content, other: Content, id: ItemId, text: Str, depth: Int) {
  require is_unchanged(one, other, id, text)
  decreases max(depth, 0)
  claim every name: Name {
    is_at_depth(one, id, text, name, depth) == is_at_depth(other, id, text, name, depth)
  }

  if depth <= 0 { return }
  depths_agree(one, other, id, text, depth - 1)
}

// Going from a snippet to its users, and to theirs, leads to each source that has it written out.
pub proof fn users_lead_to_the_source(
  reached: Set<ItemId>,
  content: Content,
  id: ItemId,
  text: Str,
) {
  require has_their_users(reached, content)
  claim every name: Name {
    if writes_out(content, id, text, name) and reached.has(:snippet(name)) {
      reached.has(id.source())
    }
  }

  prove every depth: Depth {
    every name: Name {
      if is_at_depth(content, id, text, name, depth.steps) and reached.has(:snippet(name)) {
        reached.has(id.source())
      }
    }
  } by {
    users_lead_up(reached, content, id, text, depth.steps)
  }
}

pub spec fn has_their_users(reached: Set<ItemId>, content: Content) -> Bool {
  every used in reached {
    every user: ItemId {
      if content.has_mention(user, used) { reached.has(user) }
    }
  }
}

proof fn users_lead_up(reached: Set<ItemId>, content: Content, id: ItemId, text: Str, depth: Int) {
  require has_their_users(reached, content)
  decreases max(depth, 0)
  claim every name: Name {
    if is_at_depth(content, id, text, name, depth) and reached.has(:snippet(name)) {
      reached.has(id.source())
    }
  }

  if depth > 0 { users_lead_up(reached, content, id, text, depth - 1) }
}
