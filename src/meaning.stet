// What a page says to one audience, defined plainly for claims. It starts from the parsed texts.
import ./audiences { Audience }
import ./conditions { Condition }
import ./content { Content }
import ./items { ItemId, Source }
import ./markup { Document, Node }
import ./names { Name }
import ./outlines { Link, Outline }

pub const max_nested_snippets = 32

pub spec fn reads_alike(live: Content, draft: Content, article: Name) -> Bool {
  opaque
  every audience: Audience {
    served(live, article, audience) == served(draft, article, audience)
  }
}

// Only a declared audience is served.
pub spec fn served(content: Content, article: Name, audience: Audience) -> List<u8>? {
  if content.at(:audience(audience)) is none { none } else { page(content, article, audience) }
}

// This is none if the page is missing or hidden.
pub spec fn page(content: Content, article: Name, audience: Audience) -> List<u8>? {
  opaque
  own_page(content, new_name(content, article) else article, audience)
}

// This is none unless the article has moved.
pub spec fn new_name(content: Content, article: Name) -> Name? {
  document(content, :article(article))?.moved_to
}

// The article exists, and hasn't moved.
pub spec fn is_own_page(content: Content, article: Name) -> Bool {
  content.at(:article(article)) is not none and new_name(content, article) is none
}

// What an article that hasn't moved says.
pub spec fn own_page(content: Content, article: Name, audience: Audience) -> List<u8>? {
  opaque
  source = document(content, :article(article)) else return none
  if source.only is some(condition) and not holds(content, condition, audience) { return none }
  nodes = nodes_in(content, :article(article), audience.language)
  as_whole_lines(expanded(content, nodes, audience, max_nested_snippets))
}

// `levels` is how much deeper snippets may nest. The code refuses a page that needs more.
pub spec fn expanded(content: Content, nodes: [Node], audience: Audience, levels: Int) -> [u8] {
  decreases (max(levels, 0), nodes.sum(node => node.weight()), 1)

  last = nodes.last() else return []
  expanded(content, nodes[..nodes.size - 1], audience, levels)
    + says(content, last, audience, levels)
}

pub spec fn says(content: Content, node: Node, audience: Audience, levels: Int) -> [u8] {
  decreases (max(levels, 0), node.weight(), 0)

  match node {
    :text(text) => text
    :include(_) if levels <= 0 => []
    :include(name) => {
      nodes = nodes_in(content, :snippet(name), audience.language)
      without_last_break(expanded(content, nodes, audience, levels - 1))
    }
    :choice(condition, then, otherwise) => {
      branch = if holds(content, condition, audience) { then } else { otherwise }
      expanded(content, branch, audience, levels)
    }
  }
}

pub spec fn holds(content: Content, condition: Condition, audience: Audience) -> Bool {
  match condition {
    :among(_, _) => condition.holds_for(audience)
    :named(name) => definition(content, name) is some(meant) and meant.holds_for(audience)
    :opposite(inner) => not holds(content, inner, audience)
    :all_of(parts) => every part in parts { holds(content, part, audience) }
    :any_of(parts) => any part in parts { holds(content, part, audience) }
  }
}

// An item's translation, or its source if it has none.
pub spec fn nodes_in(content: Content, source: Source, language: Name) -> List<Node> {
  opaque
  translation = ItemId.translation(source, language)
  id = if content.at(translation) is none { source.id() } else { translation }
  document(content, id)?.nodes else []
}

pub spec fn document(content: Content, id: ItemId) -> Document? {
  opaque
  if content.at(id) is some(item) { markup.parsed(item.text) } else { none }
}

pub spec fn definition(content: Content, name: Name) -> Condition? {
  opaque
  if content.at(:condition(name)) is some(item) { Condition.parse(item.text) } else { none }
}

pub spec fn without_last_break(text: [u8]) -> [u8] {
  if text.last() == '\n' { text[..text.size - 1] } else { text }
}

pub spec fn as_whole_lines(text: [u8]) -> List<u8> {
  if text.is_empty() or text.last() == '\n' { text } else { text + ['\n'] }
}

pub spec fn bytes_of(text: Text?) -> List<u8>? {
  if text is some(it) { it.bytes } else { none }
}

// ## Links

// To a proof, a page's bytes needn't make a Text. They do whenever the code can expand it.
pub spec fn outline(content: Content, article: Name, audience: Audience) -> Outline? {
  opaque
  text = served(content, article, audience) else return none
  if is_utf8(text) and text.size <= Size.max_items() {
    Outline.if_shown(article, text)
  } else {
    none
  }
}

pub spec fn sees_link(content: Content, article: Name, audience: Audience, link: Link) -> Bool {
  outline(content, article, audience) is some(found) and found.links.has(link)
}

pub spec fn can_follow(content: Content, audience: Audience, link: Link) -> Bool {
  outline(content, link.page, audience) is some(found)
    and if link.section is some(name) { found.sections.has(name) } else { true }
}

pub spec fn has_no_broken_link(content: Content, article: Name) -> Bool {
  opaque
  every audience: Audience {
    every link: Link {
      if sees_link(content, article, audience, link) { can_follow(content, audience, link) }
    }
  }
}

pub proof fn outlines_agree(live: Content, draft: Content, article: Name, audience: Audience) {
  about reads_alike(live, draft, article), outline(draft, article, audience)
  claim if reads_alike(live, draft, article) {
    identical(outline(live, article, audience), outline(draft, article, audience))
  }
}
