// A slow, plain model of the content, written from the rules in NOTES.md. It calls none of the
// server's code, and works out every page for every audience each time.
import random

pub const pages: List<Text> = ["a", "b", "c"]
pub const audiences: List<Text> = ["phone.x.x.de", "phone.x.x.en", "tv.x.x.de", "tv.x.x.en"]
const snippets: List<Text> = ["p", "q", "r"]

pub type Who = tv | phone | named

// Each piece has lines of its own.
pub type Piece =
  | word(Int)
  | heading
  | link(page: Text, to_section: Bool)
  | include(Text)
  | choice(Who, List<Piece>, List<Piece>)

// The one named condition keeps its meaning in `only`.
pub data Entry { only: Who? = none, pieces: List<Piece> = [], translated: List<Piece> = [] }

pub data Site { entries: Map<Text, Entry> = Map() }

pub fn source_id(id: Str) -> Str { id.trim_suffix("@de") }

// ## Random items

fn pick(edit rng: random.Rng, words: [Text]) -> Text { words[rng.below(words.size)] }

pub fn random_id(edit rng: random.Rng) -> Text {
  language = if rng.below(3) == 0 { "@de" } else { "" }
  match rng.below(10) {
    0 => "condition/named"
    1 | 2 => "audience/{pick(edit rng, audiences)}"
    3..=5 => "snippet/{pick(edit rng, snippets)}{language}"
    else => "article/{pick(edit rng, pages)}{language}"
  }
}

pub fn random_entry(edit rng: random.Rng, id: Str) -> Entry {
  if id.starts_with("audience/") { return Entry {} }
  if id.starts_with("condition/") { return Entry { only: Who.all[rng.below(2)] } }
  is_limited = id.starts_with("article/") and id == source_id(id) and rng.below(4) == 0
  only: Who? = if is_limited { Who.all[rng.below(3)] } else { none }
  Entry { only, pieces: random_pieces(edit rng, 2) }
}

fn random_pieces(edit rng: random.Rng, depth: Int) -> List<Piece> {
  var pieces = List<Piece>()
  for _ in 0..rng.below(4) {
    pieces.push(match rng.below(if depth > 0 { 9 } else { 7 }) {
      0 | 1 => :word(rng.below(2))
      2 | 3 => :heading
      4 => :link(pick(edit rng, pages), rng.below(2) == 0)
      5 | 6 => :include(pick(edit rng, snippets))
      else => :choice(
        Who.all[rng.below(3)],
        random_pieces(edit rng, depth - 1),
        random_pieces(edit rng, depth - 1),
      )
    })
  }

  pieces
}

// The lines of a PUT's text, each after a line break.
pub fn markup_of(id: Str, entry: Entry) -> Text {
  who = entry.only else return markup_of_pieces(entry.pieces)
  if id.starts_with("condition/") { return "\n{test_of(who)}" }
  "\n\{\{only {test_of(who)}}}{markup_of_pieces(entry.pieces)}"
}

fn test_of(who: Who) -> Text {
  if who is :named { "named" } else { "device={who.name}" }
}

fn markup_of_pieces(pieces: [Piece]) -> Text {
  pieces.map(piece => "\n{markup_of_piece(piece)}").join("")
}

fn markup_of_piece(piece: Piece) -> Text {
  match piece {
    :word(n) => "word {n}"
    :heading => `# Heading {#s}`
    :link(page, to_section) => if to_section { "[[{page}#s]]" } else { "[[{page}]]" }
    :include(name) => "\{\{> {name}}}"
    :choice(who, then, otherwise) => "\{\{if {test_of(who)}}}{markup_of_pieces(then)}\n\{\{else}}{markup_of_pieces(otherwise)}\n\{\{end}}"
  }
}

// ## What readers see

fn Site.admits(self, who: Who, audience: Str) -> Bool {
  meaning = if who is :named { @entries["condition/named"].only } else { some(who) }
  audience.starts_with(if meaning == :tv { "tv" } else { "phone" })
}

fn Site.in_language(self, id: Str, audience: Str) -> List<Piece> {
  if audience.ends_with(".de") and @entries.get("{id}@de") is some(entry) { return entry.pieces }
  @entries[id].pieces
}

fn Site.lines_of(self, pieces: [Piece], audience: Str) -> List<Text> {
  var lines = List<Text>()
  for piece in pieces {
    match piece {
      :include(name) => {
        inner = @lines_of(@in_language("snippet/{name}", audience), audience)
        if inner.is_empty() { lines.push("") } else { lines.append(inner) }
      }
      :choice(who, then, otherwise) =>
        lines.append(@lines_of(if @admits(who, audience) { then } else { otherwise }, audience))
      else => lines.push(markup_of_piece(piece))
    }
  }

  lines
}

pub fn Site.page(self, name: Str, audience: Str) -> List<Text>? {
  if not @entries.has("audience/{audience}") { return none }
  entry = try @entries.get("article/{name}")
  if entry.only is some(who) and not @admits(who, audience) { return none }
  @lines_of(@in_language("article/{name}", audience), audience)
}

// ## The rules

fn needs(pieces: [Piece]) -> List<Text> {
  var ids = List<Text>()
  for piece in pieces {
    if piece is :include(name) { ids.push("snippet/{name}") }
    if piece is :choice(who, then, otherwise) {
      if who is :named { ids.push("condition/named") }
      ids.append(needs(then) + needs(otherwise))
    }
  }

  ids
}

// With only three snippets, a chain of four has to repeat one.
fn Site.has_chain(self, id: Str, length: Int) -> Bool {
  length == 0 or @entries.any((other, entry) => {
    source_id(other) == id
      and needs(entry.pieces).any(it => it.starts_with("snippet/") and @has_chain(it, length - 1))
  })
}

pub fn Site.can_be_expanded(self) -> Bool {
  @entries.all((id, entry) => {
    @entries.has(source_id(id))
      and needs(entry.pieces).all(it => @entries.has(it))
      and (entry.only != :named or @entries.has("condition/named"))
  }) and not snippets.any(name => @has_chain("snippet/{name}", 3))
}

pub fn Site.has_broken_link(self) -> Bool {
  for audience in audiences {
    shown = pages.flat_map(name => @page(name, audience) else [])
    for name in pages {
      target = @page(name, audience)
      has_section = target is some(lines) and lines.any(line => line.starts_with("# "))
      if shown.has("[[{name}]]") and target is none { return true }
      if shown.has("[[{name}#s]]") and not has_section { return true }
    }
  }

  false
}

pub fn Site.stale(self) -> List<Text> {
  @entries.keys().sorted().filter(id => {
    id != source_id(id) and @entries[id].translated != @entries[source_id(id)].pieces
  })
}

// The audiences of each distinct change to a page.
pub fn changes(before: Site, after: Site, name: Str) -> List<List<Text>> {
  audiences
    .filter(it => before.page(name, it) != after.page(name, it))
    .group_by(it => (before.page(name, it), after.page(name, it)))
    .values()
}
