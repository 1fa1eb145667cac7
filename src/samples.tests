// Makes random items for the model.
import random { Rng }
import ./model { Check, Entry, Piece, Rule, Site, Term }

const sections: List<Text> = ["s", "t"]

// The values of each of the model's attributes.
const values: List<List<Text>> = [
  ["car", "phone", "tv"],
  ["free", "gold"],
  ["eu", "us"],
  ["de", "de-at", "en"],
]

// Characters that a function on text may well drop, or take for a space or a line break.
const invisible: List<Text> = [model.mark, model.mark, model.mark, "\u{a0}", "\u{200b}", "\u{2028}"]

pub fn pick(edit rng: Rng, words: [Text]) -> Text { words[rng.below(words.size)] }

pub fn id(edit rng: Rng) -> Text {
  language = pick(edit rng, ["", "", "", "", "@de", "@de", "@de-at"])
  match rng.below(10) {
    0 => "condition/{pick(edit rng, model.conditions)}"
    1 => "audience/{pick(edit rng, model.audiences)}"
    2..=5 => "snippet/{pick(edit rng, model.snippets)}{language}"
    else => "article/{pick(edit rng, model.pages)}{language}"
  }
}

// An article, or a translation of one.
pub fn article_id(edit rng: Rng) -> Text {
  "article/{pick(edit rng, model.pages)}{pick(edit rng, ["", "@de", "@de-at"])}"
}

// A site that has all that an item may mention or link to, so that most edits of it can go live.
pub fn full_site() -> Site {
  headings = sections.flat_map(name => [Piece.words("# \{#{name}}"), :line_break])
  on_tv: Rule = [[Term { has_not: false, check: :compare(0, true, ["tv"]) }]]
  var site = Site {}
  for name in model.audiences { site.entries["audience/{name}"] = Entry {} }
  for name in model.conditions { site.entries["condition/{name}"] = Entry { only: on_tv } }
  for name in model.snippets { site.entries["snippet/{name}"] = Entry {} }
  for name in model.pages { site.entries["article/{name}"] = Entry { pieces: headings } }
  site
}

pub fn entry(edit rng: Rng, item: Str) -> Entry {
  if item.starts_with("audience/") { return Entry {} }
  if item.starts_with("condition/") { return Entry { only: rule(edit rng, may_name: false) } }
  is_limited = item.starts_with("article/") and not item.has('@') and rng.below(4) == 0
  only: Rule? = if is_limited { rule(edit rng) } else { none }
  var pieces = passage(edit rng, 2)
  if not pieces.is_empty() { pieces.push(:line_break) }
  Entry { only, pieces }
}

// An article's source is often a move, to any page.
pub fn entry_or_move(edit rng: Rng, item: Str) -> Entry {
  if item.starts_with("article/") and not item.has('@') and rng.below(3) == 0 {
    return Entry { moved_to: pick(edit rng, model.pages) }
  }

  entry(edit rng, item)
}

// One of two words and some snippets, which may be in a branch. A snippet mostly includes later
// ones, so that chains of them are common and cycles are rare.
pub fn terse_entry(edit rng: Rng, item: Str) -> Entry {
  if item.starts_with("audience/") or item.starts_with("condition/") {
    return entry(edit rng, item)
  }

  var pieces: List<Piece> = [:words(pick(edit rng, ["14", "30"]))]
  for name in model.snippets {
    is_later = model.source_id(item) < "snippet/{name}"
    if rng.below(if is_later { 2 } else { 30 }) > 0 { continue }
    pieces.append(
      if rng.below(6) > 0 {
        [:include(name)]
      } else {
        [:if_tag([[Term { has_not: false, check: :named("big") }]]), :include(name), :end_tag]
      }
    )
  }

  Entry { pieces: pieces + [:line_break] }
}

fn rule(edit rng: Rng, may_name: Bool = true) -> Rule {
  var alternatives: Rule = []
  for _ in 0..=rng.below(2) {
    var terms = List<Term>()
    for _ in 0..=rng.below(2) {
      terms.push(Term { has_not: rng.below(4) == 0, check: any_check(edit rng, may_name) })
    }

    alternatives.push(terms)
  }

  alternatives
}

fn any_check(edit rng: Rng, may_name: Bool) -> Check {
  if may_name and rng.below(3) == 0 { return :named(pick(edit rng, model.conditions)) }
  attribute = rng.below(values.size)
  count = rng.between(1, 2)
  :compare(attribute, rng.below(3) > 0, rng.sample(values[attribute], count))
}

// Its ifs nest `depth` deep at most.
fn passage(edit rng: Rng, depth: Int) -> List<Piece> {
  var pieces = List<Piece>()
  for _ in 0..rng.below(4) {
    while rng.below(6) == 0 { pieces.push(:words(pick(edit rng, invisible))) }
    pieces.append(match rng.below(if depth > 0 { 10 } else { 8 }) {
      0..=2 => [:words(pick(edit rng, ["a", "s", "é ", ".", "["]))]
      3 | 4 => [Piece.words(`# Title {#`)] + name_among(edit rng, sections) + [:words("}")]
      5 => link(edit rng)
      6 | 7 => [:include(pick(edit rng, model.snippets))]
      else => choice(edit rng, depth - 1)
    })

    pieces.append(gap(edit rng))
  }

  pieces
}

fn gap(edit rng: Rng) -> List<Piece> {
  match rng.below(8) {
    0..=2 => []
    3 => [:words(" "), :line_break, :words("\t")]
    else => [:line_break]
  }
}

fn choice(edit rng: Rng, depth: Int) -> List<Piece> {
  var pieces = [Piece.if_tag(rule(edit rng))] + gap(edit rng) + passage(edit rng, depth)
  if rng.below(3) > 0 {
    pieces += [Piece.else_tag] + gap(edit rng) + passage(edit rng, depth)
  }

  pieces + [:end_tag]
}

fn link(edit rng: Rng) -> List<Piece> {
  page = name_among(edit rng, model.pages)
  section = [Piece.words("#")] + name_among(edit rng, sections)
  target = match rng.below(5) {
    0 | 1 => page
    2 => section
    else => page + section
  }

  [Piece.words("[[")] + target + [:words(pick(edit rng, ["]]", "|a # label]]"]))]
}

// A name in a link or a heading, which a condition or a snippet may supply.
fn name_among(edit rng: Rng, names: [Text]) -> List<Piece> {
  (first, second) = (Piece.words(pick(edit rng, names)), Piece.words(pick(edit rng, names)))
  match rng.below(12) {
    0 => [:include(pick(edit rng, model.snippets))]
    1..=3 => [:if_tag(rule(edit rng)), first, :else_tag, second, :end_tag]
    else => [first]
  }
}
