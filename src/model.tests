// A slow, plain model of the content, written from the rules in NOTES.md. It calls none of the
// server's code, and works out every page for every audience each time.

// Some names begin with others, and some are shared between kinds, so that keys could be confused.
// Each list is sorted.
pub const pages: List<Text> = ["a", "a-b", "ab"]
pub const snippets: List<Text> = ["a", "p", "pq"]
pub const conditions: List<Text> = ["a", "big"]

pub const audiences: List<Text> = [
  "car.gold.us.en",
  "phone.free.eu.de",
  "phone.gold.eu.en",
  "tv.free.eu.de-at",
  "tv.free.us.en",
  "tv.gold.us.de",
]

pub const attributes: List<Text> = ["device", "plan", "region", "language"]

// `attribute` is a position in `attributes`.
pub type Check = named(Text) | compare(attribute: Size, is_equal: Bool, values: List<Text>)
pub data Term { has_not: Bool, check: Check }

// The inner lists are joined by `and`, and the outer one by `or`.
pub type Rule = List<List<Term>>

// A text is a flat list of these, where the server makes a tree.
pub type Piece = words(Text) | line_break | include(Text) | if_tag(Rule) | else_tag | end_tag

// The wordings of a source and of the snippets that a translation writes out, by id. One that is
// missing has none.
pub type SourceWording = Map<Text, Text?>

// A named condition keeps its meaning in `only`. `translated` is what a translation was made from.
// An article that has moved has nothing but `moved_to`.
pub data Entry {
  only: Rule? = none,
  pieces: List<Piece> = [],
  translated: SourceWording = Map(),
  moved_to: Text? = none,
}

pub data Site { entries: Map<Text, Entry> = Map() }

pub fn source_id(id: Str) -> Str { id.cut('@').0 }

// ## What writers send

pub fn Entry.markup(self, id: Str) -> Text {
  rule = @only else return @wording()
  if id.starts_with("condition/") { return "{markup_of_rule(rule)}\n" }
  "\{\{only {markup_of_rule(rule)}}}\n{@wording()}"
}

pub const mark = "\u{feff}"

// A text loses the byte order marks at its very start, which is before any `only` line.
pub fn Entry.drop_marks(edit self) {
  while @only is none and @pieces.first() == :words(mark) { @pieces.remove(0) }
}

pub fn Entry.wording(self) -> Text {
  if @moved_to is some(name) { return "\{\{moved {name}}}\n" }
  @pieces.map(markup_of_piece).join("")
}

fn markup_of_piece(piece: Piece) -> Text {
  match piece {
    :words(text) => text
    :line_break => "\n"
    :include(name) => "\{\{> {name}}}"
    :if_tag(rule) => "\{\{if {markup_of_rule(rule)}}}"
    :else_tag => `{{else}}`
    :end_tag => `{{end}}`
  }
}

fn markup_of_rule(rule: Rule) -> Text {
  rule.map(terms => terms.map(markup_of_term).join(" and ")).join(" or ")
}

fn markup_of_term(term: Term) -> Text {
  word: Text = match term.check {
    :named(name) => name
    :compare(attribute, true, values) => "{attributes[attribute]}={values.join(",")}"
    :compare(attribute, false, values) => "{attributes[attribute]}!={values.join(",")}"
  }

  if term.has_not { "not {word}" } else { word }
}

// A request as a Desk takes it: one line, and then the lines of a text.
pub fn request(line: Str, text: Str) -> Text { "{line}\n{text}".trim_suffix("\n") }

pub fn reply(status: Str, text: Str) -> Text { request(status, text).replace("\n.", "\n..") }

// ## What readers see

fn Site.admits(self, rule: Rule, audience: Str) -> Bool {
  rule.any(terms => terms.all(term => term.has_not != @passes(term.check, audience)))
}

fn Site.passes(self, check: Check, audience: Str) -> Bool {
  match check {
    :named(name) => @admits(@entries["condition/{name}"].only else panic("it has one"), audience)
    :compare(attribute, is_equal, values) =>
      values.has(audience.split('.').list()[attribute]) == is_equal
  }
}

// An if, else or end that has a line to itself takes the rest of that line with it. Only spaces and
// tabs may come before it, and any blank but a byte order mark after it.
fn without_tag_lines(pieces: [Piece]) -> List<Piece> {
  var kept = List<Piece>(), line = List<Piece>()
  for piece in pieces {
    line.push(piece)
    if piece is not :line_break { continue }
    start = line.find_where(it => not markup_of_piece(it).trim().is_empty()) else 0
    printed = line[start..].filter(it => it == :words(mark) or not markup_of_piece(it).is_blank())
    is_alone = printed is [:if_tag(_) | :else_tag | :end_tag] and printed[0] == line[start]
    kept.append(if is_alone { printed } else { line })
    line = []
  }

  kept
}

fn Site.expand(self, id: Str, audience: Str) -> Text {
  entry = @entries.get("{id}@{audience.split('.').list()[3]}") else @entries[id]
  var text = "", branches_taken = List<Bool>()
  for piece in without_tag_lines(entry.pieces) {
    is_shown = not branches_taken.has(false)
    match piece {
      :if_tag(rule) => branches_taken.push(@admits(rule, audience))
      :else_tag => {
        was_taken = branches_taken.pop() == true
        branches_taken.push(not was_taken)
      }
      :end_tag => _ = branches_taken.pop()
      :include(name) => if is_shown {
        text.add(@expand("snippet/{name}", audience).trim_suffix("\n"))
      }
      :words(_) | :line_break => if is_shown { text.add(markup_of_piece(piece)) }
    }
  }

  text
}

pub fn Site.page(self, name: Str, audience: Str) -> Text? {
  if not @entries.has("audience/{audience}") { return none }
  entry = try @entries.get("article/{name}")
  if entry.moved_to is some(new_name) { return @page(new_name, audience) }
  if entry.only is some(rule) and not @admits(rule, audience) { return none }
  text = @expand("article/{name}", audience)
  if text.is_empty() or text.ends_with("\n") { text } else { "{text}\n" }
}

// ## The rules

fn named_in(rule: Rule) -> List<Text> {
  rule.flat_map(terms => terms.filter_map(term => if term.check is :named(name) {
    some("condition/{name}")
  } else {
    none
  }))
}

fn Entry.needs(self) -> Set<Text> {
  var ids = Set.of(named_in(@only else []))
  if @moved_to is some(name) { ids.add("article/{name}") }
  for piece in @pieces {
    if piece is :include(name) { ids.add("snippet/{name}") }
    if piece is :if_tag(rule) { ids.extend(named_in(rule)) }
  }

  ids
}

// Whether one snippet includes another directly, in any branch or language.
pub fn Site.includes(self, outer: Str, inner: Str) -> Bool {
  @entries.any((id, entry) => {
    source_id(id) == "snippet/{outer}" and entry.needs().has("snippet/{inner}")
  })
}

fn Site.has_chain(self, outer: Str, steps: Int) -> Bool {
  steps == 0 or snippets.any(inner => @includes(outer, inner) and @has_chain(inner, steps - 1))
}

// A chain with a step for every snippet has to repeat one.
pub fn Site.has_cycle(self) -> Bool { snippets.any(name => @has_chain(name, snippets.size)) }

pub fn Site.missing_items(self) -> List<Text> {
  var found = Set<Text>()
  for id, entry in @entries {
    for needed in entry.needs().keys() + ["{source_id(id)}"] {
      if not @entries.has(needed) { found.add("missing {id} {needed}") }
    }
  }

  found.keys()
}

pub fn Site.new_name(self, page: Str) -> Text? { @entries.get("article/{page}")?.moved_to }

pub fn Site.moved_twice(self) -> List<Text> {
  pages.filter_map(page => {
    name = try @new_name(page)
    if @new_name(name) is none { none } else { some("moved-twice {page} {name}") }
  })
}

pub fn Site.can_be_expanded(self) -> Bool {
  @missing_items().is_empty() and @moved_twice().is_empty() and not @has_cycle()
}

fn is_name(word: Str) -> Bool {
  1 <= word.size <= 64 and word.bytes.all(c => c is 'a'..='z' | '0'..='9' | '-')
}

// Reads what follows "[[" on a page, and returns "page" or "page#section".
fn link_target(page: Str, rest: Str) -> Text? {
  inside = rest[..try rest.find_bytes("]]")]
  if inside.contains("[[") { return none }
  written = inside.cut('|').0
  target: Text = if written.starts_with("#") { "{page}{written}" } else { written }
  if target.count("#") <= 1 and target.split('#').all(is_name) { target } else { none }
}

fn Site.shows(self, target: Str, audience: Str) -> Bool {
  (page, section) = target.cut('#')
  text = @page(page, audience) else return false
  name = section else return true
  text.split('\n').any(line => line.starts_with("#") and line.trim_end().ends_with("\{#{name}}"))
}

// What follows each "[[", up to the end of its line.
fn link_starts(text: Str) -> List<Text> {
  parts = text.split_text("[[").list()
  List.filled_by(parts.size - 1, at => "{parts[at + 1..].join("[[").cut('\n').0}")
}

// Only the first bad link that an audience would see on a page is reported.
pub fn Site.link_problems(self) -> List<Text> {
  var bad = Set<Text>(), stranded = Map<Text, Set<Text>>()
  for page in pages {
    for audience in audiences {
      starts = link_starts(@page(page, audience) else continue)
      if starts.first_where(rest => link_target(page, rest) is none) is some(first) {
        bad.add("bad-link {page} [[{first.cut(' ').0.first_bytes(40)}")
      }

      for target in starts.filter_map(rest => link_target(page, rest)) {
        if @shows(target, audience) { continue }
        stranded.get_or_insert("broken-link {page} {target}", Set()).add(audience)
      }
    }
  }

  bad.keys() + stranded.map((link, readers) => "{link} {readers.keys().join(" ")}")
}

// A translation's source, and then the snippets that it writes out.
pub fn Site.originals(self, id: Str, translation: Entry) -> List<Text> {
  var found: List<Text> = [source_id(id)]

  // A round for each snippet reaches the deepest.
  for _ in snippets {
    for inner in snippets.map(name => "snippet/{name}") {
      is_included = found.any(outer => @entries.get(outer)?.needs().has(inner) == true)
      if is_included and not translation.needs().has(inner) { found.push_unique(inner) }
    }
  }

  found[..1] + found[1..].sorted()
}

pub fn Site.source_wording(self, id: Str, translation: Entry) -> SourceWording {
  Map.of(@originals(id, translation), it => (it, @entries.get(it)?.wording()))
}

pub fn Site.stale(self) -> List<Text> {
  @entries.keys().sorted().filter(id => {
    id != source_id(id) and @entries[id].translated != @source_wording(id, @entries[id])
  })
}

// The audiences of each distinct change to a page.
pub fn changes(before: Site, after: Site, name: Str) -> List<List<Text>> {
  audiences
    .filter(it => before.page(name, it) != after.page(name, it))
    .group_by(it => (before.page(name, it), after.page(name, it)))
    .values()
}

// ## The digest

fn matches(pattern: Str, audience: Str) -> Bool {
  (fields, values) = (pattern.split('.').list(), audience.split('.').list())
  [0, 1, 2, 3].all(at => fields[at] == "*" or fields[at].split(',').has(values[at]))
}

fn values_at(group: [Text], at: Int) -> List<Text> {
  Set.of(group.map(audience => "{audience.split('.').list()[at]}")).keys().sorted()
}

// Where one pattern won't do, any that give just the group will.
pub fn check_patterns(listing: Str, group: [Text], everyone: [Text]) {
  for audience in everyone {
    expect listing.split(' ').list().count(it => matches(it, audience))
      == if group.has(audience) { 1 } else { 0 }
  }

  single = [0, 1, 2, 3]
    .map(at => {
      values = values_at(group, at)
      if values == values_at(everyone, at) { "*" } else { values.join(",") }
    })
    .join(".")
  if everyone.count(it => matches(single, it)) == group.size { expect listing == single }
}

// `lines` have their marks, as in a diff.
pub data Passage { kind: Text, lines: List<Text> }

// The audiences that see a passage, by page.
pub type Reach = Map<Text, Set<Text>>

// It has the passages in the order in which CHANGES first shows them.
pub data Digest { passages: Map<Passage, Reach> = Map() }

// Takes one change as CHANGES gives it. A hunk's header stands for unchanged lines.
pub fn Digest.add(edit self, page: Text, kind: Text, group: [Text], diff_lines: [Str]) {
  runs = diff_lines.split_where(line => line[0] is ' ' | '@').filter(run => not run.is_empty())
  for run in if runs.is_empty() { [diff_lines[..0]] } else { runs } {
    lines = run.filter(line => line[0] == '-') + run.filter(line => line[0] == '+')
    passage = Passage { kind, lines: lines.map(line => "{line}") }
    @passages.get_or_insert(passage, Map()).get_or_insert(page, Set()).extend(group)
  }
}

// Checks the lines of a reply to DIGEST, after its status line. `ticks` has each passage as it was
// when it was last ticked.
pub fn Digest.check(self, reply_lines: [Str], everyone: [Text], ticks: Map<Passage, Reach>) {
  var rest = reply_lines.reversed()
  for at, passage in @passages.keys() {
    reach = @passages[passage]
    if ticks.get(passage) == reach { continue }
    expect rest.pop() == "passage {at + 1} {passage.kind}"
    for group, names in reach.keys().sorted().group_by(page => reach[page].keys().sorted()) {
      expect rest.pop() == "pages {names.join(" ")}"
      listing = rest.pop()?.strip_prefix("audiences ") else panic("the audiences are left out")
      check_patterns(listing, group, everyone)
    }

    for line in passage.lines { expect rest.pop() == line }
  }

  expect rest.is_empty()
}
