// The things that writers edit. Each has an id such as snippet/cancel-steps, and a text.
import ./audiences { Audience }
import ./conditions { Condition }
import ./markup { Node }
import ./names { Name }
import ./rejection { Rejection }

pub const max_text_size = 64 << 10

pub type ItemId =
  | article(Name)
  | snippet(Name)
  | condition(Name)
  | audience(Audience)  // Its text is just a note for writers.
  | translation(source: Source, language: Name)

// What can be translated.
pub type Source = article(Name) | snippet(Name)

pub fn Source.id(self) -> ItemId {
  match self {
    :article(name) => :article(name)
    :snippet(name) => :snippet(name)
  }
}

pub fn ItemId.parse(word: Str) -> ItemId? {
  claim if result is some(id) { id.spelling() == word }

  (first, language) = word.cut('@')
  source = try parse_source(first)
  if language is none { return source }
  match source {
    :article(name) => :translation(:article(name), try Name.of(try language))
    :snippet(name) => :translation(:snippet(name), try Name.of(try language))
    else => none
  }
}

fn parse_source(word: Str) -> ItemId? {
  claim if result is some(id) { id.spelling() == word }

  match word.split('/').list() {
    ["article", name] => :article(try Name.of(name))
    ["snippet", name] => :snippet(try Name.of(name))
    ["condition", name] => :condition(try Name.of(name))
    ["audience", audience] => :audience(try Audience.parse(audience))
    else => none
  }
}

pub ItemId is Shown {
  fn text(self) -> Text { @key() }
}

// The id as writers see it, which is also its key in the tables.
pub fn ItemId.key(self) -> Text {
  claim result == @spelling()

  match self {
    :article(name) => "article/{name}"
    :snippet(name) => "snippet/{name}"
    :condition(name) => "condition/{name}"
    :audience(audience) => "audience/{audience}"
    :translation(:article(name), language) => "article/{name}@{language}"
    :translation(:snippet(name), language) => "snippet/{name}@{language}"
  }
}

// The key, for claims.
pub spec fn ItemId.spelling(self) -> [u8] {
  opaque

  claim is_utf8(result) and result.size <= 300

  match self {
    :article(name) => "article/" + name
    :snippet(name) => "snippet/" + name
    :condition(name) => "condition/" + name
    :audience(audience) => "audience/" + audience.spelling()
    :translation(:article(name), language) => "article/" + name + ['@'] + language
    :translation(:snippet(name), language) => "snippet/" + name + ['@'] + language
  }
}

// No two items share a row.
pub proof fn keys_differ(a: ItemId, b: ItemId) {
  about a.spelling(), b.spelling()
  claim if a.spelling() == b.spelling() { a == b }
}

// Looking up keys by this prefix finds an item's translations, and nothing else.
pub proof fn translations_share_a_prefix(id: ItemId, source: ItemId) {
  claim id.translates(source) == id.spelling().starts_with(source.spelling() + ['@'])
}

pub fn ItemId.of_key(key: Str) -> ItemId {
  claim result.spelling() == key

  ItemId.parse(key) else panic("keys are made from ids")
}

pub fn ids_of(keys: [Text]) -> List<ItemId> {
  claim every id: ItemId {
    result.has(id) == any key in keys { key == id.spelling() }
  }

  keys.map(key => ItemId.of_key(key))
}

pub fn ItemId.has_markup(self) -> Bool { self is :article(_) | :snippet(_) | :translation(_, _) }

// What a translation translates. Any other item is its own source.
pub fn ItemId.source(self) -> ItemId {
  if self is :translation(source, _) { source.id() } else { self }
}

pub spec fn ItemId.translates(self, source: ItemId) -> Bool {
  self is :translation(original, _) and original.id() == source
}

// `wording` is none if there's no such snippet.
pub data SnippetWording { name: Name, wording: Text? }

// `text` is whole lines, and has passed `check_text`. Only a translation has the other two, which
// are its source wording as of its last PUT: the source's own, and that of each snippet that it
// wrote out.
pub data Item { text: Text, translated_from: Text? = none, written_out: List<SnippetWording> = [] }

// Rejects a text that this kind of item can't have.
pub fn check_text(id: ItemId, text: Str) {
  match id {
    :article(_) | :snippet(_) | :translation(_, _) => {
      document = markup.parse(text) catch mistake {
        fail Rejection(:bad, "line {mistake.line}: {mistake.reason}")
      }

      if document.only is not none and id is not :article(_) {
        fail Rejection(:bad, "line 1: only is for an article's source")
      }

      if document.moved_to is not none and id is not :article(_) {
        fail Rejection(:bad, "line 1: moved is for an article's source")
      }
    }
    :condition(_) => {
      condition = Condition.parse(text) else fail Rejection(:bad, "bad condition")
      if not condition.names().is_empty() {
        fail Rejection(:bad, "a named condition can't name another")
      }
    }
    :audience(_) => {}
  }
}

// Parses the text of a stored article or snippet.
pub fn stored_document(text: Str) -> markup.Document {
  markup.parsed(text) else panic("a text is checked before it's stored")
}

// Parses the text of a stored condition.
pub fn stored_condition(text: Str) -> Condition {
  Condition.parse(text) else panic("a text is checked before it's stored")
}

// Whether the text of `user` names the other item, in any branch.
pub spec fn is_mentioned(used: ItemId, user: ItemId, text: Str) -> Bool {
  opaque
  user is not :condition(_) | :audience(_)
    and markup.parsed(text) is some(document)
    and ((document.only is some(condition) and is_in_condition(used, condition))
      or (document.moved_to is some(name) and used == :article(name))
      or any node in document.nodes { is_in_node(used, node) })
}

pub spec fn is_in_node(used: ItemId, node: Node) -> Bool {
  match node {
    :text(_) => false
    :include(name) => used == :snippet(name)
    :choice(condition, then, otherwise) => is_in_condition(used, condition)
      or (any inner in then { is_in_node(used, inner) })
      or any inner in otherwise { is_in_node(used, inner) }
  }
}

pub spec fn is_in_condition(used: ItemId, condition: Condition) -> Bool {
  used is :condition(name) and condition.mentions(name)
}

// The snippets and named conditions that a stored text mentions, each once, or the article that it
// has moved to.
pub fn mentions(id: ItemId, text: Str) -> List<ItemId> {
  claim every other: ItemId { result.has(other) == is_mentioned(other, id, text) }

  if not id.has_markup() { return [] }
  document = stored_document(text)
  var used = Set<ItemId>()
  if document.only is some(condition) { used.extend(conditions_in(condition)) }
  if document.moved_to is some(name) { used.add(:article(name)) }
  add_mentions(edit used, document.nodes)
  used.into_list()
}

fn add_mentions(edit used: Set<ItemId>, nodes: [Node]) {
  claim every id: ItemId {
    used.has(id) == ((old used).has(id) or any node in nodes { is_in_node(id, node) })
  }

  for node in nodes {
    match node {
      :text(_) => {}
      :include(name) => _ = used.add(:snippet(name))
      :choice(condition, then, otherwise) => {
        used.extend(conditions_in(condition))
        add_mentions(edit used, then)
        add_mentions(edit used, otherwise)
      }
    }
  }
}

fn conditions_in(condition: Condition) -> List<ItemId> {
  claim every id: ItemId { result.has(id) == is_in_condition(id, condition) }

  condition.names().map(name => ItemId.condition(name))
}
