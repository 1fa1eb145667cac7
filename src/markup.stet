// Parses the tags in an article or a snippet. The rest of the text is passed through untouched.
import ./conditions { Condition }
import ./names { Name }

const max_nested_ifs = 16

// Some editors start every file with this. In a stored text it's an ordinary character, though
// `is_blank` takes it for a space.
pub const byte_order_mark = "\u{feff}"

pub type Node =
  | text(Text)
  | include(snippet: Name)
  | choice(condition: Condition, then: List<Node>, otherwise: List<Node>)

// The number of nodes in it, which shows that a recursion ends.
pub spec fn Node.weight(self) -> Int {
  claim result > 0

  match self {
    :choice(_, then, otherwise) =>
      1 + then.sum(it => it.weight()) + otherwise.sum(it => it.weight())
    else => 1
  }
}

// `only` says who may see the page at all. An article that has moved has nothing but `moved_to`.
pub data Document { only: Condition? = none, nodes: List<Node> = [], moved_to: Name? = none }

pub data Malformed { line: Int, reason: Text }

pub fn parse(source: Str) -> Document {
  if moved_to(source) is some(name) { return Document { moved_to: name } }
  var parser = Parser { source, at: source.size - wording(source).size }
  var only: Condition? = none
  if only_line(source) is some(condition) {
    only = Condition.parse(condition) else fail Malformed { line: 1, reason: "bad condition" }
  }

  (nodes, closer) = parser.block(0)
  if closer is not :end_of_text { fail parser.malformed("there's no open if") }
  Document { only, nodes }
}

// This is none if the text is malformed.
pub fn parsed(source: Str) -> Document? {
  parse(source) catch _ { return none }
}

// The part of a source that a translator translates, which is all but its `only` line.
pub fn wording(source: Str) -> Str {
  if only_line(source) is none { source } else { source.cut('\n').1 else "" }
}

fn only_line(source: Str) -> Str? { inside_line(source.cut('\n').0, `{{only `) }

// A move is a whole text. Anywhere else, the parser takes its tag for a bad one.
pub fn moved_to(source: Str) -> Name? {
  (line, rest) = source.cut('\n')
  if not (rest else "").is_empty() { return none }
  Name.of((try inside_line(line, `{{moved `)).trim())
}

// What follows `opening` in a tag that has the line to itself.
fn inside_line(line: Str, opening: Str) -> Str? {
  (try line.trim().strip_prefix(opening)).strip_suffix(`}}`)
}

type Parser { source: Str, at: Size, last_tag_at: Size = 0 }
type Closer = else_tag | end_tag | end_of_text
type Tag = include(Name) | if_tag(Condition) | close(Closer)

// Reads nodes up to the tag that closes the block.
fn Parser.block(edit self, depth: Int) -> (List<Node>, Closer) fails Malformed {
  if depth > max_nested_ifs { fail @malformed("ifs nest {max_nested_ifs} deep at most") }
  var nodes = List<Node>()
  loop {
    (text, tag) = @next()
    if not text.is_empty() { nodes.push(:text(text)) }
    match take tag {
      :include(name) => nodes.push(:include(name))
      // allow(may-not-terminate): each call is one if deeper, and `depth` is limited
      :if_tag(condition) => nodes.push(@choice(condition, depth + 1))
      :close(closer) => return (nodes, closer)
    }
  }
}

fn Parser.choice(edit self, take condition: Condition, depth: Int) -> Node fails Malformed {
  (then, first_closer) = @block(depth)
  (otherwise, closer) = if first_closer is :else_tag {
    @block(depth)
  } else {
    (List<Node>(), first_closer)
  }

  if closer is not :end_tag { fail @malformed("an if needs its end") }
  :choice(condition, then, otherwise)
}

// Returns the next tag, and the text before it. An if, else or end that has a line to itself takes
// that line with it, so that it leaves no blank one.
fn Parser.next(edit self) -> (Text, Tag) {
  start = @at
  rest = @source[start..]
  offset = rest.find_bytes(`{{`) else return (rest, :close(:end_of_text))
  @last_tag_at = start + offset
  (inside, after) = rest[offset + 2..].cut_text(`}}`)
  if after is none or inside.has('\n') { fail @malformed("a tag isn't closed") }
  tag = parse_tag(inside.trim()) else fail @malformed("bad tag")
  @at = @last_tag_at + inside.size + 4

  var before = rest[..offset]
  while before.ends_with(" ") or before.ends_with("\t") { before = before[..before.size - 1] }

  begins_line = start + before.size == 0 or @source[start + before.size - 1] == '\n'
  if tag is :include(_) or not begins_line { return (rest[..offset], tag) }
  following = @source[@at..].cut('\n').0
  if not following.is_blank() or following.contains(byte_order_mark) {
    return (rest[..offset], tag)
  }

  @at = min(@at + following.size + 1, @source.size)
  (before, tag)
}

fn parse_tag(inside: Str) -> Tag? {
  if inside.strip_prefix(">") is some(name) { return :include(try Name.of(name.trim())) }
  if inside.strip_prefix("if ") is some(condition) {
    return :if_tag(try Condition.parse(condition))
  }

  match inside {
    "else" => :close(:else_tag)
    "end" => :close(:end_tag)
    else => none
  }
}

fn Parser.malformed(self, reason: Str) -> Malformed {
  Malformed { line: 1 + @source[..@last_tag_at].count("\n"), reason }
}
