// Parses a line into a request. README.md lists the commands.
import ./audiences { Audience }
import ./cursors { ChangesCursor, DigestCursor }
import ./items { ItemId }
import ./markup
import ./names { Name }
import ./rejection { Rejection }
import ./state { Stamp }

pub type Request =
  | read(page: Name, audience: Audience)
  | sign_in(token: Text)
  | query(Query)
  | write(Write)
  | tick(release: Name, previewed: Stamp, first: Int, last: Int)
  | commit(release: Name, previewed: Stamp)

pub type Query =
  | list(after: Text)
  | stale(after: Text)
  | get(item: ItemId, release: Name?)
  | releases
  | edits(release: Name)
  | preview(release: Name)
  | changes(release: Name, cursor: ChangesCursor)
  | digest(release: Name, cursor: DigestCursor)
  | view(release: Name, page: Name, audience: Audience)

pub type Write =
  | open(release: Name)
  | discard(release: Name)
  | put(release: Name, item: ItemId, text: Text, base: Int?)
  | amend(release: Name, item: ItemId, text: Text, base: Int?)
  | remove(release: Name, item: ItemId, base: Int?)
  | revert(release: Name, item: ItemId)
  | untick(release: Name)

// Whether a text follows this line, even if the rest of the line is wrong.
pub fn has_text(line: [u8]) -> Bool {
  line.words().first() is some(word) and (word == "PUT" or word == "AMEND")
}

pub fn parse(line: [u8], text: [u8]) -> Request {
  match line.utf8_lossy().words().list() {
    ["READ", page, audience] => :read(parse_name(page), parse_audience(audience))
    ["AUTH", token] => :sign_in(token)
    ["LIST"] => :query(:list(""))
    ["LIST", after] => :query(:list(after))
    ["STALE"] => :query(:stale(""))
    ["STALE", after] => :query(:stale(after))
    ["GET", item] => :query(:get(parse_item(item), none))
    ["GET", item, release] => :query(:get(parse_item(item), parse_name(release)))
    ["RELEASES"] => :query(:releases)
    ["EDITS", release] => :query(:edits(parse_name(release)))
    ["PREVIEW", release] => :query(:preview(parse_name(release)))
    ["CHANGES", release, cursor] =>
      :query(:changes(parse_name(release), parse_changes_cursor(cursor)))
    ["DIGEST", release, cursor] => :query(:digest(parse_name(release), parse_digest_cursor(cursor)))
    ["VIEW", release, page, audience] =>
      :query(:view(parse_name(release), parse_name(page), parse_audience(audience)))
    ["OPEN", release] => :write(:open(parse_name(release)))
    ["DISCARD", release] => :write(:discard(parse_name(release)))
    ["PUT", release, item] =>
      :write(:put(parse_name(release), parse_item(item), parse_text(text), none))
    ["PUT", release, item, base] =>
      :write(:put(parse_name(release), parse_item(item), parse_text(text), parse_number(base)))
    ["AMEND", release, item] =>
      :write(:amend(parse_name(release), parse_item(item), parse_text(text), none))
    ["AMEND", release, item, base] =>
      :write(:amend(parse_name(release), parse_item(item), parse_text(text), parse_number(base)))
    ["REMOVE", release, item] => :write(:remove(parse_name(release), parse_item(item), none))
    ["REMOVE", release, item, base] =>
      :write(:remove(parse_name(release), parse_item(item), parse_number(base)))
    ["REVERT", release, item] => :write(:revert(parse_name(release), parse_item(item)))
    ["TICK", release, stamp, number] =>
      :tick(parse_name(release), parse_stamp(stamp), parse_number(number), parse_number(number))
    ["TICK", release, stamp, first, last] =>
      :tick(parse_name(release), parse_stamp(stamp), parse_number(first), parse_number(last))
    ["UNTICK", release] => :write(:untick(parse_name(release)))
    ["COMMIT", release, stamp] => :commit(parse_name(release), parse_stamp(stamp))
    [word, ..] if is_command(word) => fail Rejection(:bad, "wrong number of arguments")
    else => fail Rejection(:unknown, "there's no such command")
  }
}

fn is_command(word: Str) -> Bool {
  word is "READ" | "AUTH" | "LIST" | "STALE" | "GET" | "RELEASES" | "EDITS" | "PREVIEW" | "CHANGES"
    | "DIGEST" | "VIEW" | "OPEN" | "DISCARD" | "PUT" | "AMEND" | "REMOVE" | "REVERT" | "TICK"
    | "UNTICK" | "COMMIT"
}

fn parse_name(word: Str) -> Name {
  Name.of(word) else fail Rejection(:bad, "a name is 1 to 64 of a-z, 0-9 and -")
}

fn parse_item(word: Str) -> ItemId { ItemId.parse(word) else fail Rejection(:bad, "bad item id") }

fn parse_audience(word: Str) -> Audience {
  Audience.parse(word) else fail Rejection(:bad, "an audience is DEVICE.PLAN.REGION.LANGUAGE")
}

fn parse_number(word: Str) -> Int {
  word.parse_digits(10) else fail Rejection(:bad, "bad number")
}

fn parse_stamp(word: Str) -> Stamp {
  [version, revision] = word.split('.').list() else fail Rejection(:bad, "bad stamp")
  Stamp { version: parse_number(version), revision: parse_number(revision) }
}

// A preview's stamp is also its first cursor.
fn parse_changes_cursor(word: Str) -> ChangesCursor {
  match word.split('/').list() {
    [stamp] => ChangesCursor { stamp: parse_stamp(stamp) }
    [stamp, article, index] => ChangesCursor {
      stamp: parse_stamp(stamp),
      article: parse_name(article),
      index: parse_number(index),
    }
    else => fail Rejection(:bad, "bad cursor")
  }
}

fn parse_digest_cursor(word: Str) -> DigestCursor {
  match word.split('/').list() {
    [stamp] => DigestCursor { stamp: parse_stamp(stamp) }
    [stamp, after] => DigestCursor {
      stamp: parse_stamp(stamp),
      after: Size.of(parse_number(after)) else fail Rejection(:bad, "bad cursor"),
    }
    else => fail Rejection(:bad, "bad cursor")
  }
}

fn parse_text(bytes: [u8]) -> Text {
  var text = bytes.utf8() else fail Rejection(:bad, "the text isn't UTF-8")
  while text.strip_prefix(markup.byte_order_mark) is some(rest) { text = rest }

  // A control character could hide part of a preview on the writer's terminal.
  if text.chars.any(c => Int(c) is 0..=8 | 11..=31 | 127..=159) {
    fail Rejection(:bad, "the text has a control character")
  }

  text
}
