// Narrows a change to the lines that decide its diff. A shared snippet gives many pages and
// audiences the same window, so a digest needs far fewer diffs than there are changes.
import ./passages { Passage }

// A text is none if the page is hidden or missing.
pub data Window { before: Text?, after: Text? }

// If there's no anchor among this many lines, the window takes in all of that side.
const max_margin_lines = 16

// The window has the lines that differ, and goes on to an *anchor* on each side: a line that isn't
// blank and isn't among those. The diff library slides a run of lines to where it reads best, but
// neither slides nor looks past an anchor. It doesn't promise that, so windows.tests checks it.
pub fn Window.of(before: Text?, after: Text?) -> Window {
  // All that it leaves out is whole lines, which are the same in both texts.
  claim if before is some(old_text) and after is some(new_text) {
    result.before is some(removed)
      and result.after is some(added)
      and any start in 0..=old_text.size {
        start + removed.size <= old_text.size
          and old_text.bytes
            == old_text.bytes[..start] + removed + old_text.bytes[start + removed.size..]
          and new_text.bytes
            == old_text.bytes[..start] + added + old_text.bytes[start + removed.size..]
          and is_whole_lines(old_text, start, start + removed.size)
          and is_whole_lines(new_text, start, start + added.size)
      }
  } else {
    result.before == before and result.after == after
  }

  (some(old_text), some(new_text)) = (before, after) else return Window { before, after }
  (start, end) = outside(old_text, new_text)
  Window {
    before: old_text[start..old_text.size - end],
    after: new_text[start..new_text.size - end],
  }
}

// Whether this part of the text begins a line, and ends one or else ends the text.
spec fn is_whole_lines(text: [u8], start: Int, end: Int) -> Bool {
  begins_line(text, start) and (end == text.size or begins_line(text, end))
}

spec fn begins_line(text: [u8], at: Int) -> Bool { at == 0 or text.get(at - 1) == '\n' }

// How many bytes are outside the window, at the start of both texts and at the end.
fn outside(before: Str, after: Str) -> (Size, Size) {
  claim result.0 + result.1 <= min(before.size, after.size)
    and before.bytes[..result.0] == after.bytes[..result.0]
    and before.bytes[before.size - result.1..] == after.bytes[after.size - result.1..]
  claim is_whole_lines(before, result.0, before.size - result.1)
    and is_whole_lines(after, result.0, after.size - result.1)

  prefix = before.common_prefix(after)
  head = prefix[..(prefix.find_last('\n') else -1) + 1]
  tail = before[head.size..].common_suffix(after[head.size..]).cut('\n').1 else ""
  differing = [before[head.size..before.size - tail.size], after[head.size..after.size - tail.size]]
  (size_above_anchor(head, differing), size_below_anchor(tail, differing))
}

fn size_above_anchor(head: Str, differing: [Str]) -> Size {
  claim result <= head.size and begins_line(head, result)

  var rest = head
  for _ in 0..max_margin_lines {
    start = (rest.trim_suffix("\n").find_last('\n') else -1) + 1
    if is_anchor(rest[start..], differing) { return start }
    rest = rest[..start]
  }

  0
}

fn size_below_anchor(tail: Str, differing: [Str]) -> Size {
  claim result <= tail.size and (result == 0 or begins_line(tail, tail.size - result))

  var rest = tail
  for _ in 0..max_margin_lines {
    end = (rest.find('\n') else break) + 1
    if is_anchor(rest[..end], differing) { return rest.size - end }
    rest = rest[end..]
  }

  0
}

fn is_anchor(line: Str, differing: [Str]) -> Bool {
  not line.is_blank() and not differing.any(text => text.contains(line))
}

pub fn Window.passages(self) -> List<Passage> { passages.between(@before, @after) }

// ## Remembering

// Every window may be different, so the cache starts again once it holds about this many bytes.
const max_cache_size = 32 << 20

// What an entry and each of its passages take, apart from their lines.
const overhead = 200

pub type Cache { known: Map<Window, List<Passage>> = Map(), size: Int = 0 }
  claim every window, found in @known { found == window.passages() }

pub fn Cache.new() -> Cache { Cache {} }

pub fn Cache.passages(edit self, before: Text?, after: Text?) -> List<Passage> {
  claim result == Window.of(before, after).passages()

  window = Window.of(before, after)
  if before is none or after is none { return window.passages() }  // This takes no diff.
  if @known.get(window) is some(found) { return found }
  if @size > max_cache_size { self = Cache() }
  found = window.passages()
  text_size = (window.before?.size else 0) + (window.after?.size else 0)
  @size += 2 * text_size + overhead * (found.size + 1)
  @known[window] = found
  found
}
