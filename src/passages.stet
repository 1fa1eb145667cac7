// Cuts a change's diff into passages, which are its runs of removed and added lines.
import diff
import ./audiences { Audience }
import ./names { Name }

// How many unchanged lines a diff shows on each side of a passage.
pub const context_lines = 3

pub type Kind = added | removed | edited

// A text is none if the page is hidden or missing.
pub fn Kind.of(before: Text?, after: Text?) -> Kind {
  if before is none { :added } else if after is none { :removed } else { :edited }
}

// Both texts are whole lines.
pub data Passage { kind: Kind, removed: Text = "", added: Text = "" }

// On each of these pages, just these audiences see a passage.
pub data Group { pages: List<Name>, audiences: List<Audience> }

pub spec fn reaches(groups: [Group], article: Name, audience: Audience) -> Bool {
  any group in groups { group.pages.has(article) and group.audiences.has(audience) }
}

spec fn lines_of(rows: [diff.Row], kind: diff.ChangeKind) -> [u8] {
  rows.flat_map(row => if row.kind == kind { row.text } else { [] })
}

// Returns the passages in the diff's order, along with any repeats.
pub fn between(before: Text?, after: Text?) -> List<Passage> {
  // Between them they have each line that the diff removes or adds, and no other.
  spec rows = diff.lines(before else "", after else "", context_lines)
  claim if before is not none and after is not none and before != after {
    result.flat_map(it => it.removed.bytes) == lines_of(rows, :removed)
      and result.flat_map(it => it.added.bytes) == lines_of(rows, :added)
  }

  claim if (before is none) != (after is none) {
    result is [whole] and whole.removed == (before else "") and whole.added == (after else "")
  }

  if before == after { return [] }
  kind = Kind.of(before, after)
  if kind is not :edited {
    return [Passage { kind, removed: before else "", added: after else "" }]
  }

  var found = List<Passage>(), is_in_run = false
  for done, row in diff.lines(before else "", after else "", context_lines) {
    invariant found.flat_map(it => it.removed.bytes) == lines_of(rows[..done], :removed)
    invariant found.flat_map(it => it.added.bytes) == lines_of(rows[..done], :added)

    if row.kind is :same | :collapsed {
      is_in_run = false
      continue
    }

    if not is_in_run { found.push(Passage { kind }) }
    is_in_run = true
    line = row.text.utf8() else panic("a diff is made of its texts' whole lines")
    edit passage = found[found.size - 1]
    if row.kind is :removed { passage.removed.add(line) } else { passage.added.add(line) }
  }

  found
}

pub fn Passage.marked_lines(self) -> Text { marked("-", @removed) + marked("+", @added) }

fn marked(mark: Str, text: Str) -> Text {
  text.split_inclusive('\n').map(line => "{mark}{line}").join("")
}
