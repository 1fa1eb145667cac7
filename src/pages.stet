// One article as every audience sees it, and how that changes. An audience is known here by its
// position in a list that the caller keeps.

// `texts` has each distinct text once, where none means that the page is hidden or missing. `seen`
// has each audience's position in `texts`.
pub type Page { pub readonly texts: Set<Text?> = Set(), pub readonly seen: List<Size> = [] }
  claim every position in @seen { position < @texts.size }

pub fn Page.new() -> Page { Page {} }

pub fn Page.text_for(self, audience: Size) -> read Text? { @texts.key_at(@seen[audience]) }

pub fn Page.add_audience(edit self, text: Text?) {
  claim @adds_one_to(old self) and @text_for(old @seen.size) == text

  @texts.add(text)
  @seen.push(@texts.position(text) else panic("it was just added"))
}

// Adds an audience that sees what an earlier one does.
pub fn Page.add_audience_like(edit self, earlier: Size) {
  claim @adds_one_to(old self) and @text_for(old @seen.size) == (old self).text_for(earlier)

  @seen.push(@seen[earlier])
}

pub spec fn Page.adds_one_to(self, before: Page) -> Bool {
  @seen.size == before.seen.size + 1
    and every audience in 0..before.seen.size { @text_for(audience) == before.text_for(audience) }
}

// These audiences all see `before` now, and would all see `after`.
pub data Change { before: Text?, after: Text?, audiences: List<Int> }

pub spec fn are_distinct(found: [Change]) -> Bool {
  every i in 0..found.size {
    every j in 0..i {
      found[i].before != found[j].before or found[i].after != found[j].after
    }
  }
}

pub fn changes(before: Page, after: Page) -> List<Change> {
  require before.seen.size == after.seen.size

  // An audience is listed exactly if its text differs.
  claim every audience in 0..before.seen.size {
    result.any(change => change.audiences.has(audience))
      == (before.text_for(audience) != after.text_for(audience))
  }

  // A change shows just what its audiences see.
  claim every change in result {
    not change.audiences.is_empty() and every audience in change.audiences {
      0 <= audience < before.seen.size
        and change.before == before.text_for(audience)
        and change.after == after.text_for(audience)
    }
  }

  // Audiences that see the same change are listed together.
  claim are_distinct(result)

  var groups = Map<(Size, Size), List<Int>>()
  for audience in 0..before.seen.size {
    invariant every earlier in 0..audience {
      groups.get((before.seen[earlier], after.seen[earlier])) is some(group) and group.has(earlier)
    }

    invariant every pair, group in groups {
      not group.is_empty() and every member in group {
        0 <= member < audience and pair == (before.seen[member], after.seen[member])
      }
    }

    groups.get_or_insert((before.seen[audience], after.seen[audience]), []).push(audience)
  }

  var found = List<Change>()
  for pair, audiences in groups {
    invariant every done in 0..before.seen.size {
      if not _rest.has((before.seen[done], after.seen[done]))
          and before.text_for(done) != after.text_for(done) {
        found.any(change => change.audiences.has(done))
      }
    }

    invariant every change in found {
      every waiting, _ in groups {
        if _rest.has(waiting) {
          change.before != before.texts.key_at(waiting.0)
            or change.after != after.texts.key_at(waiting.1)
        }
      }
    }

    prove every other, _ in groups {
      other == pair
        or before.texts.key_at(other.0) != before.texts.key_at(pair.0)
        or after.texts.key_at(other.1) != after.texts.key_at(pair.1)
    } by {
      prove before.texts.position(before.texts.key_at(other.0)) == other.0
      prove before.texts.position(before.texts.key_at(pair.0)) == pair.0
      prove after.texts.position(after.texts.key_at(other.1)) == other.1
      prove after.texts.position(after.texts.key_at(pair.1)) == pair.1
    }

    old_text = before.texts.key_at(pair.0)
    new_text = after.texts.key_at(pair.1)
    if old_text != new_text {
      found.push(Change { before: old_text, after: new_text, audiences })
    }
  }

  found
}
