// PUT and REMOVE, which stage an edit in a release.
part of state

pub fn State.put(edit self, release: ReleaseId, id: ItemId, text: Str, stated_base: Int?) {
  claim if succeeds {
    @releases.edit_of(release, id) is some(staged)
      and staged.item is some(item)
      and item.text == text
      and not staged.is_wording_provisional
      and staged.base == (stated_base else (old @releases).base_of(release, id))
  }

  // A translation is taken to be of its source wording as the release has it.
  claim if succeeds and id is :translation(source, _) {
    @drafted(release, id) is some(translation)
      and (old self).drafted(release, source.id()) is not none
      and every draft: Content {
        if (old self).has_draft(release, draft) {
          translations.was_made_from(translation, draft, id)
        }
      }
  }

  staged = @edit_to_put(release, id, text, stated_base)
  @releases.stage(release, id, staged)
}

// This is public for privacy.stet.
pub fn State.edit_to_put(
  self,
  release: ReleaseId,
  id: ItemId,
  text: Str,
  stated_base: Int?,
) -> Edit {
  items.check_text(id, text)
  base = @base(release, id, stated_base)
  item = if id is :translation(_, _) { @translate(release, id, text, base) } else { Item { text } }
  Edit { item, base }
}

// Removing an item that only the release has just takes that edit back.
pub fn State.remove(edit self, release: ReleaseId, id: ItemId, stated_base: Int?) {
  claim if succeeds {
    match @releases.edit_of(release, id) {
      some(staged) => staged.item is none
        and staged.base == (stated_base else (old @releases).base_of(release, id))
      none => @live.at(id) is none
    }
  }

  base = @base(release, id, stated_base)
  if not @live.has(id) { return @releases.revert(release, id) }
  @releases.stage(release, id, Edit { item: none, base })
}

fn State.base(self, release: ReleaseId, id: ItemId, stated: Int?) -> Int {
  base = stated else @releases.default_base(release, id)
  if base > @version { fail Rejection(:bad, "there's no version {base} yet") }
  base
}
