// Which source wording an edit of a translation gets. PUT takes the one that the release has now,
// and AMEND keeps an earlier one.
part of state

// ## PUT

fn State.translate(self, release: ReleaseId, id: ItemId, text: Str, base: Int) -> Item {
  @releases.check_open(release)
  snippets = @written_out_by(release, id, text)
  from_live = @releases.unedited(release, written_out.originals(id, snippets))
  conflicts.check_wording(@last_changes, id, from_live, base)

  source = @draft_item(release, id.source()) else fail Rejection(:missing, "no such source")
  Item { text, translated_from: markup.wording(source.text), written_out: snippets }
}

// This is public for privacy.stet.
pub fn State.written_out_by(
  self,
  release: ReleaseId,
  id: ItemId,
  text: Str,
) -> List<SnippetWording> {
  claim every draft: Content {
    if @has_draft(release, draft) { written_out.lists(result, draft, id, text) }
  }

  written_out.find(id, text, used => @draft_item(release, used)?.text)
}

// ## AMEND

// Changes a translation's text, without saying that it matches the source.
pub fn State.amend(edit self, release: ReleaseId, id: ItemId, text: Str, stated_base: Int?) {
  spec drafted = (old self).drafted(release, id)
  spec predecessor = renames.sole_predecessor(old self, release, id)
  claim if succeeds {
    id is :translation(_, _) and (drafted else predecessor) is not none
  }

  // It keeps the source wording that the release has settled, or else that of the live translation
  // that the release sees, or else its predecessor's.
  spec earlier = (old @releases).edit_of(release, id)
  spec was_settled = drafted is not none and earlier?.is_wording_provisional == false
  spec original = if drafted is none {
    predecessor
  } else if was_settled {
    drafted
  } else {
    (old @live).at(id) else predecessor else drafted
  }

  claim if succeeds {
    @releases.edit_of(release, id) is some(staged)
      and original is some(kept)
      and staged.item is some(item)
      and item.text == text
      and item.translated_from == kept.translated_from
      and item.written_out == kept.written_out
      and staged.is_wording_provisional
        == if drafted is none { @live.at(id) is none } else { not was_settled }
      and staged.base == (stated_base else (old @releases).base_of(release, id))
  }

  staged = @edit_to_amend(release, id, text, stated_base)
  @releases.stage(release, id, staged)
}

// This is public for privacy.stet.
pub fn State.edit_to_amend(
  self,
  release: ReleaseId,
  id: ItemId,
  text: Str,
  stated_base: Int?,
) -> Edit {
  if id is not :translation(_, _) { fail Rejection(:bad, "only a translation can be amended") }
  items.check_text(id, text)
  base = @base(release, id, stated_base)
  kept = @wording_to_keep(release, id)
  Edit { item: Item { ..kept.original, text }, base, is_wording_provisional: kept.is_provisional }
}

// `original` is the translation whose source wording an amendment keeps.
data KeptWording { original: Item, is_provisional: Bool }

fn State.wording_to_keep(self, release: ReleaseId, id: ItemId) -> KeptWording {
  is_settled = @releases.staged(release, id)?.is_wording_provisional == false
  match @draft_item(release, id) {
    // The release has put it, or has carried it over in place of a live one, as in the last case.
    some(drafted) if is_settled => KeptWording { original: drafted, is_provisional: false }

    // What an earlier amendment copied from may have been replaced or removed since.
    some(drafted) => KeptWording {
      original: @live.item(id) else renames.sole_predecessor(self, release, id) else drafted,
      is_provisional: true,
    }

    // Only a rename can supply it. If the release had removed a live one, the next amendment
    // mustn't go back to that, so this one settles the wording.
    none => KeptWording {
      original: renames.sole_predecessor(self, release, id)
        else fail Rejection(:missing, "no such translation"),
      is_provisional: not @live.has(id),
    }
  }
}
