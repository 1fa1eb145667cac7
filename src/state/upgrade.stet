// Upgrades data from before translations kept the snippets that they write out.
part of state

// Takes each translation to be made from the snippets as they now stand, live or in its release, so
// that the marks stay as they are. This runs once, before a store's first request.
pub fn State.upgrade(edit self) {
  claim if old @is_upgraded { identical(self, old self) }
  claim if (old @releases).is_valid() { @is_valid() }
  claim identical(self, State { ..old self, live: @live, releases: @releases, is_upgraded: true })
  claim every id: ItemId { @live.at(id)?.text == (old @live).at(id)?.text }

  if @is_upgraded { return }
  for release in @releases.ids() {
    @upgrade_release(release) catch _ { panic("it was just listed") }
  }

  for id in @live.translations() {
    item = @live.item(id) else panic("it was just listed")
    snippets = written_out_as_put(id, item, used => @live.text(used))
    if not snippets.is_empty() { @live.set(id, Item { ..item, written_out: snippets }) }
  }

  @is_upgraded = true
}

fn State.upgrade_release(edit self, release: ReleaseId) {
  edits = @releases.edits_of(release)
  for (id, staged) in edits {
    item = staged.item else continue
    snippets = written_out_as_put(id, item, used => @draft_item(release, used)?.text)
    if not snippets.is_empty() { @releases.upgrade_edit(release, id, snippets) }
  }

  // An earlier preview didn't say which marks would go.
  if edits.any(((id, _)) => ([id] + @live.translations_of(id)).any(it => @stale.is_marked(it))) {
    @releases.outdate_stamp(release)
  }
}

// This starts from the wording that was translated, so that a stale translation loses its mark if
// that comes back.
fn written_out_as_put(
  id: ItemId,
  item: Item,
  text_of: fn(ItemId) -> Text?,
) -> List<SnippetWording> {
  wording = item.translated_from else return []
  written_out.find(id, item.text, used => if used == id.source() { wording } else { text_of(used) })
}
