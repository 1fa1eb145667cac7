// A stamp ties a cursor, a tick or a commit to the preview that its writer saw.
part of state

// Names one state of the live content and of a release, and so one preview.
pub data Stamp { version: Int, revision: Int }

pub Stamp is Shown {
  fn text(self) -> Text { "{@version}.{@revision}" }
}

pub spec fn State.has_stamp(self, id: ReleaseId, stamp: Stamp) -> Bool {
  @version == stamp.version and @releases.revision_of(id) == stamp.revision
}

pub fn State.stamp(self, id: ReleaseId) -> Stamp {
  claim if succeeds { @has_stamp(id, result) }

  Stamp { version: @version, revision: @releases.revision(id) }
}

pub fn State.check_stamp(self, id: ReleaseId, previewed: Stamp) {
  claim succeeds == @has_stamp(id, previewed)

  if previewed != @stamp(id) {
    fail Rejection(:outdated, "something has changed, so preview again")
  }
}
