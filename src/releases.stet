// Each writer's unpublished releases. Every row's key begins with its writer, so one writer has no
// way to name another's release.
import server/store
import ./names { Name }
import ./rejection { Rejection }

const max_releases_per_writer = 100

pub data ReleaseId { writer: Text, name: Name }

data Release {}

pub type Releases { releases: store.Table<(Text, Text), Release> = store.Table() }

pub Releases is store.Tables

pub fn Releases.new() -> Releases { Releases {} }

fn ReleaseId.key(self) -> (Text, Text) { (@writer, @name) }

pub fn Releases.open(edit self, id: ReleaseId) {
  if @releases.has(id.key()) { fail Rejection(:exists, "you already have that release") }
  if @releases.count_under(id.writer) >= max_releases_per_writer {
    fail Rejection(:full, "a writer may have {max_releases_per_writer} releases")
  }

  @releases.insert(id.key(), Release {})
}
