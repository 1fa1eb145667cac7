// Carries out requests, and returns their replies. Nothing here waits. A write edits a draft of the
// State, which is discarded if the write is rejected.
import ./protocol { Write }
import ./releases { ReleaseId }
import ./state { State }
import ./wire

pub fn write(edit state: State, writer: Str, request: Write) -> Text {
  match request {
    :open(name) => state.releases.open(ReleaseId { writer, name })
  }

  wire.ok()
}
