// The stored data, and the rules that every change to it has to follow.
import server/saved_state
import server/store
import ./content { Content }
import ./releases { ReleaseId, Releases }

pub type State { pub readonly live: Content = Content(), pub releases: Releases = Releases() }

pub State is store.Tables

pub const database = saved_state.Database<State>.new()

pub fn State.new() -> State { State {} }

pub State is saved_state.Stored {
  fn rules(_before: State, _after: State, edit _tx: saved_state.Tx) {}
}

// What would be live if the release were committed now.
pub fn State.draft(self, id: ReleaseId) -> Content {
  var draft = copy @live
  for (item_id, staged) in @releases.edits_of(id) { draft.set(item_id, staged.item) }
  draft
}
