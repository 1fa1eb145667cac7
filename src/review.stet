// Works out what committing a release would do.
import ./problems { Problem, max_problems }
import ./releases { ReleaseId }
import ./state { State }
import ./structure

pub type Review { pub readonly problems: List<Problem> }

pub fn Review.of(state: State, release: ReleaseId) -> Review {
  edited = state.releases.edits_of(release).map(((id, _)) => id)
  var found = structure.find_problems(state.draft(release), edited)
  found.truncate(max_problems)
  Review { problems: found }
}
