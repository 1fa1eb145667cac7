// A release's draft, set beside the live content.
import ./affected
import ./audiences { Audience }
import ./editions { Edition }
import ./items { ItemId }
import ./names { Name }
import ./pages { Change, Page }
import ./problems { Problem }
import ./releases { ReleaseId }
import ./state { State }
import ./structure

// `everyone` has the audiences that either side declares, and `affected` has every article that may
// read differently. Both are sorted.
pub type Comparison {
  pub readonly edited: List<ItemId>,
  everyone: List<Audience>,
  pub readonly affected: List<Name>,
  before: Edition,
  pub readonly after: Edition,
}

// The draft's items don't fit together, so it can't be expanded.
pub data Unsound { problems: List<Problem> } where not problems.is_empty()

pub fn Comparison.of(state: State, release: ReleaseId) -> Comparison {
  claim if succeeds {
    result.after.content.differs_only_by(state.live, result.edited)
      and every id: ItemId { result.after.content.at(id) == state.drafted(release, id) }
  }

  live = state.live
  draft = state.draft(release)
  edited = state.releases.edits_of(release).map(((id, _)) => id)
  found = structure.find_problems(draft, edited)
  if not found.is_empty() { fail Unsound { problems: found } }

  everyone = Set.of(live.audiences() + draft.audiences()).into_list().sorted_by(it => "{it}")
  Comparison {
    edited,
    everyone,
    affected: affected.articles(live, draft, edited),
    before: Edition(copy live, everyone),
    after: Edition(copy draft, everyone),
  }
}

// Returns the draft's page and how it differs, or fails with a Problem if it can't be expanded.
pub fn Comparison.compare(self, article: Name) -> (Page, List<Change>) {
  page = @after.page(article)
  changes = pages.changes(@before.page(article), page)
  (page, changes)
}

pub fn Comparison.audiences_at(self, positions: [Int]) -> List<Audience> {
  positions.map(position => @everyone[position])
}
