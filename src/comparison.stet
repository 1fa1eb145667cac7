// A release's draft, set beside the live content.
import ./affected
import ./audiences { Audience }
import ./content { Content }
import ./editions { Edition }
import ./items { ItemId }
import ./meaning
import ./names { Name }
import ./pages { Change, Page }
import ./problems { Problem }
import ./releases { ReleaseId }
import ./state { Stamp, State }
import ./structure

// `everyone` has the audiences that either side declares, and `affected` has every article that may
// read differently. Both are sorted.
pub type Comparison {
  pub readonly edited: List<ItemId>,
  pub readonly everyone: List<Audience>,
  pub readonly affected: List<Name>,
  pub readonly before: Edition,
  pub readonly after: Edition,
}
  claim @before.everyone == @everyone and @after.everyone == @everyone
  claim every it: Audience {
    @everyone.has(it)
      or (@before.content.at(:audience(it)) is none and @after.content.at(:audience(it)) is none)
  }
  claim every article: Name {
    @affected.has(article) or meaning.reads_alike(@before.content, @after.content, article)
  }

pub spec fn Comparison.changes_page(self, article: Name) -> Bool {
  not meaning.reads_alike(@before.content, @after.content, article)
}

// The draft's items don't fit together, so it can't be expanded.
pub data Unsound { problems: List<Problem> } where not problems.is_empty()

pub fn Comparison.of(state: State, release: ReleaseId) -> Comparison {
  claim if succeeds {
    identical(result.before.content, state.live)
      and result.after.content.differs_only_by(state.live, result.edited)
      and every id: ItemId { result.after.content.at(id) == state.drafted(release, id) }
  }

  claim if succeeds {
    every id: ItemId {
      result.edited.has(id) == (state.releases.edit_of(release, id) is not none)
    }
  }

  claim if succeeds and structure.has_no_cycle(state.live) {
    structure.has_no_cycle(result.after.content)
  }

  claim if succeeds and structure.has_no_bad_move(state.live) {
    structure.has_no_bad_move(result.after.content)
  }

  live = state.live
  draft = state.draft(release)
  edited = state.releases.edits_of(release).map(((id, _)) => id)
  found = structure.find_problems(draft, edited)
  if not found.is_empty() { fail Unsound { problems: found } }
  proof structure.edits_bring_no_cycle(live, draft, edited)
  proof structure.edits_bring_no_bad_move(live, draft, edited)

  everyone = audiences_of_either(live, draft)
  Comparison {
    edited,
    everyone,
    affected: affected.articles(live, draft, edited),
    before: Edition(copy live, everyone),
    after: Edition(copy draft, everyone),
  }
}

// Fails with a Rejection unless the stamp is current, and with a Problem if the draft is unsound.
pub fn Comparison.as_previewed(state: State, release: ReleaseId, stamp: Stamp) -> Comparison {
  state.check_stamp(release, stamp)
  Comparison.of(state, release) catch Unsound(unsound) { fail unsound.problems[0] }
}

fn audiences_of_either(live: Content, draft: Content) -> List<Audience> {
  claim every it: Audience {
    result.has(it) or (live.at(:audience(it)) is none and draft.at(:audience(it)) is none)
  }

  Set.of(live.audiences() + draft.audiences()).into_list().sorted_by(it => "{it}")
}

// Returns the draft's page and how it differs, or fails with a Problem if it can't be expanded.
pub fn Comparison.compare(self, article: Name) -> (Page, List<Change>) {
  claim if succeeds { @after.has_page(article, result.0) }
  claim if succeeds { result.1.is_empty() != @changes_page(article) }

  // An audience is listed exactly if it would be served something else.
  claim if succeeds {
    every at, audience in @everyone {
      result.1.any(change => change.audiences.has(at))
        == (meaning.served(@before.content, article, audience)
          != meaning.served(@after.content, article, audience))
    }
  }

  // A change goes from what its audiences are served now to what they would be.
  claim if succeeds {
    every change in result.1 {
      every at in change.audiences {
        0 <= at < @everyone.size
          and meaning.bytes_of(change.before)
            == meaning.served(@before.content, article, @everyone[at])
          and meaning.bytes_of(change.after)
            == meaning.served(@after.content, article, @everyone[at])
      }
    }
  }

  claim if succeeds { pages.are_distinct(result.1) }

  page = @after.page(article)
  changes = pages.changes(@before.page(article), page)
  (page, changes)
}

pub fn Comparison.audiences_at(self, positions: [Int]) -> List<Audience> {
  positions.map(position => @everyone[position])
}
