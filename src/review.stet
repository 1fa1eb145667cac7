// Works out what committing a release would do, and whether it may be committed.
import ./comparison { Comparison, Unsound }
import ./content { Content }
import ./items { ItemId }
import ./link_check { Targets }
import ./links { Outlines }
import ./names { Name }
import ./problems { Problem, max_problems }
import ./rejection { Rejection }
import ./releases { ReleaseId }
import ./state { Stamp, State }
import ./translations { Verdict }

pub data ChangedPage { article: Name, change_count: Size, targets: Targets }

// There are no `pages` or `translations` if the draft's structure has a problem, since it then
// can't be expanded.
pub type Review {
  pub readonly stamp: Stamp,
  pub readonly problems: List<Problem>,
  pub readonly pages: List<ChangedPage> = [],
  pub readonly translations: List<Verdict> = [],
  pub readonly draft: ProofOnly<Content>,
}

pub fn Review.of(state: State, release: ReleaseId) -> Review {
  claim if succeeds { state.has_stamp(release, result.stamp) }
  claim if succeeds and result.problems.is_empty() {
    every id: ItemId { not state.is_overtaken(release, id) }
  }

  claim if succeeds and result.problems.is_empty() {
    every id: ItemId { result.draft.at(id) == state.drafted(release, id) }
  }

  claim if succeeds and result.problems.is_empty() {
    translations.are_enough(result.translations, state.live, result.draft)
  }

  stamp = state.stamp(release)
  conflicts = state.conflicts(release)
  comparison = Comparison.of(state, release) catch Unsound(unsound) {
    return Review {
      stamp,
      problems: (conflicts + unsound.problems).first_items(max_problems),
      draft: proof_only(state.live),
    }
  }

  var found = List<Problem>(), pages = List<ChangedPage>(), changed = Map<Name, Outlines>()
  for article in comparison.affected {
    (page, changes) = comparison.compare(article) catch problem {
      found.push(problem)
      continue
    }

    if changes.is_empty() { continue }
    outlines = Outlines.of(article, page)
    pages.push(ChangedPage {
      article,
      change_count: changes.size,
      targets: link_check.targets_of(outlines),
    })

    changed[article] = outlines
  }

  if found.is_empty() {
    found = link_check.find_problems(comparison, state.links, changed)
  }

  verdicts = translations.judge(state.live, comparison.after.content, comparison.edited)
  Review {
    stamp,
    problems: (conflicts + found).first_items(max_problems),
    pages,
    translations: verdicts,
    draft: proof_only(comparison.after.content),
  }
}

// Only `approve` makes one, and nothing is published without one.
pub type Approval { pub readonly release: ReleaseId, pub readonly review: Review }
  claim @review.problems.is_empty()

// `previewed` is the stamp of the preview that the writer saw.
pub fn approve(state: State, release: ReleaseId, previewed: Stamp) -> Approval {
  claim if succeeds {
    result.release == release
      and result.review.stamp == previewed
      and state.has_stamp(release, previewed)
  }

  state.check_stamp(release, previewed)
  review = Review.of(state, release)
  if review.problems.first() is some(problem) { fail Rejection(:blocked, "{problem}") }
  Approval { release, review }
}
