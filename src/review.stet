// Works out what committing a release would do, and whether it may be committed.
import ./affected
import ./comparison { Comparison, Unsound }
import ./content { Content }
import ./items { ItemId }
import ./link_check { LinkMap, Targets }
import ./links { Outlines }
import ./meaning
import ./names { Name }
import ./problems { Problem, max_problems }
import ./rejection { Rejection }
import ./releases { ReleaseId }
import ./state { Stamp, State }
import ./structure
import ./translations { StaleMarks, Verdict }

pub data ChangedPage { article: Name, change_count: Size, targets: Targets }

// There are no `pages`, `translations` or `cleared` marks if the draft's structure has a problem,
// since it then can't be expanded. `draft` is what was reviewed, and only means anything if there
// are no problems.
pub type Review {
  pub readonly stamp: Stamp,
  pub readonly problems: List<Problem>,
  pub readonly pages: List<ChangedPage> = [],
  pub readonly translations: List<Verdict> = [],
  pub readonly cleared: List<ItemId> = [],
  pub readonly draft: ProofOnly<Content>,
}

pub fn Review.of(state: State, release: ReleaseId) -> Review {
  claim if succeeds { state.has_stamp(release, result.stamp) }
  claim if fails rejection {
    state.releases.revision_of(release) is none and rejection == releases.no_such_release
  }

  claim if succeeds and result.problems.is_empty() {
    every id: ItemId { not state.is_overtaken(release, id) }
  }

  claim if succeeds and result.problems.is_empty() {
    every id: ItemId { result.draft.at(id) == state.drafted(release, id) }
  }

  claim if succeeds and result.problems.is_empty() {
    translations.are_enough(result.translations, state.live, result.draft)
  }

  claim if succeeds and result.problems.is_empty() and state.stale.are_right_for(state.live) {
    every id: ItemId {
      result.cleared.has(id)
        == ((state.stale.has(id)
            or (state.releases.edit_of(release, id) is not none
              and state.stale.has_marked_predecessor(state.live, result.draft, id)))
          and result.draft.at(id) is not none
          and not translations.is_out_of_date(result.draft, id))
    }
  }

  // It lists exactly the pages that some audience would see differ.
  claim if succeeds and result.problems.is_empty() {
    every article: Name {
      lists(result.pages, article) != meaning.reads_alike(state.live, result.draft, article)
    }
  }

  claim if succeeds
      and result.problems.is_empty()
      and link_check.is_sound(state.live, state.links) {
    result.has_checked_links(state.live, state.links)
  }

  claim if succeeds and result.problems.is_empty() and structure.has_no_cycle(state.live) {
    structure.has_no_cycle(result.draft)
  }

  claim if succeeds and result.problems.is_empty() and structure.has_no_bad_move(state.live) {
    structure.has_no_bad_move(result.draft)
  }

  stamp = state.stamp(release)
  conflicts = state.conflicts(release)
  comparison = Comparison.of(state, release) catch Unsound(unsound) {
    return Review {
      stamp,
      problems: (conflicts + unsound.problems).first_items(max_problems),
      draft: proof_only(state.live),
    }
  }

  Review.of_comparison(comparison, state.links, state.stale, stamp, conflicts)
}

// This isn't given the State, so it can't read anyone else's release.
fn Review.of_comparison(
  comparison: Comparison,
  map: LinkMap,
  marks: StaleMarks,
  stamp: Stamp,
  conflicts: List<Problem>,
) -> Review {
  Survey { unexpanded, pages, outlines } = Survey.of(comparison)
  found = if unexpanded.is_empty() {
    link_check.find_problems(comparison, map, outlines)
  } else {
    unexpanded
  }

  live = comparison.before.content
  draft = comparison.after.content
  verdicts = translations.judge(live, draft, comparison.edited)
  Review {
    stamp,
    problems: (conflicts + found).first_items(max_problems),
    pages,
    cleared: marks.cleared_by(verdicts, live, draft, comparison.edited),
    translations: verdicts,
    draft: proof_only(draft),
  }
}

pub spec fn lists(pages: [ChangedPage], article: Name) -> Bool {
  any page in pages { page.article == article }
}

pub spec fn have_their_targets(pages: [ChangedPage], draft: Content) -> Bool {
  every page in pages {
    link_check.has_every_target(page.targets.pages, draft, page.article)
  }
}

// The pages that differ, with their outlines in the draft, and why any couldn't be expanded.
data Survey {
  unexpanded: List<Problem> = [],
  pages: List<ChangedPage> = [],
  outlines: Map<Name, Outlines> = Map(),
}

fn Survey.of(comparison: Comparison) -> Survey {
  claim link_check.is_from(result.outlines, comparison)
  claim have_their_targets(result.pages, comparison.after.content)
  claim every page in result.pages { comparison.changes_page(page.article) }
  claim if result.unexpanded.is_empty() {
    every article: Name {
      if comparison.changes_page(article) {
        lists(result.pages, article) and result.outlines.has(article)
      }
    }
  }

  var survey = Survey {}
  for done, article in comparison.affected {
    invariant every earlier in comparison.affected[..done] {
      if survey.unexpanded.is_empty() and comparison.changes_page(earlier) {
        lists(survey.pages, earlier) and survey.outlines.has(earlier)
      }
    }

    (page, changes) = comparison.compare(article) catch problem {
      // A page has the same problem under each of its names.
      if survey.unexpanded.size < max_problems { survey.unexpanded.push_unique(problem) }
      continue
    }

    if changes.is_empty() { continue }
    outlines = Outlines.of(article, page)
    targets = link_check.targets_of(outlines)
    prove link_check.has_every_target(targets.pages, comparison.after.content, article) by {
      link_check.outlines_miss_nobody(comparison, article, outlines)
    }

    survey.pages.push(ChangedPage { article, change_count: changes.size, targets })
    survey.outlines[article] = outlines
  }

  survey
}

// Only `approve` makes one, and nothing is published without one.
pub type Approval { pub readonly release: ReleaseId, pub readonly review: Review }
  claim @review.problems.is_empty()

// `previewed` is the stamp of the preview that the writer saw.
pub fn approve(state: State, release: ReleaseId, previewed: Stamp) -> Approval {
  claim if succeeds {
    result.release == release
      and result.review.stamp == previewed
      and state.has_stamp(release, previewed)
  }

  // A current preview is approved exactly if it lists no problem.
  claim if Review.of(state, release) returns preview and preview.stamp == previewed {
    succeeds == preview.problems.is_empty()
  }

  state.check_stamp(release, previewed)
  review = Review.of(state, release)
  if review.problems.first() is some(problem) { fail Rejection(:blocked, "{problem}") }
  Approval { release, review }
}

// ## The saved map of links

// Whether the map is `before` with these pages' targets put in.
pub spec fn links_follow(map: LinkMap, before: LinkMap, pages: [ChangedPage]) -> Bool {
  opaque
  every article: Name {
    (any page in pages {
      page.article == article and map.at(article) == page.targets.pages
    }) or (not lists(pages, article) and map.at(article) == before.at(article))
  }
}

pub fn record_links(edit map: LinkMap, pages: [ChangedPage]) {
  claim links_follow(map, old map, pages)

  for page in pages { map.set(page.article, page.targets) }
}

// The draft has no broken link, and the review has the targets of each page that differs.
pub spec fn Review.has_checked_links(self, live: Content, map: LinkMap) -> Bool {
  opaque
  link_check.is_sound(live, map) and have_their_targets(@pages, @draft) and every article: Name {
    meaning.has_no_broken_link(@draft, article)
      and (lists(@pages, article) or meaning.reads_alike(live, @draft, article))
  }
}

pub proof fn links_stay_sound(
  review: Review,
  live: Content,
  map: LinkMap,
  published: Content,
  new_map: LinkMap,
) {
  require review.has_checked_links(live, map), links_follow(new_map, map, review.pages)
  require every id: ItemId { published.at(id) == review.draft.at(id) }
  claim link_check.is_sound(published, new_map)

  affected.same_items_read_alike(review.draft, published)
}
