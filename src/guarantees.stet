// Proves most of the rules that NOTES.md says must always hold, across whole requests. Nothing
// calls this code. The rule on privacy is in privacy.stet. That READ gives a previewed text byte
// for byte is only tested, and README.md says where each of the other proofs stops.
//
// A COMMIT is approved on a snapshot and published on a later State, as talk.stet does it. Each
// State that the store holds `follows` the one before, which `State.rules` proves.
import ./affected
import ./audiences { Audience }
import ./commands
import ./comparison { Comparison }
import ./content { Content }
import ./digests { Digest }
import ./items { ItemId }
import ./link_check
import ./meaning
import ./names { Name }
import ./passages { Group, Passage }
import ./privacy
import ./releases { ReleaseId }
import ./renames
import ./review { Review }
import ./state { Stamp, State }
import ./structure
import ./ticks { Ticks }
import ./translations

// What holds over one change holds over any number of them.
pub proof fn following_is_transitive(first: State, second: State, third: State) {
  require second.follows(first), third.follows(second)
  claim third.follows(first)
}

// If a release's stamp is what it was, so are its edits and all that is published.
pub proof fn a_stamp_names_one_preview(
  previewed: State,
  now: State,
  release: ReleaseId,
  stamp: Stamp,
) {
  require previewed.is_valid(), now.follows(previewed)
  claim if previewed.has_stamp(release, stamp) and now.has_stamp(release, stamp) {
    now.publishes_the_same_as(previewed) and every id: ItemId {
      now.releases.edit_of(release, id) == previewed.releases.edit_of(release, id)
        and now.drafted(release, id) == previewed.drafted(release, id)
    }
  }
}

// Whatever happens after a preview, a commit with its stamp either fails, or publishes just the
// draft that was previewed.
pub fn what_was_previewed_goes_live(
  previewed: State,
  snapshot: State,
  edit now: State,
  release: ReleaseId,
) {
  proved require previewed.is_valid(), now.follows(previewed)
  claim if succeeds {
    every id: ItemId { now.live.at(id) == previewed.drafted(release, id) }
  }

  stamp = Review.of(previewed, release).stamp

  // The commit only goes ahead if the stamp is still the same, and then so is the draft.
  proof a_stamp_names_one_preview(previewed, now, release, stamp)
  _ = commands.commit(edit now, review.approve(snapshot, release, stamp))
}

// So the pages that the preview listed are exactly those that readers then see change.
pub proof fn the_listed_pages_are_those_that_change(
  previewed: State,
  release: ReleaseId,
  published: Content,
) {
  require every id: ItemId { published.at(id) == previewed.drafted(release, id) }
  claim if Review.of(previewed, release) returns preview and preview.problems.is_empty() {
    every article: Name {
      review.lists(preview.pages, article)
        != meaning.reads_alike(previewed.live, published, article)
    }
  }

  if Review.of(previewed, release) returns preview and preview.problems.is_empty() {
    affected.same_items_read_alike(preview.draft, published)
  }
}

// Say that a writer made all of their edits from `seen`, or from an earlier version. Then their
// commit only changes items that are still just as they were in `seen`.
pub fn nothing_unseen_is_overwritten(
  seen: State,
  snapshot: State,
  edit now: State,
  release: ReleaseId,
  stamp: Stamp,
) {
  proved require snapshot.is_valid(), snapshot.follows(seen), now.follows(snapshot)
  proved require every id: ItemId {
    if snapshot.releases.edit_of(release, id) is some(staged) { staged.base <= seen.version }
  }

  claim if succeeds {
    every id: ItemId {
      now.live.at(id) == (old now).live.at(id) or (old now).live.at(id) == seen.live.at(id)
    }
  }

  approval = review.approve(snapshot, release, stamp)
  prove every id: ItemId {
    snapshot.drafted(release, id) == snapshot.live.at(id) or snapshot.changed_in(id) <= seen.version
  }

  _ = commands.commit(edit now, approval)
}

// A move hides a page's translations without changing them. So their commit only moves a page if
// each of those is still as it was in `seen`, with none added or removed.
pub fn no_unseen_translation_is_left_behind(
  seen: State,
  snapshot: State,
  edit now: State,
  release: ReleaseId,
  stamp: Stamp,
) {
  proved require snapshot.is_valid(), snapshot.follows(seen), now.follows(snapshot)
  proved require seen.version >= 0 and every id: ItemId {
    if snapshot.releases.edit_of(release, id) is some(staged) { staged.base <= seen.version }
  }

  claim if succeeds {
    every article: Name {
      every id: ItemId {
        if id.translates(:article(article))
            and meaning.is_own_page((old now).live, article)
            and meaning.new_name(now.live, article) is not none {
          (old now).live.at(id) == seen.live.at(id)
        }
      }
    }
  }

  proof a_stamp_names_one_preview(snapshot, now, release, stamp)
  approval = review.approve(snapshot, release, stamp)
  prove every article: Name {
    every id: ItemId {
      if id.translates(:article(article))
          and snapshot.releases.edit_of(release, :article(article)) is some(staged)
          and renames.new_name_by(snapshot.live, :article(article), staged.item?.text) is not none {
        snapshot.changed_in(id) <= seen.version
      }
    }
  } by {
    prove not snapshot.is_overtaken(release, id)
  }

  _ = commands.commit(edit now, approval)
}

// If just the translations that are out of date were marked before a commit, that's so after it.
pub fn stale_marks_stay_right(snapshot: State, edit now: State, release: ReleaseId, stamp: Stamp) {
  proved require snapshot.is_valid(), now.follows(snapshot)
  proved require now.stale.are_right_for(now.live)
  claim if succeeds { now.stale.are_right_for(now.live) }

  proof a_stamp_names_one_preview(snapshot, now, release, stamp)
  approval = review.approve(snapshot, release, stamp)
  _ = commands.commit(edit now, approval)
  proof translations.same_items_are_as_stale(approval.review.draft, now.live)
}

// A preview lists as cleared just the translations that are then live with no mark, and either had
// one, or were edited and had a marked predecessor.
pub fn no_mark_goes_unannounced(
  previewed: State,
  snapshot: State,
  edit now: State,
  release: ReleaseId,
) -> Review {
  proved require previewed.is_valid(), now.follows(previewed)
  proved require snapshot.is_valid(), now.follows(snapshot)
  proved require now.stale.are_right_for(now.live)
  claim if succeeds and result.problems.is_empty() {
    every id: ItemId {
      result.cleared.has(id)
        == (now.live.at(id) is not none
          and not now.stale.has(id)
          and ((old now).stale.has(id)
            or (previewed.releases.edit_of(release, id) is not none
              and (old now).stale.has_marked_predecessor((old now).live, now.live, id))))
    }
  }

  preview = Review.of(previewed, release)
  proof a_stamp_names_one_preview(previewed, now, release, preview.stamp)
  proof a_stamp_names_one_preview(snapshot, now, release, preview.stamp)
  approval = review.approve(snapshot, release, preview.stamp)
  _ = commands.commit(edit now, approval)
  proof translations.same_items_are_as_stale(approval.review.draft, now.live)
  proof translations.same_items_are_as_stale(preview.draft, now.live)
  proof translations.same_items_have_the_same_marked_predecessors(
    previewed.stale, previewed.live, preview.draft, now.live,
  )
  preview
}

// If no link was broken before a commit and the saved map had them all, that's so after it.
pub fn no_published_link_breaks(
  snapshot: State,
  edit now: State,
  release: ReleaseId,
  stamp: Stamp,
) {
  proved require snapshot.is_valid(), now.follows(snapshot)
  proved require link_check.is_sound(now.live, now.links)
  claim if succeeds { link_check.is_sound(now.live, now.links) }

  proof a_stamp_names_one_preview(snapshot, now, release, stamp)
  approval = review.approve(snapshot, release, stamp)
  _ = commands.commit(edit now, approval)
  proof review.links_stay_sound(approval.review, snapshot.live, snapshot.links, now.live, now.links)
}

// If no snippet included itself before a commit, none does after it.
pub fn no_published_snippet_includes_itself(
  snapshot: State,
  edit now: State,
  release: ReleaseId,
  stamp: Stamp,
) {
  proved require snapshot.is_valid(), now.follows(snapshot)
  proved require structure.has_no_cycle(now.live)
  claim if succeeds { structure.has_no_cycle(now.live) }

  proof a_stamp_names_one_preview(snapshot, now, release, stamp)
  approval = review.approve(snapshot, release, stamp)
  _ = commands.commit(edit now, approval)
  proof structure.edits_bring_no_cycle(approval.review.draft, now.live, [])
}

// If each move led to an article that exists and hasn't moved before a commit, each does after it.
pub fn no_published_move_leads_astray(
  snapshot: State,
  edit now: State,
  release: ReleaseId,
  stamp: Stamp,
) {
  proved require snapshot.is_valid(), now.follows(snapshot)
  proved require structure.has_no_bad_move(now.live)
  claim if succeeds { structure.has_no_bad_move(now.live) }

  proof a_stamp_names_one_preview(snapshot, now, release, stamp)
  approval = review.approve(snapshot, release, stamp)
  _ = commands.commit(edit now, approval)
  proof structure.edits_bring_no_bad_move(approval.review.draft, now.live, [])
}

// So READ gives the same reply, or the same refusal, for an old name as for the new one.
pub fn an_old_name_reads_as_the_new_one(
  state: State,
  old_name: Name,
  new_name: Name,
  audience: Audience,
) -> Bool fails nothing {
  proved require structure.has_no_bad_move(state.live)
  proved require meaning.new_name(state.live, old_name) == new_name
  claim result

  privacy.read_outcome(state, old_name, audience) == privacy.read_outcome(state, new_name, audience)
}

// A digest gives a passage with exactly the pages and audiences for which it changes.
pub fn a_passage_has_just_its_readers(
  comparison: Comparison,
  limit: Int,
  position: Size,
) -> (Passage, List<Group>) {
  claim if succeeds {
    every article: Name {
      every audience: Audience {
        passages.reaches(result.1, article, audience) == digests.changes_for(
          comparison.before.content, comparison.after.content, result.0, article, audience,
        )
      }
    }
  }

  digest = Digest.of(comparison, limit)
  (digest.passage(position), digest.groups(position))
}

// A digest that ends short of its limit has every passage that changes for anyone.
pub fn no_passage_is_left_out(
  comparison: Comparison,
  limit: Int,
  passage: Passage,
  article: Name,
  audience: Audience,
) -> Digest {
  claim if succeeds
      and digests.changes_for(
        comparison.before.content, comparison.after.content, passage, article, audience,
      ) {
    result.has(passage) or result.size() >= limit
  }

  Digest.of(comparison, limit)
}

// After a TICK, each tick is as it was, or has just what its passage changes under that stamp.
pub fn a_tick_keeps_just_what_its_passage_changes(
  snapshot: State,
  edit now: State,
  release: ReleaseId,
  stamp: Stamp,
  first: Int,
  last: Int,
) -> digests.Selection {
  proved require snapshot.is_valid(), now.follows(snapshot)
  claim if succeeds {
    (old now).has_stamp(release, stamp) and (old now).has_draft(release, result.draft)
  }

  claim if succeeds {
    every passage: Passage {
      now.releases.ticks_of(release).agree_on(passage, (old now).releases.ticks_of(release))
        or digests.is_just_what_changes(
          now.releases.ticks_of(release),
          passage,
          (old now).live,
          result.draft,
        )
    }
  }

  proof a_stamp_names_one_preview(snapshot, now, release, stamp)
  selection = digests.select(snapshot, release, stamp, first, last)
  _ = commands.tick(edit now, selection)
  selection
}

// Whatever has happened since, a tick only hides a passage that changes just what it did then.
pub fn a_tick_hides_nothing_new(
  later: Comparison,
  ticks: Ticks,
  limit: Int,
  position: Size,
) -> Passage? {
  claim if succeeds and result is some(hidden) {
    ticks.has(hidden)
      and digests.is_just_what_changes(ticks, hidden, later.before.content, later.after.content)
  }

  digest = Digest.of(later, limit)
  if digest.is_ticked(position, ticks) { digest.passage(position) } else { none }
}

// A new server starts as main.stet starts it.
pub fn a_new_server_keeps_the_rules() -> State {
  claim result.is_valid()
  claim structure.has_no_cycle(result.live)
  claim structure.has_no_bad_move(result.live)
  claim result.stale.are_right_for(result.live)
  claim link_check.is_sound(result.live, result.links)

  var state = State()
  state.upgrade()
  proof link_check.no_items_have_no_links(state.live, state.links)
  state
}
