// Proves the rules in NOTES.md from start to finish. Nothing calls this code.
//
// A COMMIT is approved on a snapshot and published on a later State, as talk.stet does it. Each
// State that the store holds `follows` the one before, which `State.rules` proves.
import ./commands
import ./items { ItemId }
import ./releases { ReleaseId }
import ./review { Review }
import ./state { Stamp, State }

// What holds over one change holds over any number of them.
pub proof fn following_is_transitive(first: State, second: State, third: State) {
  require second.follows(first), third.follows(second)
  claim third.follows(first)
}

// If a release's stamp is what it was, so are its edits and all that is published.
pub proof fn a_stamp_names_one_preview(
  previewed: State,
  now: State,
  release: ReleaseId,
  stamp: Stamp,
) {
  require previewed.is_valid(), now.follows(previewed)
  claim if previewed.has_stamp(release, stamp) and now.has_stamp(release, stamp) {
    now.publishes_the_same_as(previewed) and every id: ItemId {
      now.releases.edit_of(release, id) == previewed.releases.edit_of(release, id)
    }
  }
}

// Whatever happens after a preview, a commit with its stamp either fails, or publishes just the
// draft that was previewed.
pub fn what_was_previewed_goes_live(
  previewed: State,
  snapshot: State,
  edit now: State,
  release: ReleaseId,
) {
  proved require previewed.is_valid(), now.follows(previewed)
  claim if succeeds {
    every id: ItemId { now.live.at(id) == previewed.drafted(release, id) }
  }

  stamp = Review.of(previewed, release).stamp
  proof a_stamp_names_one_preview(previewed, now, release, stamp)
  _ = commands.commit(edit now, review.approve(snapshot, release, stamp))
}
