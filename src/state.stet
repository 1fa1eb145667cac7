// The stored data, and the rules that every change to it has to follow. Only `publish` and the
// upgrade change what is live.
import server/saved_state
import server/store
import ./affected
import ./audiences { Audience }
import ./conflicts { LastChanges }
import ./content { Content }
import ./excerpts
import ./items { Item, ItemId, SnippetWording }
import ./link_check { LinkMap }
import ./markup
import ./meaning
import ./names { Name }
import ./problems { Problem }
import ./rejection { Rejection }
import ./releases { Edit, ReleaseId, Releases }
import ./renames
import ./review { Approval }
import ./translations { StaleMarks }
import ./written_out

part state/drafts, state/edits, state/stamps, state/translating, state/upgrade

// `version` is the number of commits so far. `is_upgraded` says that `upgrade` has run.
pub type State {
  pub readonly version: Int = 0,
  pub readonly live: Content = Content(),
  pub readonly links: LinkMap = LinkMap(),
  pub readonly stale: StaleMarks = StaleMarks(),
  last_changes: LastChanges = store.Table(),
  pub releases: Releases = Releases(),
  pub readonly is_upgraded: Bool = false,
}

pub State is store.Tables

pub const database = saved_state.Database<State>.new()

pub fn State.new() -> State { State {} }

pub State is saved_state.Stored {
  // This runs after every change, and nothing is saved if a rule is broken.
  fn rules(before: State, after: State, edit tx: saved_state.Tx) {
    is_versioned = after.version == before.version + 1
      or (after.version == before.version and after.live.is_unchanged_since(before.live))
    is_upgrade = after.is_upgraded and not before.is_upgraded
    tx.guard_rule("the live content changes only with a new version", is_versioned or is_upgrade)

    // These are proved of every change that the server can make.
    if not tx.skips_proof {
      proved require if before.is_valid() { after.is_valid() }
      proved require if before.is_valid() { after.follows(before) }
    }
  }
}

// What is true once a new server has started, and stays true. Nothing checks it of the data that is
// loaded.
pub spec fn State.is_valid(self) -> Bool { @is_upgraded and @releases.is_valid() }

// How a State relates to any earlier one.
pub spec fn State.follows(self, earlier: State) -> Bool {
  opaque
  @releases.follows(earlier.releases)
    and (@version > earlier.version or @publishes_the_same_as(earlier))
    and every id: ItemId {
      @changed_in(id) > earlier.version
        or (@changed_in(id) == earlier.changed_in(id) and @live.at(id) == earlier.live.at(id))
    }
}

pub spec fn State.publishes_the_same_as(self, other: State) -> Bool {
  identical(self, State { ..other, releases: @releases })
}

// Whether two States differ only in other writers' releases.
pub spec fn State.looks_alike_to(self, writer: Str, other: State) -> Bool {
  @publishes_the_same_as(other) and @releases.look_alike_to(writer, other.releases)
}

// ## Other writers' changes

// The version that last put or removed an item, or 0 if none has.
pub spec fn State.changed_in(self, id: ItemId) -> Int { conflicts.version_in(@last_changes, id) }

// Whether the release would replace this item or leave it behind, by an edit that is older than its
// last change.
pub spec fn State.is_overtaken(self, release: ReleaseId, lost: ItemId) -> Bool {
  any id: ItemId {
    @releases.edit_of(release, id) is some(staged)
      and @changed_in(lost) > staged.base
      and (conflicts.replaces(@live, id, staged, lost)
        or (conflicts.leaves_behind(@live, @last_changes, id, staged, lost)
          and @releases.edit_of(release, lost) is none))
  }
}

// The edits that would overwrite or hide something which their writer hasn't seen.
pub fn State.conflicts(self, release: ReleaseId) -> List<Problem> {
  claim if succeeds {
    result.is_empty() == every lost: ItemId { not @is_overtaken(release, lost) }
  }

  conflicts.find(@live, @last_changes, @releases.edits_of(release))
}

// ## Publishing

// The approval was worked out from an earlier State, so this checks that it still applies.
pub fn State.publish(edit self, approval: Approval) {
  claim succeeds == (old self).has_stamp(approval.release, approval.review.stamp)
  claim if succeeds {
    approval.review.stamp.version == old @version and @version == old @version + 1
  }

  claim if succeeds and (old self).is_valid() { @is_valid() and @follows(old self) }

  // Every edit goes live, and nothing else does.
  claim if succeeds {
    every id: ItemId { @live.at(id) == (old self).drafted(approval.release, id) }
  }

  claim if succeeds {
    review.links_follow(@links, old @links, approval.review.pages)
  }

  claim if succeeds { @releases.lack_just(approval.release, old @releases) }
  claim if succeeds { @stale.follow(old @stale, approval.review.translations) }

  @check_stamp(approval.release, approval.review.stamp)
  @version += 1
  edits = @releases.edits_of(approval.release)
  replaced = conflicts.replaced_by_any(@live, edits)

  // Every item that changes is recorded, so a later commit can't overwrite it unseen.
  prove every id: ItemId {
    replaced.has(id) or @drafted(approval.release, id) == @live.at(id)
  }

  conflicts.record_changes(edit @last_changes, replaced, @version)
  apply(edit @live, edits)
  review.record_links(edit @links, approval.review.pages)
  @stale.apply(approval.review.translations)
  @releases.discard(approval.release)
}
