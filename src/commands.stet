// Carries out requests, and returns their replies. Nothing here waits. A write edits a draft of the
// State, which is discarded if the write is rejected.
import ./audiences { Audience }
import ./content { Content }
import ./cursors { Batch }
import ./digests { Selection }
import ./meaning
import ./names { Name }
import ./problems { Problem }
import ./protocol { Query, Write }
import ./rejection { Rejection }
import ./releases { ReleaseId }
import ./review { Approval, Review }
import ./state { State }
import ./templates
import ./wire

const ids_per_reply = 1_000

pub fn read_page(state: State, page: Name, audience: Audience) -> Text {
  text = page_text(state.live, page, audience) catch Problem(_) {
    panic("a page is expanded before it's published")
  }

  wire.ok_text("{state.version}", text)
}

pub fn query(state: State, writer: Str, request: Query) -> Text {
  // A tool may ask about each item in turn, so only a request about the whole release reads it all.
  claim if request is not :edits(_) | :preview(_) | :changes(_, _) | :digest(_, _) {
    releases.Releases.edits_of never called
  }

  match request {
    :list(after) => wire.ok("{state.version}", state.live.keys_after(after, ids_per_reply))
    :stale(after) => wire.ok("{state.version}", state.stale.keys_after(after, ids_per_reply))
    :get(id, none) => item_reply(state.version, state.live.text(id))
    :get(id, some(name)) => {
      release = ReleaseId { writer, name }

      // The writer will PUT with this version, so it mustn't cover commits that the text predates.
      version = state.releases.staged(release, id)?.base else state.version
      item_reply(version, state.draft_item(release, id)?.text)
    }
    :releases => wire.ok(lines: state.releases.names(writer))
    :edits(name) => {
      edits = state.releases.edits_of(ReleaseId { writer, name })
      wire.ok(lines: edits.map(((id, it)) => if it.item is none {
        "remove {id}"
      } else {
        "put {id}"
      }))
    }
    :preview(name) => {
      review = Review.of(state, ReleaseId { writer, name })
      wire.ok("{review.stamp}", review_lines(review))
    }
    :changes(name, cursor) => {
      release = ReleaseId { writer, name }
      batch = cursors.next_changes(state, release, cursor) catch Problem(problem) {
        fail Rejection(:blocked, "{problem}")
      }

      batch_reply(batch)
    }
    :digest(name, cursor) => {
      release = ReleaseId { writer, name }
      batch = cursors.next_passages(state, release, cursor) catch Problem(problem) {
        fail Rejection(:blocked, "{problem}")
      }

      batch_reply(batch)
    }
    :view(name, page, audience) => {
      draft = state.draft_for(ReleaseId { writer, name }, page, audience)
      text = page_text(draft, page, audience) catch Problem(problem) {
        fail Rejection(:blocked, "{problem}")
      }

      wire.ok_text("", text)
    }
  }
}

fn batch_reply<Next: Shown>(batch: Batch<Next>) -> Text {
  wire.ok_text(if batch.next is some(next) { "{next}" } else { "end" }, batch.text)
}

fn item_reply(version: Int, text: Text?) -> Text {
  wire.ok_text("{version}", text else fail Rejection(:missing, "no such item"))
}

// Only a declared audience is served, since only its pages have been checked.
fn page_text(content: Content, page: Name, audience: Audience) -> Text {
  claim if succeeds {
    meaning.served(content, page, audience) == meaning.bytes_of(result)
  }

  claim if fails Rejection(_) { meaning.served(content, page, audience) is none }

  if not content.has(:audience(audience)) { fail Rejection(:missing, "no such audience") }
  templates.expand(content, page, audience) else fail Rejection(:missing, "no such page")
}

pub fn write(edit state: State, writer: Str, request: Write) -> Text {
  claim if succeeds and (old state).is_valid() { state.is_valid() and state.follows(old state) }
  claim state.publishes_the_same_as(old state)
  claim if succeeds { state.releases.have_no_new_ticks(old state.releases) }
  claim releases.Releases.edits_of never called

  match request {
    :open(name) => state.releases.open(ReleaseId { writer, name }, state.version)
    :discard(name) => state.releases.discard(ReleaseId { writer, name })
    :put(name, id, text, base) => state.put(ReleaseId { writer, name }, id, text, base)
    :amend(name, id, text, base) => state.amend(ReleaseId { writer, name }, id, text, base)
    :remove(name, id, base) => state.remove(ReleaseId { writer, name }, id, base)
    :revert(name, id) => state.releases.revert(ReleaseId { writer, name }, id)
    :untick(name) => state.releases.untick(ReleaseId { writer, name })
  }

  wire.ok()
}

// The selection was worked out from an earlier State, so this checks that it still applies.
pub fn tick(edit state: State, selection: Selection) -> Text {
  claim if succeeds and (old state).is_valid() { state.is_valid() and state.follows(old state) }
  claim state.publishes_the_same_as(old state)

  state.check_stamp(selection.release, selection.stamp)
  state.releases.tick(selection.release, selection.ticks)
  wire.ok()
}

pub fn commit(edit state: State, approval: Approval) -> Text {
  claim succeeds == (old state).has_stamp(approval.release, approval.review.stamp)
  claim if succeeds { state.releases.have_no_new_ticks(old state.releases) }

  state.publish(approval)
  wire.ok("{state.version}", review_lines(approval.review))
}

fn review_lines(review: Review) -> List<Text> {
  review.problems.map(problem => "problem {problem}")
    + review.pages.map(page => "page {page.article} {page.change_count}")
    + review.translations.filter(it => it.is_stale).map(it => "stale {it.translation}")
    + review.cleared.map(id => "cleared {id}")
}
