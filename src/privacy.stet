// Proves that no reply to a reader or to another writer depends on my releases. Nothing calls this
// code.
//
// Two States look alike to a writer if they differ only in other writers' releases. My writes leave
// the State looking alike to everyone else. On States that look alike to them, each of their
// requests gets the same reply or refusal, and leaves the States looking alike.
import ./audiences { Audience }
import ./commands
import ./digests { Selection }
import ./items { ItemId }
import ./names { Name }
import ./protocol { Query, Write }
import ./rejection { Rejection }
import ./releases { Edit, ReleaseId }
import ./renames
import ./review { Approval, Review }
import ./state { Stamp, State }
import ./written_out

pub type Outcome = replied(Text) | refused(Rejection)

pub fn my_write_shows_to_nobody_else(edit state: State, me: Str, request: Write, other: Str) {
  claim if succeeds and other != me { state.looks_alike_to(other, old state) }

  _ = commands.write(edit state, me, request)
}

pub fn my_tick_shows_to_nobody_else(edit state: State, selection: Selection, other: Str) {
  claim if succeeds and other != selection.release.writer { state.looks_alike_to(other, old state) }

  _ = commands.tick(edit state, selection)
}

// ## Reads and queries

pub fn read_outcome(state: State, page: Name, audience: Audience) -> Outcome {
  :replied(commands.read_page(state, page, audience) catch rejection { return :refused(rejection) })
}

fn query_outcome(state: State, writer: Str, request: Query) -> Outcome {
  :replied(commands.query(state, writer, request) catch rejection { return :refused(rejection) })
}

pub fn reads_agree(one: State, other: State, page: Name, audience: Audience) -> Bool fails nothing {
  proved require one.publishes_the_same_as(other)
  claim result

  read_outcome(one, page, audience) == read_outcome(other, page, audience)
}

pub fn queries_agree(one: State, other: State, writer: Str, request: Query) -> Bool fails nothing {
  proved require one.looks_alike_to(writer, other)
  claim result

  proof if request is :releases { releases.names_agree(one.releases, other.releases, writer) }
  proof if request is :edits(name) | :changes(name, _) | :digest(name, _) {
    releases.edits_agree(one.releases, other.releases, ReleaseId { writer, name })
  }

  if request is :preview(name) { reviews_agree(one, other, ReleaseId { writer, name }) }
  if request is :view(name, page, audience) {
    excerpts_agree(one, other, ReleaseId { writer, name }, page, audience)
  }

  query_outcome(one, writer, request) == query_outcome(other, writer, request)
}

fn excerpts_agree(one: State, other: State, release: ReleaseId, page: Name, audience: Audience) {
  proved require one.looks_alike_to(release.writer, other)
  claim if one.releases.revision_of(release) is not none {
    identical(
      one.releases.edits_among(release, one.excerpt(release, page, audience)),
      other.releases.edits_among(release, other.excerpt(release, page, audience)),
    )
  }

  _draft = one.draft(release) catch _ { return }
  found = (one.excerpt(release, page, audience), other.excerpt(release, page, audience))
  prove other.has_draft(release, _draft)
  prove every id: ItemId { found.0.has(id) == found.1.has(id) }
  _edits =
    (one.releases.edits_among(release, found.0), other.releases.edits_among(release, found.1))
  proof same_members_sorted(_edits.0, _edits.1, (a, b) => a.0.spelling() < b.0.spelling())
}

fn reviews_agree(one: State, other: State, release: ReleaseId) {
  proved require one.looks_alike_to(release.writer, other)
  claim if Review.of(one, release) returns this and Review.of(other, release) returns that {
    identical(this, that)
  }

  _ = review_both(one, other, release) catch _ { return }
}

// The prover only looks inside these calls where no claim names them.
fn review_both(one: State, other: State, release: ReleaseId) -> (Review, Review) {
  proved require one.looks_alike_to(release.writer, other)
  claim if succeeds { identical(result.0, result.1) }

  proof releases.edits_agree(one.releases, other.releases, release)
  (Review.of(one, release), Review.of(other, release))
}

// ## Writes

fn write_outcome(edit state: State, writer: Str, request: Write) -> Outcome {
  :replied(commands.write(edit state, writer, request) catch rejection {
    return :refused(rejection)
  })
}

// The store discards the edits of a write that is refused.
pub fn writes_agree(
  edit one: State,
  edit other: State,
  writer: Str,
  request: Write,
) -> (Outcome, Outcome) fails nothing {
  proved require one.looks_alike_to(writer, other)
  claim result.0 == result.1
  claim result.0 is :refused(_) or one.looks_alike_to(writer, other)

  // One proof for all of these is too large.
  match request {
    :open(_) | :discard(_) => openings_agree(edit one, edit other, writer, request)
    :put(_, _, _, _) => puts_agree(edit one, edit other, writer, request)
    :amend(_, _, _, _) => amendments_agree(edit one, edit other, writer, request)
    :remove(_, _, _) | :revert(_, _) | :untick(_) =>
      removals_agree(edit one, edit other, writer, request)
  }
}

fn openings_agree(
  edit one: State,
  edit other: State,
  writer: Str,
  request: Write,
) -> (Outcome, Outcome) {
  proved require one.looks_alike_to(writer, other)
  claim result.0 == result.1
  claim result.0 is :refused(_) or one.looks_alike_to(writer, other)

  (:open(name) | :discard(name)) = request else panic("it's another kind of write")
  releases.counts_agree(one.releases, other.releases, ReleaseId { writer, name })
  (write_outcome(edit one, writer, request), write_outcome(edit other, writer, request))
}

fn puts_agree(
  edit one: State,
  edit other: State,
  writer: Str,
  request: Write,
) -> (Outcome, Outcome) {
  proved require one.looks_alike_to(writer, other)
  claim result.0 == result.1
  claim result.0 is :refused(_) or one.looks_alike_to(writer, other)

  :put(name, id, text, base) = request else panic("it's another kind of write")
  releases.counts_agree(one.releases, other.releases, ReleaseId { writer, name })
  edits_to_put_agree(one, other, ReleaseId { writer, name }, id, text, base)
  (write_outcome(edit one, writer, request), write_outcome(edit other, writer, request))
}

type Prepared = ready(Edit) | refused(Rejection)

fn prepared(state: State, release: ReleaseId, id: ItemId, text: Str, base: Int?) -> Prepared {
  :ready(state.edit_to_put(release, id, text, base) catch rejection { return :refused(rejection) })
}

fn edits_to_put_agree(
  one: State,
  other: State,
  release: ReleaseId,
  id: ItemId,
  text: Str,
  base: Int?,
) {
  proved require one.looks_alike_to(release.writer, other)
  claim identical(prepared(one, release, id, text, base), prepared(other, release, id, text, base))

  originals_agree(one, other, release, id, text)

  // The prover only takes the claim's two calls to return if the code makes them too.
  _both = (prepared(one, release, id, text, base), prepared(other, release, id, text, base))
}

fn originals_agree(one: State, other: State, release: ReleaseId, id: ItemId, text: Str) {
  proved require one.looks_alike_to(release.writer, other)
  spec snippets = one.written_out_by(release, id, text)
  claim if one.releases.revision_of(release) is not none {
    identical(snippets, other.written_out_by(release, id, text))
      and one.releases.unedited(release, written_out.originals(id, snippets))
        == other.releases.unedited(release, written_out.originals(id, snippets))
  }

  _draft = one.draft(release) catch _ { return }
  found = (one.written_out_by(release, id, text), other.written_out_by(release, id, text))
  _originals = written_out.originals(id, found.0)
  prove other.has_draft(release, _draft)
  proof written_out.only_one_list_is_right(found.0, found.1, _draft, id, text)
  proof releases.unedited_agree(one.releases, other.releases, release, _originals)
}

fn amendments_agree(
  edit one: State,
  edit other: State,
  writer: Str,
  request: Write,
) -> (Outcome, Outcome) {
  proved require one.looks_alike_to(writer, other)
  claim result.0 == result.1
  claim result.0 is :refused(_) or one.looks_alike_to(writer, other)

  :amend(name, id, text, base) = request else panic("it's another kind of write")
  releases.counts_agree(one.releases, other.releases, ReleaseId { writer, name })
  edits_to_amend_agree(one, other, ReleaseId { writer, name }, id, text, base)
  (write_outcome(edit one, writer, request), write_outcome(edit other, writer, request))
}

fn amendment(state: State, release: ReleaseId, id: ItemId, text: Str, base: Int?) -> Prepared {
  :ready(state.edit_to_amend(release, id, text, base) catch rejection {
    return :refused(rejection)
  })
}

fn edits_to_amend_agree(
  one: State,
  other: State,
  release: ReleaseId,
  id: ItemId,
  text: Str,
  base: Int?,
) {
  proved require one.looks_alike_to(release.writer, other)
  claim identical(
    amendment(one, release, id, text, base),
    amendment(other, release, id, text, base),
  )

  predecessors_agree(one, other, release, id)

  // As in `edits_to_put_agree`, the code has to make the claim's calls.
  _both = (amendment(one, release, id, text, base), amendment(other, release, id, text, base))
}

fn predecessors_agree(one: State, other: State, release: ReleaseId, id: ItemId) {
  proved require one.looks_alike_to(release.writer, other)
  claim if one.releases.revision_of(release) is not none {
    renames.sole_predecessor(one, release, id) == renames.sole_predecessor(other, release, id)
  }

  _draft = one.draft(release) catch _ { return }

  // As in `edits_to_put_agree`, the code has to make the claim's calls.
  _both = (renames.sole_predecessor(one, release, id), renames.sole_predecessor(other, release, id))
  prove other.has_draft(release, _draft)
}

fn removals_agree(
  edit one: State,
  edit other: State,
  writer: Str,
  request: Write,
) -> (Outcome, Outcome) {
  proved require one.looks_alike_to(writer, other)
  claim result.0 == result.1
  claim result.0 is :refused(_) or one.looks_alike_to(writer, other)

  (:remove(name, _, _) | :revert(name, _) | :untick(name)) =
    request else panic("it's another kind of write")
  releases.counts_agree(one.releases, other.releases, ReleaseId { writer, name })
  (write_outcome(edit one, writer, request), write_outcome(edit other, writer, request))
}

// ## The two halves of a tick

type Choice = selected(Selection) | refused(Rejection)

fn choice(state: State, release: ReleaseId, stamp: Stamp, first: Int, last: Int) -> Choice {
  :selected(digests.select(state, release, stamp, first, last) catch rejection {
    return :refused(rejection)
  })
}

pub fn selections_agree(
  one: State,
  other: State,
  release: ReleaseId,
  stamp: Stamp,
  first: Int,
  last: Int,
) -> (Choice, Choice) fails nothing {
  proved require one.looks_alike_to(release.writer, other)
  claim identical(result.0, result.1)

  proof releases.edits_agree(one.releases, other.releases, release)
  (choice(one, release, stamp, first, last), choice(other, release, stamp, first, last))
}

fn tick_outcome(edit state: State, selection: Selection) -> Outcome {
  :replied(commands.tick(edit state, selection) catch rejection { return :refused(rejection) })
}

pub fn ticks_agree(edit one: State, edit other: State, selection: Selection) -> (Outcome, Outcome)
    fails nothing {
  proved require one.looks_alike_to(selection.release.writer, other)
  claim result.0 == result.1
  claim result.0 is :refused(_) or one.looks_alike_to(selection.release.writer, other)

  (tick_outcome(edit one, selection), tick_outcome(edit other, selection))
}

// ## The two halves of a commit

type Decision = approved(Approval) | refused(Rejection)

fn decision(state: State, release: ReleaseId, stamp: Stamp) -> Decision {
  :approved(review.approve(state, release, stamp) catch rejection { return :refused(rejection) })
}

pub fn approvals_agree(
  one: State,
  other: State,
  release: ReleaseId,
  stamp: Stamp,
) -> (Decision, Decision) fails nothing {
  proved require one.looks_alike_to(release.writer, other)
  claim identical(result.0, result.1)

  reviews_agree(one, other, release)
  (decision(one, release, stamp), decision(other, release, stamp))
}

fn commit_outcome(edit state: State, approval: Approval) -> Outcome {
  :replied(commands.commit(edit state, approval) catch rejection { return :refused(rejection) })
}

pub fn commits_agree(edit one: State, edit other: State, approval: Approval) -> (Outcome, Outcome)
    fails nothing {
  proved require one.looks_alike_to(approval.release.writer, other)
  claim result.0 == result.1
  claim result.0 is :refused(_) or one.looks_alike_to(approval.release.writer, other)

  proof releases.edits_agree(one.releases, other.releases, approval.release)
  (commit_outcome(edit one, approval), commit_outcome(edit other, approval))
}
