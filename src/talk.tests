// Two servers get the same requests, except that only one gets Ann's, who never commits. Nobody
// else may be able to tell them apart.
import random { Rng }
import ./desk { Desk }
import ./model
import ./samples

// One name begins Ann's, and Ann's begins the other.
const outsiders: List<Text> = ["an", "anna"]

// Any request that needs no stamp. Every writer uses the same names for their releases.
fn random_request(edit rng: Rng, release: Str, version: Int) -> Text {
  id = samples.id(edit rng)
  page = samples.pick(edit rng, model.pages)
  audience = samples.pick(edit rng, model.audiences)
  base = samples.pick(edit rng, ["", "", "", " 0", " {version}", " {version}", " {version + 1}"])
  text = samples.entry_or_move(edit rng, id).markup(id)
  if rng.below(4) == 0 { return model.request("PUT {release} {id}{base}", text) }
  samples.pick(edit rng, [
    "READ {page} {audience}",
    "LIST",
    "LIST {id}",
    "STALE",
    "GET {id}",
    "GET {id} {release}",
    "RELEASES",
    "EDITS {release}",
    "PREVIEW {release}",
    "VIEW {release} {page} {audience}",
    "OPEN {release}",
    "OPEN {release}",
    "OPEN {release}",
    "DISCARD {release}",
    model.request("AMEND {release} {id}{base}", text),
    "REMOVE {release} {id}{base}",
    "REVERT {release} {id}",
    "UNTICK {release}",
  ])
}

type Worlds { with_ann: Desk, without_ann: Desk }

fn Worlds.send_as_ann(edit self, request: Str) -> Text {
  @with_ann.writer = "ann"
  @with_ann.send(request)
}

fn Worlds.send_to_both(edit self, writer: Str, request: Str) -> Text {
  @with_ann.writer = writer
  @without_ann.writer = writer
  reply = @with_ann.send(request)
  expect reply == @without_ann.send(request)
  reply
}

fn worlds_with_a_site() -> Worlds {
  var desk = Desk { writer: "founder" }
  desk.draft("r", [])
  for id, entry in samples.full_site().entries {
    expect desk.send(model.request("PUT r {id}", entry.markup(id))) == "OK"
  }

  expect desk.commit("r").starts_with("OK 1\n")
  Worlds { with_ann: copy desk, without_ann: desk }
}

// A refusal has none, so this makes one up.
fn stamp_in(preview: Str) -> Text { preview.lines()[0].strip_prefix("OK ") else "1.1" }

test "no reply to a reader or to another writer depends on my releases" {
  set_time_limit(120s)
  var rng = random.new(u64(each(0..20))), worlds = worlds_with_a_site()
  for _ in 0..2_000 {
    release = samples.pick(edit rng, ["r", "r2"])
    outsider = samples.pick(edit rng, outsiders)
    request = random_request(edit rng, release, worlds.with_ann.state.version)
    match rng.below(12) {
      0..=4 => {
        _ = worlds.send_as_ann(request)
        stamp = stamp_in(worlds.send_as_ann("PREVIEW {release}"))
        _ = worlds.send_as_ann("TICK {release} {stamp} {rng.between(1, 3)}")
      }
      5..=10 => _ = worlds.send_to_both(outsider, request)
      else => {
        stamp = stamp_in(worlds.send_to_both(outsider, "PREVIEW {release}"))
        _ = worlds.send_to_both(outsider, "CHANGES {release} {stamp}")
        _ = worlds.send_to_both(outsider, "TICK {release} {stamp} {rng.between(1, 3)}")
        _ = worlds.send_to_both(outsider, "DIGEST {release} {stamp}")
        _ = worlds.send_to_both(outsider, "COMMIT {release} {stamp}")
      }
    }
  }

  // The others got far enough to publish.
  expect worlds.with_ann.state.version > 10
}

test "my stamps and my full quotas tell another writer nothing" {
  set_time_limit(120s)
  var worlds = worlds_with_a_site()
  for n in 0..100 { expect worlds.send_as_ann("OPEN r{n}") == "OK" }

  // A desk doesn't limit a text's size, so one edit can fill a release.
  expect worlds.send_as_ann("PUT r0 snippet/s\n" + "x".repeat((16 << 20) - 1)) == "OK"
  for n in 0..5_000 { expect worlds.send_as_ann("PUT r1 snippet/s{n}") == "OK" }
  for request in ["OPEN more", "PUT r0 snippet/more\nx", "PUT r1 snippet/more"] {
    expect worlds.send_as_ann(request).starts_with("ERR full ")
  }

  stamp = worlds.with_ann.stamp("r2")
  for outsider in outsiders {
    for request in ["OPEN r0", "OPEN r1", "PUT r0 snippet/more\nx", "PUT r1 snippet/more"] {
      expect worlds.send_to_both(outsider, request) == "OK"
    }

    for request in [
      "CHANGES r1", "CHANGES r2", "DIGEST r1", "DIGEST r2", "COMMIT r1", "COMMIT r2",
    ] {
      expect worlds.send_to_both(outsider, "{request} {stamp}").starts_with("ERR ")
    }
  }
}
