// Two writers make random releases side by side, and the server has to agree with model.tests.
import random
import ./desk { Desk }
import ./model { Entry, Site }
import ./samples

// `overtaken` has the items that the other writer has published since this release was opened.
type ModelRelease { edits: Map<Text, Entry?> = Map(), overtaken: Set<Text> = Set() }

type Run {
  rng: random.Rng,
  desk: Desk = Desk {},
  live: Site = Site {},
  releases: List<ModelRelease> = [ModelRelease {}, ModelRelease {}],
  commits: Int = 0,
}

fn Run.draft(self, who: Size) -> Site {
  var site = @live
  for id, entry in @releases[who].edits {
    if entry is none {
      site.entries.retain((other, _) => other != id and model.source_id(other) != id)
    }
  }

  for id, entry in @releases[who].edits {
    if entry is some(put) { site.entries[id] = put }
  }

  site
}

fn Run.put(edit self, who: Size, id: Text, take entry: Entry) {
  reply = @desk.send(model.request("PUT r {id}", entry.markup(id)))
  source = model.source_id(id)
  if source != id {
    if @releases[who].overtaken.has(source) and not @releases[who].edits.has(source) {
      expect reply.starts_with("ERR outdated ")
      return
    }

    draft = @draft(who)
    original = draft.entries.get(source) else {
      expect reply.starts_with("ERR missing ")
      return
    }

    entry.translated = original.wording()
  }

  expect reply == "OK"
  @releases[who].edits[id] = entry
}

fn Run.remove(edit self, who: Size, id: Text) {
  if not @live.entries.has(id) { return }
  expect @desk.send("REMOVE r {id}") == "OK"
  @releases[who].edits[id] = none
}

fn Run.has_conflict(self, who: Size) -> Bool {
  release = @releases[who]
  release.edits.any((id, entry) => {
    loses_translation = entry is none
      and release.overtaken.any(it => model.source_id(it) == id and @live.entries.has(it))
    release.overtaken.has(id) or loses_translation
  })
}

fn Run.check_preview(edit self, draft: Site) {
  var page_lines = List<Text>(), groups = List<Text>()
  for name in model.pages {
    changes = model.changes(@live, draft, name)
    if not changes.is_empty() { page_lines.push("page {name} {changes.size}") }
    groups.append(changes.map(group => "audiences {group.join(" ")}"))
  }

  expect lines_with(@desk.preview("r"), "page ") == page_lines
  stamp = @desk.stamp("r")
  expect lines_with(@desk.send("CHANGES r {stamp}"), "audiences ") == groups
}

fn lines_with(reply: Str, prefix: Str) -> List<Text> {
  reply.lines().filter(line => line.starts_with(prefix)).map(line => "{line}")
}

// Commits the release if the model allows that, and otherwise discards it.
fn Run.finish(edit self, who: Size) {
  draft = @draft(who)
  if draft.can_be_expanded() { @check_preview(draft) }
  if draft.can_be_expanded() and draft.link_problems().is_empty() and not @has_conflict(who) {
    expect @desk.commit("r").starts_with("OK ")
    @commits += 1
    published =
      @releases[who].edits.keys() + @live.entries.keys().filter(id => not draft.entries.has(id))
    @live = draft
    @releases[1 - who].overtaken.extend(published)
  } else {
    expect @desk.commit("r").starts_with("ERR blocked ")
    expect @desk.send("DISCARD r") == "OK"
  }

  @check_live()
  @releases[who] = ModelRelease {}
  @desk.draft("r", [])
}

fn Run.check_live(edit self) {
  status = "OK {@commits}"
  expect @desk.send("STALE") == ([status] + @live.stale()).join("\n")
  for name in model.pages {
    for audience in model.audiences {
      reply = @desk.send("READ {name} {audience}")
      match @live.page(name, audience) {
        some(text) => expect reply == model.reply(status, text)
        none => expect reply.starts_with("ERR missing ")
      }
    }
  }
}

test "previews, commits, pages and stale marks all agree with the model" {
  set_time_limit(120s)
  var run = Run { rng: random.new(u64(each(0..40))) }
  for who in 0..2 {
    run.desk.writer = "writer-{who}"
    run.desk.draft("r", [])
  }

  if each(false, true) {
    for id, entry in samples.full_site().entries { run.put(1, id, entry) }
    run.finish(1)
  }

  for _ in 0..400 {
    who = run.rng.below(2)
    run.desk.writer = "writer-{who}"
    id = samples.id(edit run.rng)
    match run.rng.below(10) {
      0 => run.remove(who, id)
      1..=5 => {
        entry = samples.entry(edit run.rng, id)
        run.put(who, id, entry)
      }
      else => run.finish(who)
    }
  }

  // The run got far enough to have a site worth testing.
  expect run.live.entries.size >= 6
}
