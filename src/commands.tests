// Two writers make random releases side by side, and the server has to agree with model.tests.
import random
import ./desk { Desk }
import ./model { Entry, Site }
import ./samples

// `entry` is none for a removal, and `base` is the version that the writer worked from.
data ModelEdit { entry: Entry?, base: Int }
data ModelRelease { opened_in: Int = 0, edits: Map<Text, ModelEdit> = Map() }

// `commits` has the items that each commit put or removed.
type Run {
  rng: random.Rng,
  desk: Desk = Desk {},
  live: Site = Site {},
  releases: List<ModelRelease> = [ModelRelease {}, ModelRelease {}],
  commits: List<List<Text>> = [],
}

fn Run.version(self) -> Int { @commits.size }

fn Run.last_change(self, id: Str) -> Int {
  (@commits.find_last_where(ids => ids.has(id)) else -1) + 1
}

fn Run.draft(self, who: Size) -> Site {
  var site = @live
  for id, staged in @releases[who].edits {
    if staged.entry is none {
      site.entries.retain((other, _) => other != id and model.source_id(other) != id)
    }
  }

  for id, staged in @releases[who].edits {
    if staged.entry is some(put) { site.entries[id] = put }
  }

  site
}

// ## Editing

// Returns an edit's base, and the end of its command line, which sometimes states that.
fn Run.choose_base(edit self, who: Size, id: Str) -> (Int, Text) {
  if @rng.below(3) > 0 {
    return (@releases[who].edits.get(id)?.base else @releases[who].opened_in, "")
  }

  age = @rng.below(4)
  base = max(@version() - age, 0)
  (base, " {base}")
}

fn Run.put(edit self, who: Size, id: Text, take entry: Entry) {
  (base, stated) = @choose_base(who, id)
  reply = @desk.send(model.request("PUT r {id}{stated}", entry.markup(id)))
  source = model.source_id(id)
  if source != id {
    if @last_change(source) > base and not @releases[who].edits.has(source) {
      expect reply == "ERR outdated the source was changed in version {@last_change(source)}"
      return
    }

    draft = @draft(who)
    original = draft.entries.get(source) else {
      expect reply == "ERR missing no such source"
      return
    }

    entry.translated = original.wording()
  }

  expect reply == "OK"
  @releases[who].edits[id] = ModelEdit { entry, base }
}

fn Run.remove(edit self, who: Size, id: Text) {
  (base, stated) = @choose_base(who, id)
  if not @live.entries.has(id) { return @take_back(who, id, "REMOVE r {id}{stated}") }
  expect @desk.send("REMOVE r {id}{stated}") == "OK"
  @releases[who].edits[id] = ModelEdit { entry: none, base }
}

fn Run.take_back(edit self, who: Size, id: Text, request: Str) {
  was_edited = @releases[who].edits.swap_remove(id) is not none
  expect @desk.send(request)
    == if was_edited { "OK" } else { "ERR missing the release doesn't edit that" }
}

fn Run.make_an_edit(edit self, who: Size) {
  edited = @releases[who].edits.keys()
  is_repeat = not edited.is_empty() and @rng.below(4) == 0
  id = if is_repeat { samples.pick(edit @rng, edited) } else { samples.id(edit @rng) }
  var entry = samples.entry(edit @rng, id)
  match @rng.below(8) {
    0 => @remove(who, id)
    1 => @take_back(who, id, "REVERT r {id}")
    2 => {
      // This keeps the live wording, so it may change nothing but who sees the page.
      entry.pieces = @live.entries.get(id)?.pieces else []
      @put(who, id, entry)
    }
    else => @put(who, id, entry)
  }

  @check_edits(who, id)
}

fn Run.check_edits(edit self, who: Size, id: Text) {
  edits = @releases[who].edits
  lines = edits.keys()
    .sorted()
    .map(it => if edits[it].entry is none { "remove {it}\n" } else { "put {it}\n" })
  expect @desk.send("EDITS r") == model.reply("OK", lines.join(""))

  drafted = expected_item(@draft(who), id, edits.get(id)?.base else @version())
  expect @desk.send("GET {id} r") == drafted
  expect @desk.send("GET {id}") == expected_item(@live, id, @commits.size)
}

fn expected_item(site: Site, id: Str, version: Int) -> Text {
  entry = site.entries.get(id) else return "ERR missing no such item"
  model.reply("OK {version}", entry.markup(id))
}

// ## Previewing

fn Run.conflicts(self, who: Size) -> List<Text> {
  var found = Set<Text>()
  for id, staged in @releases[who].edits {
    swept = @live.entries.keys().filter(it => staged.entry is none and model.source_id(it) == id)
    for lost in [id] + swept {
      if @last_change(lost) > staged.base { found.add("conflict {lost} {@last_change(lost)}") }
    }
  }

  found.keys()
}

fn Run.check_preview(edit self, draft: Site) {
  var page_lines = List<Text>(), groups = List<Text>()
  for name in model.pages {
    changes = model.changes(@live, draft, name)
    if not changes.is_empty() { page_lines.push("page {name} {changes.size}") }
    groups.append(changes.map(group => "audiences {group.join(" ")}"))
  }

  expect lines_with(@desk.preview("r"), "page ") == page_lines
  stamp = @desk.stamp("r")
  expect lines_with(@desk.send("CHANGES r {stamp}"), "audiences ") == groups
}

fn lines_with(reply: Str, prefix: Str) -> List<Text> {
  reply.lines().filter(line => line.starts_with(prefix)).map(line => "{line}")
}

// ## Publishing

// Commits the release if the model allows that, and otherwise discards it.
fn Run.finish(edit self, who: Size) {
  draft = @draft(who)
  if draft.can_be_expanded() { @check_preview(draft) }
  if draft.can_be_expanded() and draft.link_problems().is_empty() and @conflicts(who).is_empty() {
    expect @desk.commit("r").starts_with("OK ")
    removed = @live.entries.keys().filter(id => not draft.entries.has(id))
    @commits.push(@releases[who].edits.keys() + removed)
    @live = draft
  } else {
    expect @desk.commit("r").starts_with("ERR blocked ")
    expect @desk.send("DISCARD r") == "OK"
  }

  @check_live()
  @releases[who] = ModelRelease { opened_in: @version() }
  @desk.draft("r", [])
}

fn Run.check_live(edit self) {
  status = "OK {@version()}"
  expect @desk.send("STALE") == ([status] + @live.stale()).join("\n")
  expect @desk.send("LIST") == ([status] + @live.entries.keys().sorted()).join("\n")
  for name in model.pages {
    for audience in model.audiences {
      reply = @desk.send("READ {name} {audience}")
      match @live.page(name, audience) {
        some(text) => expect reply == model.reply(status, text)
        none => expect reply.starts_with("ERR missing ")
      }
    }
  }
}

test "previews, commits, pages and stale marks all agree with the model" {
  set_time_limit(120s)
  var run = Run { rng: random.new(u64(each(0..40))) }
  for who in 0..2 {
    run.desk.writer = "writer-{who}"
    run.desk.draft("r", [])
  }

  if each(false, true) {
    for id, entry in samples.full_site().entries { run.put(1, id, entry) }
    run.finish(1)
  }

  for _ in 0..400 {
    who = run.rng.below(2)
    run.desk.writer = "writer-{who}"
    if run.rng.below(3) == 0 { run.finish(who) } else { run.make_an_edit(who) }
  }

  // The run got far enough to have a site worth testing.
  expect run.live.entries.size >= 6
}
