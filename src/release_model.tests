// A plain model of releases, on top of model.tests' model of the content. Two writers make random
// releases side by side, and the server has to agree with it.
import random
import ./desk { Desk }
import ./model { Entry, Site }
import ./patches
import ./samples

// `entry` is none for a removal, and `base` is the version that the writer worked from.
// `is_settled` says that the release has PUT the item, or carried an old name's over a live one,
// whatever amendments came after.
data ModelEdit { entry: Entry?, base: Int, is_settled: Bool = false }

data ModelRelease {
  opened_in: Int = 0,
  edits: Map<Text, ModelEdit> = Map(),
  ticks: Map<model.Passage, model.Reach> = Map(),
}

// Terse texts are so few that a wording often comes back, and they seldom block a commit.
// `renamed` has terse texts too, and only edits articles and their translations.
type Texts = varied | terse | with_moves | renamed

// `commits` has the items that each commit put or removed, and `listed` has each kind of line that
// a preview has had. `old_ticks` has what digests have made of earlier ticks.
type Run {
  rng: random.Rng,
  texts: Texts,
  desk: Desk = Desk {},
  live: Site = Site {},
  releases: List<ModelRelease> = [ModelRelease {}, ModelRelease {}],
  commits: List<List<Text>> = [],
  listed: Set<Text> = Set(),
  old_ticks: Set<Text> = Set(),
}

fn Run.version(self) -> Int { @commits.size }

fn Run.last_change(self, id: Str) -> Int {
  (@commits.find_last_where(ids => ids.has(id)) else -1) + 1
}

fn Run.draft(self, who: Size) -> Site {
  var site = @live
  for id, staged in @releases[who].edits {
    if staged.entry is none {
      site.entries.retain((other, _) => other != id and model.source_id(other) != id)
    }
  }

  for id, staged in @releases[who].edits {
    if staged.entry is some(put) { site.entries[id] = put }
  }

  site
}

// The old and the new id of each page that the release renames.
fn Run.renames(self, who: Size) -> List<(Text, Text)> {
  @releases[who].edits.filter_map((id, staged) => {
    new_name = try staged.entry?.moved_to
    if (try @live.entries.get(id)).moved_to is none { (id, "article/{new_name}") } else { none }
  })
}

// The live translations, in this one's language, of the pages that are renamed to its name.
fn Run.predecessors(self, who: Size, id: Str) -> List<Text> {
  (source, language) = id.cut('@')
  @renames(who)
    .filter(((_, new_id)) => new_id == source)
    .map(((old_id, _)) => "{old_id}@{language else ""}")
    .filter(it => @live.entries.has(it))
}

// ## Editing

// Returns an edit's base, and the end of its command line, which sometimes states that.
fn Run.choose_base(edit self, who: Size, id: Str) -> (Int, Text) {
  if @rng.below(3) > 0 {
    return (@releases[who].edits.get(id)?.base else @releases[who].opened_in, "")
  }

  age = @rng.below(4)
  base = max(@version() - age, 0)
  (base, " {base}")
}

fn Run.put(edit self, who: Size, id: Text, take entry: Entry) {
  (base, stated) = @choose_base(who, id)
  reply = @desk.send(model.request("PUT r {id}{stated}", entry.markup(id)))
  entry.drop_marks()
  source = model.source_id(id)
  if source != id {
    draft = @draft(who)
    newer = draft.originals(id, entry)
      .filter(it => @last_change(it) > base and not @releases[who].edits.has(it))
    if not newer.is_empty() {
      named = (newer + [id]).filter(it => @last_change(it) > base)
      parts = named.map(
        it => "{if it == source { "the source" } else { it }} in version {@last_change(it)}"
      )
      (first, rest) = parts.join(", and ").cut_text(" in ")
      expect reply == "ERR outdated {first} was changed in {rest else ""}"
      return
    }

    if not draft.entries.has(source) {
      expect reply == "ERR missing no such source"
      return
    }

    entry.translated = draft.source_wording(id, entry)
  }

  expect reply == "OK"
  @releases[who].edits[id] = ModelEdit { entry, base, is_settled: true }
}

fn Run.amend(edit self, who: Size, id: Text, take entry: Entry) {
  (base, stated) = @choose_base(who, id)
  reply = @desk.send(model.request("AMEND r {id}{stated}", entry.markup(id)))
  entry.drop_marks()
  if model.source_id(id) == id {
    expect reply == "ERR bad only a translation can be amended"
    return
  }

  draft = @draft(who)
  predecessors = @predecessors(who, id)
  is_lacking = not draft.entries.has(id)
  if is_lacking and predecessors.size != 1 {
    expect reply == "ERR missing no such translation"
    return
  }

  expect reply == "OK"
  is_settled = @releases[who].edits.get(id)?.is_settled == true
  entry.translated = if is_settled {
    draft.entries[id].translated
  } else if @live.entries.has(id) and not is_lacking {
    @live.entries[id].translated
  } else if predecessors is [only] {
    // The model files a wording under its item's id, and this source's id changes.
    Map.of_pairs(@live.entries[only].translated.map((original, wording) => {
      (if original == model.source_id(only) { "{model.source_id(id)}" } else { original }, wording)
    }))
  } else {
    draft.entries[id].translated
  }

  displaces_live = is_lacking and @live.entries.has(id)
  @releases[who].edits[id] = ModelEdit { entry, base, is_settled: is_settled or displaces_live }
}

fn Run.remove(edit self, who: Size, id: Text) {
  (base, stated) = @choose_base(who, id)
  if not @live.entries.has(id) { return @take_back(who, id, "REMOVE r {id}{stated}") }
  expect @desk.send("REMOVE r {id}{stated}") == "OK"
  @releases[who].edits[id] = ModelEdit { entry: none, base }
}

fn Run.take_back(edit self, who: Size, id: Text, request: Str) {
  was_edited = @releases[who].edits.swap_remove(id) is not none
  expect @desk.send(request)
    == if was_edited { "OK" } else { "ERR missing the release doesn't edit that" }
}

fn Run.make_an_edit(edit self, who: Size) {
  edited = @releases[who].edits.keys()
  is_repeat = not edited.is_empty() and @rng.below(4) == 0
  id = if is_repeat {
    samples.pick(edit @rng, edited)
  } else if @texts is :renamed {
    samples.article_id(edit @rng)
  } else {
    samples.id(edit @rng)
  }

  var entry = match @texts {
    :varied => samples.entry(edit @rng, id)
    :terse | :renamed => samples.terse_entry(edit @rng, id)
    :with_moves => samples.entry_or_move(edit @rng, id)
  }

  match @rng.below(if id.has('@') { 12 } else { 9 }) {
    0 => @remove(who, id)
    1 => @take_back(who, id, "REVERT r {id}")
    2 => {
      // This keeps the live wording, so it may change nothing but who sees the page.
      entry.pieces = @live.entries.get(id)?.pieces else []
      entry.moved_to = @live.entries.get(id)?.moved_to
      if entry.moved_to is not none { entry.only = none }
      @put(who, id, entry)
    }
    3..=7 => @put(who, id, entry)
    else => @amend(who, id, entry)
  }

  @check_edits(who, id)
}

// Moves a page, and usually copies it and some of its translations to the new name.
fn Run.rename(edit self, who: Size) {
  names = @rng.sample(model.pages, 2)
  (old_id, new_id) = ("article/{names[0]}", "article/{names[1]}")
  source = copy (@live.entries.get(old_id) else return)
  if source.moved_to is not none {
    return @put(who, old_id, samples.terse_entry(edit @rng, old_id))
  }

  if @rng.below(4) > 0 { @put(who, new_id, source) }
  @put(who, old_id, Entry { moved_to: names[1] })
  for language in ["@de", "@de-at"] {
    entry = samples.terse_entry(edit @rng, old_id)
    if @rng.below(4) == 0 { @remove(who, old_id + language) }
    if @rng.below(2) == 0 { @remove(who, new_id + language) }
    match @rng.below(3) {
      0 => @put(who, new_id + language, entry)
      1 => @amend(who, new_id + language, entry)
      else => {}
    }
  }
}

fn Run.check_edits(edit self, who: Size, id: Text) {
  edits = @releases[who].edits
  lines = edits.keys()
    .sorted()
    .map(it => if edits[it].entry is none { "remove {it}\n" } else { "put {it}\n" })
  expect @desk.send("EDITS r") == model.reply("OK", lines.join(""))

  drafted = expected_item(@draft(who), id, edits.get(id)?.base else @version())
  expect @desk.send("GET {id} r") == drafted
  expect @desk.send("GET {id}") == expected_item(@live, id, @commits.size)
}

fn expected_item(site: Site, id: Str, version: Int) -> Text {
  entry = site.entries.get(id) else return "ERR missing no such item"
  model.reply("OK {version}", entry.markup(id))
}

// ## Previewing

fn Run.conflicts(self, who: Size) -> List<Text> {
  var found = Set<Text>()
  for id, staged in @releases[who].edits {
    swept = @live.entries.keys().filter(it => staged.entry is none and model.source_id(it) == id)
    for lost in [id] + swept {
      if @last_change(lost) > staged.base { found.add("conflict {lost} {@last_change(lost)}") }
    }
  }

  edits = @releases[who].edits
  for (id, _) in @renames(who) {
    for lost in @commits[edits[id].base..].flatten() {
      if model.source_id(lost) == id and not edits.has(lost) {
        found.add("conflict {lost} {@last_change(lost)}")
      }
    }
  }

  found.keys()
}

// Any cycle may be shown, so this checks that the one shown is real, and leaves out its names.
fn without_example(problem: Str, draft: Site) -> Text {
  ring = (problem.strip_prefix("cycle ") else return problem).split(' ').list()
  for at, name in ring { expect draft.includes(name, ring[(at + 1) % ring.size]) }
  "cycle"
}

fn Run.problems(self, who: Size, draft: Site) -> List<Text> {
  var found = @conflicts(who) + draft.missing_items() + draft.moved_twice()
  if draft.has_cycle() { found.push("cycle") }
  if draft.can_be_expanded() { found.append(draft.link_problems()) }
  found.sorted()
}

// The lines of a preview that follow its problems.
fn Run.effects(self, who: Size, draft: Site) -> List<Text> {
  if not draft.can_be_expanded() { return [] }
  var lines = List<Text>()
  for name in model.pages {
    count = model.changes(@live, draft, name).size
    if count > 0 { lines.push("page {name} {count}") }
  }

  edits = @releases[who].edits
  for id in draft.stale() {
    originals = draft.originals(id, draft.entries[id])
    if edits.has(id) or originals.any(it => edits.has(it)) { lines.push("stale {id}") }
  }

  (was_stale, is_stale) = (@live.stale(), draft.stale())
  for id in draft.entries.keys().sorted() {
    earlier = [id] + if edits.has(id) { @predecessors(who, id) } else { [] }
    if earlier.any(it => was_stale.has(it)) and not is_stale.has(id) { lines.push("cleared {id}") }
  }

  lines
}

// Returns the problems, as the server words them.
fn Run.check_preview(edit self, who: Size, draft: Site) -> List<Text> {
  preview = @desk.preview("r")
  lines = preview.lines()
  found = lines.filter_map(line => line.strip_prefix("problem ").map(it => "{it}"))
  expect found.map(it => without_example(it, draft)).sorted() == @problems(who, draft)
  expect lines[found.size..].join("\n") == @effects(who, draft).join("\n")
  for line in lines { @listed.add(line.trim_prefix("problem ").cut(' ').0) }
  found
}

// Each change's diff has to turn what its audiences see now into what they would see. Returns
// the digest of those diffs.
fn Run.check_changes(edit self, draft: Site) -> model.Digest {
  var digest = model.Digest {}
  stamp = @desk.stamp("r")
  reply = @desk.send("CHANGES r {stamp}")
  var parts = reply.split_text("\nchange ").list().reversed()
  expect parts.pop() == "OK end"
  for name in model.pages {
    for group in model.changes(@live, draft, name) {
      lines = (parts.pop() else panic("a change is left out")).lines()
      (before, after) = (@live.page(name, group[0]), draft.page(name, group[0]))
      kind = if before is none { "added" } else if after is none { "removed" } else { "edited" }
      expect lines[0] == "{name} {kind}" and lines[1] == "audiences {group.join(" ")}"
      expect patches.apply(before else "", lines[2..]) == (after else "")
      digest.add(name, kind, group, lines[2..])
    }
  }

  digest
}

fn Run.check_digest(edit self, who: Size, draft: Site, digest: model.Digest) {
  everyone = model.audiences.filter(it => {
    @live.entries.has("audience/{it}") or draft.entries.has("audience/{it}")
  })

  reply = @desk.digest("r")
  expect reply.lines()[0] == "OK end"
  digest.check(reply.lines()[1..], everyone, @releases[who].ticks)
}

// Reads the digest, and then ticks some numbers, which it may not have, or else unticks them all.
fn Run.read_and_tick(edit self, who: Size) {
  draft = @draft(who)
  if not draft.can_be_expanded() {
    stamp = @desk.stamp("r")
    refusal = @desk.send("CHANGES r {stamp}")
    expect refusal.starts_with("ERR blocked ")
    for request in ["DIGEST r {stamp}", "TICK r {stamp} 1"] {
      expect @desk.send(request) == refusal
    }

    return
  }

  digest = @check_changes(draft)
  @check_digest(who, draft, digest)
  for passage, reach in digest.passages {
    ticked = @releases[who].ticks.get(passage) else continue
    @old_ticks.add(if ticked == reach { "kept" } else { "listed again" })
  }

  count = digest.passages.size
  (first, last) = if @rng.below(2) == 0 {
    (1, count)
  } else {
    (@rng.below(count + 2), @rng.below(count + 2))
  }

  if @rng.below(10) == 0 {
    expect @desk.send("UNTICK r") == "OK"
    @releases[who].ticks.clear()
  } else if 1 <= first <= last <= count {
    expect @desk.tick("r", "{first} {last}") == "OK"
    for passage in digest.passages.keys()[first - 1..last] {
      @releases[who].ticks[passage] = digest.passages[passage]
    }
  } else {
    expect @desk.tick("r", "{first} {last}").starts_with("ERR bad ")
  }

  @check_digest(who, draft, digest)
}

// `command` is a READ or a VIEW, without its page and its audience.
fn check_pages(edit desk: Desk, command: Str, status: Str, site: Site) {
  for name in model.pages {
    for audience in model.audiences {
      lacking = if site.entries.has("audience/{audience}") { "page" } else { "audience" }
      expected = site.page(name, audience).map(text => model.reply(status, text))
      expect desk.send("{command} {name} {audience}")
        == (expected else "ERR missing no such {lacking}")
    }
  }
}

// ## Publishing

// Commits the release if the model allows that. Otherwise it's discarded, or kept to be mended.
fn Run.finish(edit self, who: Size) {
  draft = @draft(who)
  found = @check_preview(who, draft)
  if draft.can_be_expanded() {
    digest = @check_changes(draft)
    @check_digest(who, draft, digest)
    check_pages(edit @desk, "VIEW r", "OK", draft)
  }

  reply = @desk.commit("r")
  if found.is_empty() {
    expect reply == (["OK {@version() + 1}"] + @effects(who, draft)).join("\n")
    removed = @live.entries.keys().filter(id => not draft.entries.has(id))
    @commits.push(@releases[who].edits.keys() + removed)
    @live = draft
    @open(who)
  } else {
    expect reply == "ERR blocked {found[0]}"
    if @rng.below(4) > 0 {
      expect @desk.send("DISCARD r") == "OK"
      @open(who)
    }
  }

  @check_live()
}

fn Run.open(edit self, who: Size) {
  @releases[who] = ModelRelease { opened_in: @version() }
  @desk.draft("r", [])
}

fn Run.check_live(edit self) {
  status = "OK {@version()}"
  expect @desk.send("STALE") == ([status] + @live.stale()).join("\n")
  expect @desk.send("LIST") == ([status] + @live.entries.keys().sorted()).join("\n")
  check_pages(edit @desk, "READ", status, @live)
}

// Each turn goes to one of the two writers, at random.
fn Run.take_turns(edit self, count: Int, turn: fn(edit Run, Size)) {
  for _ in 0..count {
    who = @rng.below(2)
    @desk.writer = "writer-{who}"
    turn(edit self, who)
  }
}

// Publishes the first site, and then takes random steps.
fn play(seed: u64, first: Site, steps: Int, texts: Texts = :varied) -> Run {
  var run = Run { rng: random.new(seed), texts }
  for who in 0..2 {
    run.desk.writer = "writer-{who}"
    run.open(who)
  }

  for id, entry in first.entries { run.put(1, id, entry) }
  run.finish(1)
  run.take_turns(steps, (now, who) => {
    if now.rng.below(3) == 0 { now.finish(who) } else { now.make_an_edit(who) }
  })

  run
}

test "previews, commits, pages and stale marks all agree with the model" {
  set_time_limit(120s)
  run = play(u64(each(0..40)), each(Site {}, samples.full_site()), 400)

  // The run got far enough to have a site worth testing.
  expect run.live.entries.size >= 6
}

test "a long run agrees with the model, and meets every kind of line that it models" {
  set_time_limit(120s)
  expect play(40, samples.full_site(), 2_000).listed.keys().sorted()
    == ["bad-link", "broken-link", "cleared", "conflict", "cycle", "missing", "page", "stale"]
}

test "stale marks agree with the model, as snippets are written out, changed and changed back" {
  set_time_limit(120s)
  run = play(u64(each(0..12)), samples.full_site(), 1_000, :terse)
  expect run.listed.has("stale") and run.listed.has("cleared")
}

test "ticks agree with the model, as one writer keeps editing and the other keeps publishing" {
  set_time_limit(120s)
  var run = play(u64(each(0..8)), samples.full_site(), 60, :terse)
  run.take_turns(400, (now, who) => {
    now.make_an_edit(who)
    now.read_and_tick(who)
    if now.rng.below(if who == 0 { 15 } else { 2 }) == 0 { now.finish(who) }
  })

  expect run.old_ticks.keys().sorted() == ["kept", "listed again"]
}

test "old names agree with the model, as pages move, change, go and come back" {
  set_time_limit(120s)
  var run = play(u64(each(0..8)), samples.full_site(), 0, :with_moves), moves = Set<Text>()
  run.take_turns(600, (now, who) => {
    now.make_an_edit(who)
    if now.rng.below(4) == 0 { now.read_and_tick(who) }
    if now.rng.below(2) == 0 { now.finish(who) }
    for page in model.pages {
      if now.live.new_name(page) is some(name) { moves.add("{page} {name}") }
    }
  })

  expect run.listed.has("moved-twice") and moves.size >= 2
}

test "renames agree with the model, as both writers also edit the pages' translations" {
  set_time_limit(120s)
  var run = play(u64(each(0..8)), samples.full_site(), 20, :renamed)
  run.take_turns(600, (now, who) => {
    if now.rng.below(4) == 0 { now.rename(who) } else { now.make_an_edit(who) }
    if now.rng.below(2) == 0 { now.finish(who) }
  })

  expect ["conflict", "stale", "cleared"].all(kind => run.listed.has(kind))
}

// `stet test --for 5m` gives this one new seeds.
test "a run from any seed agrees with the model" (seed: u64) {
  set_time_limit(120s)
  _ = play(seed, samples.full_site(), 100, each(Texts.all))
}
