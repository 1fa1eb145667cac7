// Lets a test send requests to a State, with no network and no disk.
import ./commands
import ./digests
import ./protocol
import ./releases { ReleaseId }
import ./review
import ./state { State }
import ./wire

pub type Desk { pub state: State = State(), pub writer: Text = "ann" }

// Any lines after the request's first are its text. Returns the reply without its closing dot.
pub fn Desk.send(edit self, request: Str) -> Text {
  (line, rest) = request.cut('\n')
  text: Text = if rest is some(lines) { "{lines}\n" } else { "" }
  var draft = copy @state
  reply = respond(edit draft, @writer, line, text) catch rejection {
    return wire.refusal(rejection).trim_suffix("\n.\n")
  }

  @state = draft
  reply.trim_suffix("\n.\n")
}

fn respond(edit state: State, writer: Str, line: Str, text: Str) -> Text {
  match protocol.parse(line, text) {
    :read(page, audience) => commands.read_page(state, page, audience)
    :sign_in(_) => panic("set the desk's writer instead")
    :query(request) => commands.query(state, writer, request)
    :write(request) => commands.write(edit state, writer, request)
    :tick(name, previewed, first, last) => {
      selection = digests.select(state, ReleaseId { writer, name }, previewed, first, last)
      commands.tick(edit state, selection)
    }
    :commit(name, previewed) => {
      approval = review.approve(state, ReleaseId { writer, name }, previewed)
      commands.commit(edit state, approval)
    }
  }
}

// Opens a release and puts items in it. Each is an id, and then the lines of its text.
pub fn Desk.draft(edit self, release: Str, items: [Text]) {
  expect @send("OPEN {release}") == "OK"
  for item in items { expect @send("PUT {release} {item}") == "OK" }
}

// The lines of a release's preview, after its status line.
pub fn Desk.preview(edit self, release: Str) -> Text {
  reply = @send("PREVIEW {release}")
  expect reply.starts_with("OK ")
  reply.cut('\n').1 else ""
}

pub fn Desk.stamp(edit self, release: Str) -> Text {
  @send("PREVIEW {release}").words().get(1) else panic("a preview has a stamp")
}

// The first reply to DIGEST, with the current stamp.
pub fn Desk.digest(edit self, release: Str) -> Text {
  stamp = @stamp(release)
  @send("DIGEST {release} {stamp}")
}

// `numbers` is FIRST, or FIRST and LAST.
pub fn Desk.tick(edit self, release: Str, numbers: Str) -> Text {
  stamp = @stamp(release)
  @send("TICK {release} {stamp} {numbers}")
}

pub fn Desk.commit(edit self, release: Str) -> Text {
  stamp = @stamp(release)
  @send("COMMIT {release} {stamp}")
}

pub fn Desk.publish(edit self, items: [Text]) {
  @draft("setup", items)
  expect @commit("setup").starts_with("OK ")
}

// Bo sends these requests about his own release "r", and commits it, or discards it if he can't.
// Returns whether nothing was refused.
pub fn Desk.publish_as_bo(edit self, requests: [Text]) -> Bool {
  writer = replace(edit @writer, "bo")
  @draft("r", [])
  replies = requests.map(request => @send(request))
  is_committed = @commit("r").starts_with("OK ")
  if not is_committed { expect @send("DISCARD r") == "OK" }
  @writer = writer
  is_committed and replies.all(reply => reply == "OK")
}
