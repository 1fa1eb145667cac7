// Handles one connection. A write gets its reply only once it's on disk, and a read sees only
// what's on disk.
import cores
import error
import net
import tasks
import server/auth_throttle
import server/config
import server/listener
import server/rules
import ./commands
import ./digests
import ./items
import ./protocol
import ./rejection { Rejection }
import ./releases { ReleaseId }
import ./review
import ./state { database, State }
import ./wire

const max_command_size = 1_024

pub const options: listener.Options = listener.Options {
  idle_timeout: 10m,
  request_read_timeout: 2m,
  memory_per_connection: 512 << 10,  // A reader holds a page and the reply that it's made into.

  // This is for a preview, which keeps an outline of every page that changes.
  limits: tasks.Limits { cpu: :per_slice(10s), memory: 4 << 30 },
}

// Serves readers' commands until the client signs in.
pub fn handle_connection(edit connection: listener.Connection, writers: config.Tokens) {
  var writer: Text? = none
  loop {
    connection.mark_idle()  // A shutdown doesn't wait for a connection that is between requests.
    reply = respond(edit connection, edit writer, writers) catch Rejection(rejection) {
      connection.send(wire.refusal(rejection))

      // The client may be guessing tokens or speaking another protocol, so its later lines mustn't
      // run as commands.
      if rejection.code is :unknown | :denied { return }
      continue
    }

    connection.send(reply)
  }
}

fn respond(
  edit connection: listener.Connection,
  edit writer: Text?,
  writers: config.Tokens,
) -> Text {
  line = connection.read_line(max_command_size)
  var text = List<u8>()
  if protocol.has_text(line) {
    _ = signed_in(writer)  // A stranger doesn't get to send one.
    text = wire.read_text(edit connection, items.max_text_size)
  }

  match protocol.parse(line, text) {
    :read(page, audience) => commands.read_page(database.state(), page, audience)
    :sign_in(token) => {
      name = sign_in(connection, token, writers)
      writer = name
      wire.ok(name)
    }
    :query(request) => {
      name = signed_in(writer)
      study(edit connection, state => commands.query(state, name, request))
    }
    :write(request) => {
      name = signed_in(writer)
      save(state => commands.write(edit state, name, request))
    }
    :tick(name, previewed, first, last) => {
      release = ReleaseId { writer: signed_in(writer), name }
      selection =
        study(edit connection, state => digests.select(state, release, previewed, first, last))
      save(state => commands.tick(edit state, selection))
    }
    :commit(name, previewed) => {
      release = ReleaseId { writer: signed_in(writer), name }
      approval = study(edit connection, state => review.approve(state, release, previewed))
      save(state => commands.commit(edit state, approval))
    }
  }
}

// Works on a snapshot, so that other connections can read and write however long this takes.
fn study<T: Copy + Owned>(
  edit connection: listener.Connection,
  work: pure fn(State) -> T fails Rejection,
) -> T {
  connection.flush()
  state = database.state()
  cores.compute(() => work(state)) else fail listener.EndReason.aborted
}

fn save(make_change: pure fn(edit State) -> Text fails Rejection) -> Text {
  database.change(
    rules.no_caller(),
    (state, _) => make_change(edit state),
  ) catch error.Error(failure) {
    fail unsaved(failure)
  }
}

fn sign_in(connection: listener.Connection, token: Str, writers: config.Tokens) -> Text {
  match auth_throttle.verify_token_text(connection.socket, token, writers) {
    :valid(name) => name
    :invalid => fail Rejection(:denied, "wrong token")
    :try_later => fail Rejection(:denied, "too many wrong tokens, so try later")
  }
}

fn signed_in(writer: Text?) -> Text { writer else fail Rejection(:denied, "send AUTH first") }

fn unsaved(failure: error.Error) -> Rejection {
  Log.line("can't save a change: {failure}")
  if failure.status is 413 | 507 { return Rejection(:full, "the store has no room for that") }
  Rejection(
    :down,
    if failure.had_no_effect() { "nothing was saved" } else { "it may have been saved" },
  )
}

pub fn send_goodbye(socket: net.Conn, reason: listener.EndReason) {
  rejection = match reason {
    :full => Rejection(:full, "the server is busy")
    :too_long => Rejection(:bad, "the line is too long")
    :draining | :idle | :stopped(_) | :closed | :aborted => return
  }

  _ = Net.write(socket, wire.refusal(rejection))
}
