// Lets a script start the built server and talk to it. Any refusal fails the script.
import exec
import net
import settings
import server/listener

// README.md signs in with this one too.
const token: Literal = "change-me-0123456789"

// An id and its text.
pub type Item = (Text, Text)

pub fn free_port() -> net.Port { settings.port("PORT") else panic("PORT isn't set") }

// Returns the reply's lines.
pub fn ask(edit client: listener.Connection, request: Str) -> List<Text> {
  client.send("{request}\n")
  var lines = List<Text>()
  loop {
    line = client.read_line(1 << 20).utf8_lossy()
    if line == "." { break }
    lines.push(line)
  }

  if not lines[0].starts_with("OK") { panic("refused: {lines[0]}") }
  lines
}

pub fn check(edit writer: listener.Connection, request: Str, expected: Str) {
  reply = ask(edit writer, request).join("\n")
  if reply != expected { panic("{request} gave: {reply}") }
}

pub fn stamp_of(edit writer: listener.Connection, release: Str) -> Text {
  ask(edit writer, "PREVIEW {release}")[0].trim_prefix("OK ")
}

// Opens a release, and puts the items in it.
pub fn draft(edit writer: listener.Connection, release: Str, items: [Item]) {
  _ = ask(edit writer, "OPEN {release}")
  for (id, text) in items { _ = ask(edit writer, "PUT {release} {id}\n{text}\n.") }
}

// Returns the number of changed pages.
pub fn publish(edit writer: listener.Connection, items: [Item]) -> Int {
  draft(edit writer, "r", items)
  stamp = stamp_of(edit writer, "r")
  _ = ask(edit writer, "CHANGES r {stamp}")
  ask(edit writer, "COMMIT r {stamp}").count(line => line.starts_with("page "))
}

pub fn with_client(port: net.Port, use: fn(edit listener.Connection) fails listener.EndReason) {
  socket = net.connect("127.0.0.1", port)
  var client = listener.wrap_outgoing(socket.id(), 2m)
  use(edit client)
}

// Runs the program in PROGRAM, with its data in the current folder. `memory` is all that it may
// use.
pub fn with_server<E>(port: net.Port, memory: Setting? = none, use: fn() fails E) {
  program = Env.get("PROGRAM") else panic("PROGRAM isn't set")
  command = exec.any_program(program, ["--listen", "127.0.0.1:{port}"])
  var variables: List<exec.EnvVar> = [exec.EnvVar { name: "WRITERS", value: "ann:{token}" }]
  if memory is some(value) { variables.push(exec.EnvVar { name: "STET_MEMORY", value }) }
  :started(server) = exec.start(command, exec.Start {
    output: :pipe,
    error: :inherit,
    settings: variables,
  }) else panic("the server didn't start")

  if Exec.stream(server, :output)?.next() is none { panic("the server didn't start") }
  use()
  if exec.stop(server, :term, 30s) is not :exited(0) { panic("the server didn't stop cleanly") }
}

pub fn as_writer(port: net.Port, use: fn(edit listener.Connection) fails listener.EndReason) {
  with_client(port, writer => {
    _ = ask(edit writer, "AUTH {token}")
    use(edit writer)
  })
}
