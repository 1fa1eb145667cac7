// These tests run the real main on a simulated network, disk and clock.
import tasks
import server/scenarios { power_loss, start, write_bytes, write_bytes_until }

with scenarios

fn with_server(scenario: fn()) {
  writers = "WRITERS=ann:ann-0123456789abcdef,bo:bo-0123456789abcdef"
  scenarios.run(main, settings: ["--listen", "127.0.0.1:8090", writers], scenario)
}

// Sends a request on the named connection, which stays open. Returns the reply without its closing
// dot, or "" if no whole reply came.
fn send(connection: Str, request: Str) -> Text {
  reply = write_bytes_until(connection, "{request}\n", 10s, it => it.bytes().ends_with("\n.\n"))
  reply.bytes().utf8_lossy().strip_suffix("\n.\n") else ""
}

fn sign_in(connection: Str, writer: Str) {
  expect send(connection, "AUTH {writer}-0123456789abcdef") == "OK {writer}"
}

test "a stranger's or a mistaken line closes the connection, and later lines aren't run" {
  with_server(() => {
    (line, refusal) = each(
      ("HELLO", "unknown there's no such command"),
      ("OPEN spring", "denied send AUTH first"),
      ("AUTH guess", "denied wrong token"),
      ("x".repeat(2_000), "bad the line is too long"),
    )
    reply = write_bytes("stranger", "{line}\nAUTH ann-0123456789abcdef\n", 1s)
    expect reply.bytes() == "ERR {refusal}\n.\n"
    expect reply.is_closed()
  })
}

test "each writer has releases of their own, which survive a power failure" {
  with_server(() => {
    sign_in("before", "ann")
    expect send("before", "OPEN spring") == "OK"
    expect send("before", "OPEN Spring").starts_with("ERR bad ")

    power_loss()
    start([])
    for writer in ["ann", "bo"] { sign_in(writer, writer) }
    expect send("ann", "OPEN spring") == "ERR exists you already have that release"
    expect send("bo", "OPEN spring") == "OK"
  })
}

test "when two connections open one release at once, only one succeeds" {
  with_server(() => {
    for connection in ["a", "b"] { sign_in(connection, "ann") }
    replies = simulate(only: [], () => tasks.map(["a", "b"], it => send(it, "OPEN spring")))
    expect replies.sorted() == ["ERR exists you already have that release", "OK"]
  })
}

test "a text that is refused is read to its end, and none of it runs as a command" {
  with_server(() => {
    sign_in("ann", "ann")
    expect send("ann", "OPEN r") == "OK"
    expect send("ann", "PUT r\nDISCARD r\n.") == "ERR bad wrong number of arguments"

    largest = "{"x".repeat(1_023)}\n".repeat(64)
    expect send("ann", "PUT r article/a\n{largest}.") == "OK"
    expect send("ann", "PUT r article/b\n{largest}\nDISCARD r\n.").starts_with("ERR full ")
    expect send("ann", "EDITS r") == "OK\nput article/a"
  })
}
