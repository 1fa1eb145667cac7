// Runs the built server at full size, for what a simulation can't show: 1,000 audiences, a release
// of 5,000 edits, the largest page, readers during a commit, and a restart.
//
// This starts in an empty folder, with the program's path in PROGRAM and a free port in PORT.
import exec
import net
import settings
import tasks
import server/listener

const token: Literal = "0123456789abcdef0123456789abcdef"
const article_count = 5_000

// Returns the reply's lines.
fn ask(edit client: listener.Connection, request: Str) -> List<Text> {
  client.send("{request}\n")
  var lines = List<Text>()
  loop {
    line = client.read_line(1 << 20).utf8_lossy()
    if line == "." { break }
    lines.push(line)
  }

  if not lines[0].starts_with("OK") { panic("refused: {lines[0]}") }
  lines
}

// Returns the number of changed pages.
fn publish(edit writer: listener.Connection, items: [(Text, Text)]) -> Int {
  _ = ask(edit writer, "OPEN r")
  for (id, text) in items { _ = ask(edit writer, "PUT r {id}\n{text}\n.") }
  stamp = ask(edit writer, "PREVIEW r")[0].trim_prefix("OK ")
  _ = ask(edit writer, "CHANGES r {stamp}")
  ask(edit writer, "COMMIT r {stamp}").count(line => line.starts_with("page "))
}

fn with_client(port: net.Port, use: fn(edit listener.Connection) fails listener.EndReason) {
  socket = net.connect("127.0.0.1", port)
  var client = listener.wrap_outgoing(socket.id(), 2m)
  use(edit client)
}

fn footer(word: Str) -> (Text, Text) {
  ("snippet/footer", `{{if device=d0}}Press{{else}}Tap{{end}} ` + word)
}

fn build_site(edit writer: listener.Connection) {
  audiences = List.filled_by(1_000, n => "d{n % 5}.p{n / 5 % 4}.r{n / 20 % 10}.l{n / 200}")
  _ = publish(edit writer, audiences.map(it => ("audience/{it}", "")) + [footer("Quit")])

  prose = "{"word ".repeat(15)}\n".repeat(40)
  articles = List.filled_by(article_count, n => {
    links = List.filled_by(10, step => "[[a{(n + step) % article_count}#top]]").join(" ")
    ("article/a{n}", `# Title {#top}` + "\n{prose}{links}\n" + `{{> footer}}`)
  })

  if publish(edit writer, articles) != article_count { panic("not every article was added") }
}

// The page is nearly 256 KiB, and no two audiences see the same text.
fn publish_largest_page(edit writer: listener.Connection) {
  var source = `{{> filler}}`.repeat(4)
  for attribute in ["device", "plan", "region", "language"] {
    for n in 0..10 {
      source.add("\{\{if {attribute}={attribute[..1]}{n}}}{n}\{\{end}}")
    }
  }

  filler = "{"x".repeat(63)}\n".repeat(1_010)
  if publish(edit writer, [("snippet/filler", filler), ("article/large", source)]) != 1 {
    panic("the largest page wasn't added")
  }
}

// Reads pages until version 3 is live. Every page has to match the version that it comes with.
fn read_through_commit(edit reader: listener.Connection) {
  for n in 0..100_000 {
    lines = ask(edit reader, "READ a{n * 37 % article_count} d0.p0.r0.l0")
    is_new = lines[0] == "OK 3"
    if lines.last() != if is_new { "Press Cancel" } else { "Press Quit" } {
      panic("a page is out of step")
    }

    if is_new { return }
    _ = tasks.sleep(5ms)
  }

  panic("the commit never went live")
}

fn with_server<E>(port: net.Port, use: fn() fails E) {
  program = Env.get("PROGRAM") else panic("PROGRAM isn't set")
  command = exec.any_program(program, ["--listen", "127.0.0.1:{port}"])
  writers = exec.EnvVar { name: "WRITERS", value: "ann:{token}" }
  :started(server) = exec.start(command, exec.Start {
    output: :pipe,
    error: :inherit,
    settings: [writers],
  }) else panic("the server didn't start")

  if Exec.stream(server, :output)?.next() is none { panic("the server didn't start") }
  use()
  if exec.stop(server, :term, 30s) is not :exited(0) { panic("the server didn't stop cleanly") }
}

fn as_writer(port: net.Port, use: fn(edit listener.Connection) fails listener.EndReason) {
  with_client(port, writer => {
    _ = ask(edit writer, "AUTH {token}")
    use(edit writer)
  })
}

fn change_footer(edit writer: listener.Connection) {
  if publish(edit writer, [footer("Cancel")]) != article_count { panic("not every page changed") }
}

fn main() {
  port = settings.port("PORT") else panic("PORT isn't set")
  with_server(port, () => {
    as_writer(port, build_site)
    _ = tasks.map_index(21, n => {
      if n == 0 { as_writer(port, change_footer) } else { with_client(port, read_through_commit) }
    })
  })

  with_server(port, () => {
    with_client(port, read_through_commit)
    as_writer(port, publish_largest_page)
  })
}
