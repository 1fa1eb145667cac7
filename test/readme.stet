// Plays README.md's sessions, in order, against a new server. Every reply has to be as it's shown.
import server/listener
import ./client { with_client, with_server }

const readme: [u8] = embed "../README.md"

// A session is an indented block that begins with a line to type.
fn session_lines() -> List<Text> {
  paragraphs = readme.utf8_lossy().split_text("\n\n").map(it => "{it}")
  paragraphs
    .filter(it => it.starts_with("    > "))
    .flat_map(it => it.split('\n').map(line => "{line.trim_prefix("    ")}"))
}

fn play(edit newcomer: listener.Connection) {
  lines = session_lines()
  if lines.is_empty() { panic("README.md has no session") }
  for line in lines {
    if line.strip_prefix("> ") is some(typed) {
      newcomer.send("{typed}\n")
      continue
    }

    reply = newcomer.read_line(1 << 20).utf8_lossy()
    if reply != line { panic("README.md shows {line}, but the server sent {reply}") }
  }
}

fn main() {
  port = client.free_port()
  with_server(port, () => with_client(port, play))
}
