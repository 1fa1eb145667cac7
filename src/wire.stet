// How texts and replies are framed. Each ends with a line that holds only a dot, so any other line
// that begins with a dot gets a second one.
import server/listener
import ./rejection { Rejection }

// Reads to the closing dot even if the text is too long, so that none of it is taken for a command.
pub fn read_text(edit connection: listener.Connection, max_size: Size) -> List<u8> {
  var text = List<u8>()
  loop {
    line = connection.read_line(max_size)
    if line == "." { break }
    if text.size > max_size { continue }
    text.extend(line.strip_prefix(".") else line)
    text.push('\n')
  }

  if text.size > max_size { fail Rejection(:full, "a text may have {max_size} bytes") }
  text
}

pub fn ok(summary: Str = "", lines: [Text] = []) -> Text {
  frame(if summary.is_empty() { "OK" } else { "OK {summary}" }, lines)
}

// A reply whose data is a text of whole lines.
pub fn ok_text(summary: Str, text: Str) -> Text {
  ok(summary, text.split_inclusive('\n').map(line => "{line.trim_suffix("\n")}"))
}

pub fn refusal(rejection: Rejection) -> Text {
  frame("ERR {rejection.code.name} {rejection.detail}", [])
}

fn frame(status: Str, lines: [Text]) -> Text {
  var reply = "{status}\n"
  for line in lines {
    if line.starts_with(".") { reply.push('.') }
    reply.add("{line}\n")
  }

  reply.add(".\n")
  reply
}

expect ok() == "OK\n.\n"
expect ok("7", ["a", ".", "", ".b"]) == "OK 7\na\n..\n\n..b\n.\n"
