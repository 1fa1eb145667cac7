// How replies are framed: a status line, any lines of data, and a line that holds only a dot. A
// line of data that begins with a dot gets a second one.
import ./rejection { Rejection }

pub fn ok(summary: Str = "", lines: [Text] = []) -> Text {
  frame(if summary.is_empty() { "OK" } else { "OK {summary}" }, lines)
}

pub fn refusal(rejection: Rejection) -> Text {
  frame("ERR {rejection.code.name} {rejection.detail}", [])
}

fn frame(status: Str, lines: [Text]) -> Text {
  var reply = "{status}\n"
  for line in lines {
    if line.starts_with(".") { reply.push('.') }
    reply.add("{line}\n")
  }

  reply.add(".\n")
  reply
}

expect ok() == "OK\n.\n"
expect ok("7", ["a", ".", "", ".b"]) == "OK 7\na\n..\n\n..b\n.\n"
