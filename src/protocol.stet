// Parses a line into a request. README.md lists the commands.
import ./names { Name }
import ./rejection { Rejection }

pub type Request = sign_in(token: Text) | write(Write)

pub type Write = open(release: Name)

pub fn parse(line: [u8]) -> Request {
  text = line.utf8() else fail Rejection(:unknown, "there's no such command")
  match text.words().list() {
    ["AUTH", token] => :sign_in(token)
    ["OPEN", release] => :write(:open(parse_name(release)))
    [word, ..] if is_command(word) => fail Rejection(:bad, "wrong number of arguments")
    else => fail Rejection(:unknown, "there's no such command")
  }
}

fn is_command(word: Str) -> Bool { word is "AUTH" | "OPEN" }

fn parse_name(word: Str) -> Name {
  Name.of(word) else fail Rejection(:bad, "a name is 1 to 64 of a-z, 0-9 and -")
}
