// Applies a unified diff, so that tests can check one without the library that made it.

// Each hunk has to match `before` where its header says, and have as many lines as that says.
pub fn apply(before: Str, diff_lines: [Str]) -> Text {
  source = before.split_inclusive('\n').map(line => line.trim_suffix("\n"))
  var patched = List<Text>(), used = 0, hunk_ends = (0, 0)
  for line in diff_lines {
    if line.starts_with("@@ ") {
      expect (used, patched.size) == hunk_ends
      words = line.words().list()
      (old_span, new_span) = (span(words[1]), span(words[2]))
      for kept in source[used..old_span.0] { patched.push("{kept}\n") }
      used = old_span.0
      expect patched.size == new_span.0
      hunk_ends = (old_span.1, new_span.1)
      continue
    }

    expect line[0] is ' ' | '-' | '+'
    if line[0] != '-' { patched.push("{line[1..]}\n") }
    if line[0] != '+' {
      expect source[used] == line[1..]
      used += 1
    }
  }

  expect (used, patched.size) == hunk_ends
  for kept in source[used..] { patched.push("{kept}\n") }
  patched.join("")
}

// Reads a range such as "-3,2", and returns where it starts and ends, counting from 0.
fn span(word: Str) -> (Int, Int) {
  numbers = word[1..].split(',').map(it => it.to_int() else panic("a range has numbers"))
  count = numbers.get(1) else 1
  start = if count == 0 { numbers[0] } else { numbers[0] - 1 }
  (start, start + count)
}
