import random { Rng }

// The diff library goes by indentation and by blank lines.
const indents: List<Text> = ["", "", "  ", "\t", "    ", " ", "# "]

// `count` lines, of at most `kinds` different ones that aren't blank.
fn some_lines(edit rng: Rng, count: Int, kinds: Int, word: Str) -> List<Text> {
  blank_odds = [2, 6, 1_000][rng.below(3)]
  var lines = List<Text>()
  for _ in 0..count {
    n = rng.below(kinds)
    is_blank = rng.below(blank_odds) == 0
    lines.push(
      if is_blank { "{indents[n % 3]}\n" } else { "{indents[n % indents.size]}{word}{n}\n" }
    )
  }

  lines
}

// Lines that are to be the same in both texts. Some are like the ones that differ.
fn surroundings(edit rng: Rng, size: Int, kinds: Int) -> Text {
  var lines = List<Text>()
  for _ in 0..3 {
    (count, word) = (rng.below([3, size][rng.below(2)]), ["é", "è"][rng.below(2)])
    lines.append(some_lines(edit rng, count, kinds, word))
  }

  lines.join("")
}

// Each part of the texts has fewer than `size` lines.
fn some_change(edit rng: Rng, size: Int) -> (Text, Text) {
  kinds = [2, 4, 10, size, 1_000_000][rng.below(5)]
  (old_count, new_count) = (rng.below(size), rng.below(size))
  before = some_lines(edit rng, old_count, kinds, "é")
  var after = copy before
  match rng.below(4) {
    0 => after.reverse()
    1 => rng.shuffle(edit after)
    2 => after = before.first_items(new_count)
    else => after = some_lines(edit rng, new_count, kinds, "é")
  }

  (head, tail) = (surroundings(edit rng, size, kinds), surroundings(edit rng, size, kinds))
  (head + before.join("") + tail, head + after.join("") + tail)
}

// CHANGES compares whole texts, and a digest has to agree with it. The library works in another way
// once over 500 lines have changed.
test "a change's window has the same passages as its whole texts" {
  set_time_limit(120s)
  (size, count) = each((4, 20_000), (10, 10_000), (40, 2_000), (1_500, 40))
  var rng = random.new(1), cache = Cache(), narrowed = 0
  for _ in 0..count {
    (one, other) = some_change(edit rng, size)
    for (before, after) in [(one, other), (other, one)] {
      expect cache.passages(before, after) == passages.between(before, after)
    }

    if Window.of(one, other).before != one { narrowed += 1 }
  }

  expect narrowed > count / 2
}

test "a window reaches one anchor on each side, past blank lines and those that may slide" {
  expect Window.of("1\n2\n\nb\nb\nc\nb\n\n3\n4\n", "1\n2\n\nb\nb\nb\nc\nc\nb\n\n3\n4\n").before
    == "2\n\nb\nb\nc\nb\n\n3\n"
  expect Window.of("1\n2\nold\n3\n4\n", "1\n2\nnew\n3\n4\n")
    == Window { before: "2\nold\n3\n", after: "2\nnew\n3\n" }
}

test "a page that is added or removed keeps all of its lines" {
  (before, after): (Text?, Text?) = each((none, "a\nb\n"), ("a\nb\n", none))
  expect Window.of(before, after) == Window { before, after }
}

test "the cache starts again once it's full" {
  var cache = Cache()
  for n in 0..200 {
    line = "{n} {"x".repeat(200_000)}\n"
    expect cache.passages("", line) == [Passage { kind: :edited, added: line }]
    expect cache.known.keys().sum(window => window.after?.size else 0)
      <= max_cache_size / 2 + 200_010
  }
}
