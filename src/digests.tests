import ./desk { Desk }
import ./shorter_notice { on_phones, on_tvs }

test "a sentence that pages share is given once for each way that it reads" {
  var desk = shorter_notice.desk()
  stamp = desk.stamp("r")
  expect desk.send("CHANGES r {stamp}").count("\nchange ") == 8
  expect desk.send("DIGEST r {stamp}") == "OK end\n{on_phones}\n{on_tvs}"
}

test "a page that is added or removed is one passage, even with no lines" {
  var desk = shorter_notice.desk()
  desk.draft("other", ["article/e"])
  expect desk.send("REMOVE other article/c") == "OK"
  expect desk.digest("other") == """
    OK end
    passage 1 removed
    pages c
    audiences phone.gold.*.*
    -# C
    -Tap Cancel within 30 days.
    passage 2 removed
    pages c
    audiences tv.gold.*.*
    -# C
    -Press Cancel within 30 days.
    passage 3 added
    pages e
    audiences *.*.*.*
    """
}

test "passages are one wherever and however often they come, unless their kinds differ" {
  var desk = Desk {}
  desk.publish(["audience/tv.free.us.en", "article/a\nx\ny", "article/c\nz"])
  desk.draft("r", ["article/a\nnew\nx\nmore\ny\nnew", "article/b\nnew", "article/c\nz\nnew"])
  expect desk.digest("r") == """
    OK end
    passage 1 edited
    pages a c
    audiences *.*.*.*
    +new
    passage 2 edited
    pages a
    audiences *.*.*.*
    +more
    passage 3 added
    pages b
    audiences *.*.*.*
    +new
    """
}

test "a pattern speaks of the audiences that are declared live or in the release" {
  var desk = Desk {}
  desk.publish(["audience/tv.free.us.en", "article/a"])
  desk.draft("r", ["audience/car.free.us.de"])
  expect desk.send("REMOVE r audience/tv.free.us.en") == "OK"
  expect desk.digest("r") == """
    OK end
    passage 1 added
    pages a
    audiences car.*.*.de
    passage 2 removed
    pages a
    audiences tv.*.*.en
    """
}

test "a reply ends at 100 passages or 1 MiB, and each has its pages from the whole release" {
  (filler_size, batch_size) = each((0, 100), (15_000, 70))
  var desk = Desk {}
  desk.publish(["audience/tv.free.us.en"])
  desk.draft("r", [])
  for n in 101..=300 {
    for page in ["a{n}", "b{n}"] {
      expect desk.send("PUT r article/{page}\n{n}{"x".repeat(filler_size)}") == "OK"
    }
  }

  var cursor = desk.stamp("r"), number = 0
  while number < 200 {
    parts = desk.send("DIGEST r {cursor}").split_text("\npassage ").map(it => "{it}")
    expect parts.size - 1 == min(batch_size, 200 - number)
    for part in parts[1..] {
      number += 1
      expect part.starts_with("{number} added\npages a{number + 100} b{number + 100}\n")
    }

    cursor = parts[0].trim_prefix("OK ")
  }

  expect cursor == "end"
}

test "a cursor that is malformed or outdated is refused, and one past the end gives nothing" {
  var desk = shorter_notice.desk()
  stamp = desk.stamp("r")
  for cursor in ["1", "{stamp}/", "{stamp}/-1", "{stamp}/a/0", "{stamp}/{Int.max_value()}"] {
    expect desk.send("DIGEST r {cursor}").starts_with("ERR bad ")
  }

  expect desk.send("CHANGES r {stamp}/1") == "ERR bad bad cursor"
  expect desk.send("DIGEST r {stamp}/{each(2, 1 << 56)}") == "OK end"
  expect desk.send("PUT r snippet/unused") == "OK"
  expect desk.send("DIGEST r {stamp}/1").starts_with("ERR outdated ")
}

test "a page that can't be expanded blocks the digest, however late it comes" {
  var desk = shorter_notice.desk()
  for n in 0..150 { expect desk.send("PUT r article/n{n}\n{n}") == "OK" }
  for item in ["snippet/long\n" + "x".repeat(60_000), "article/z\n" + `{{> long}}`.repeat(5)] {
    expect desk.send("PUT r {item}") == "OK"
  }

  stamp = desk.stamp("r")
  expect desk.send("CHANGES r {stamp}").starts_with("OK ")
  expect desk.send("DIGEST r {stamp}") == "ERR blocked too-large z"
}
