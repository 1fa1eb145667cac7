// Runs the built server at full size, for what a simulation can't show: 1,000 audiences, a release
// of 5,000 edits, the largest page, a digest and its ticks, readers during a commit, and a
// restart.
//
// This starts in an empty folder, with the program's path in PROGRAM and a free port in PORT.
import tasks
import server/listener
import ./client { as_writer, ask, check, draft, publish, stamp_of, with_client, with_server }
import ./sites { footer, varied_audiences }

const article_count = 5_000

fn build_site(edit writer: listener.Connection) {
  _ = publish(edit writer, varied_audiences() + [footer("Quit")])

  prose = "{"word ".repeat(15)}\n".repeat(40)
  articles = List.filled_by(article_count, n => {
    links = List.filled_by(10, step => "[[a{(n + step) % article_count}#top]]").join(" ")
    ("article/a{n}", `# Title {#top}` + "\n{prose}{links}\n" + `{{> footer}}`)
  })

  if publish(edit writer, articles) != article_count { panic("not every article was added") }
}

// The page is nearly 256 KiB, and no two audiences see the same text.
fn publish_largest_page(edit writer: listener.Connection) {
  var source = `{{> filler}}`.repeat(4)
  for attribute in ["device", "plan", "region", "language"] {
    for n in 0..10 {
      source.add("\{\{if {attribute}={attribute[..1]}{n}}}{n}\{\{end}}")
    }
  }

  filler = "{"x".repeat(63)}\n".repeat(1_010)
  if publish(edit writer, [("snippet/filler", filler), ("article/large", source)]) != 1 {
    panic("the largest page wasn't added")
  }
}

// Reads pages until version 3 is live. Every page has to match the version that it comes with.
fn read_through_commit(edit reader: listener.Connection) {
  for n in 0..100_000 {
    lines = ask(edit reader, "READ a{n * 37 % article_count} d0.p0.r0.l0")
    is_new = lines[0] == "OK 3"
    if lines.last() != if is_new { "Press Cancel" } else { "Press Quit" } {
      panic("a page is out of step")
    }

    if is_new { return }
    _ = tasks.sleep(5ms)
  }

  panic("the commit never went live")
}

// Opens a release that changes the footer's sentence, and ticks its two passages.
fn tick_footer(edit writer: listener.Connection) {
  draft(edit writer, "read", [footer("Leave")])
  stamp = stamp_of(edit writer, "read")
  names = "pages {List.filled_by(article_count, n => "a{n}").sorted().join(" ")}"
  check(
    edit writer,
    "DIGEST read {stamp}",
    [
      "OK end",
      "passage 1 edited\n{names}\naudiences d0.*.*.*\n-Press Cancel\n+Press Leave",
      "passage 2 edited\n{names}\naudiences d1,d2,d3,d4.*.*.*\n-Tap Cancel\n+Tap Leave",
    ].join("\n"),
  )
  _ = ask(edit writer, "TICK read {stamp} 1 2")
}

// Ticks as many passages as there are articles, each of which every audience sees.
fn tick_rewrite(edit writer: listener.Connection) {
  draft(edit writer, "rewrite", List.filled_by(article_count, n => {
    ("article/a{n}", "Moved to {n}.\n" + `{{> footer}}`)
  }))

  stamp = stamp_of(edit writer, "rewrite")
  _ = ask(edit writer, "TICK rewrite {stamp} 1 {article_count}")
}

fn check_all_ticked(edit writer: listener.Connection) {
  for release in ["read", "rewrite"] {
    stamp = stamp_of(edit writer, release)
    check(edit writer, "DIGEST {release} {stamp}", "OK end")
  }
}

fn change_footer(edit writer: listener.Connection) {
  if publish(edit writer, [footer("Cancel")]) != article_count { panic("not every page changed") }
}

fn main() {
  port = client.free_port()
  with_server(port, () => {
    as_writer(port, build_site)
    _ = tasks.map_index(21, n => {
      if n == 0 { as_writer(port, change_footer) } else { with_client(port, read_through_commit) }
    })

    as_writer(port, tick_footer)
    as_writer(port, tick_rewrite)
  })

  with_server(port, () => {
    with_client(port, read_through_commit)
    as_writer(port, publish_largest_page)
    as_writer(port, check_all_ticked)
  })
}
