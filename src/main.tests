// These tests run the real main on a simulated network, disk and clock.
import tasks
import server/scenarios {
  close, power_loss, set_disk_fault, start, wait, write_bytes, write_bytes_until,
}
import ./cancel_page { german, headings, move, phone, rename, tv }
import ./shorter_notice { on_phones, on_tvs }

with scenarios

fn with_server(scenario: fn()) {
  writers = "WRITERS=ann:ann-0123456789abcdef,bo:bo-0123456789abcdef"
  scenarios.run(main, settings: ["--listen", "127.0.0.1:8090", writers], scenario)
}

// Sends a request on the named connection, which stays open. Returns the reply without its closing
// dot, or "" if no whole reply came.
fn send(connection: Str, request: Str) -> Text {
  reply = write_bytes_until(connection, "{request}\n", 10s, it => it.bytes().ends_with("\n.\n"))
  reply.bytes().utf8_lossy().strip_suffix("\n.\n") else ""
}

fn sign_in(connection: Str, writer: Str) {
  expect send(connection, "AUTH {writer}-0123456789abcdef") == "OK {writer}"
}

// This and the next three work on the release "r", on a connection of its writer's name.
fn stamp_of(writer: Str) -> Text {
  send(writer, "PREVIEW r").words().get(1) else panic("a preview has a stamp")
}

// Signs in, makes the release and returns its stamp.
fn prepare(writer: Str, items: [Text]) -> Text {
  sign_in(writer, writer)
  expect send(writer, "OPEN r") == "OK"
  for item in items { expect send(writer, "PUT r {item}\n.") == "OK" }
  stamp_of(writer)
}

// Previews the release and commits it. Returns COMMIT's reply.
fn commit(writer: Str) -> Text { send(writer, "COMMIT r {stamp_of(writer)}") }

fn publish(writer: Str, items: [Text]) -> Text { send(writer, "COMMIT r {prepare(writer, items)}") }

// ## Connections

test "a stranger's or a mistaken line closes the connection, and later lines aren't run" {
  with_server(() => {
    (line, refusal) = each(
      ("HELLO", "unknown there's no such command"),
      ("OPEN spring", "denied send AUTH first"),
      ("AUTH guess", "denied wrong token"),
      ("x".repeat(2_000), "bad the line is too long"),
    )
    reply = write_bytes("stranger", "{line}\nAUTH ann-0123456789abcdef\n", 1s)
    expect reply.bytes() == "ERR {refusal}\n.\n"
    expect reply.is_closed()
  })
}

test "each writer has releases of their own, which survive a power failure" {
  with_server(() => {
    sign_in("before", "ann")
    expect send("before", "OPEN spring") == "OK"
    expect send("before", "OPEN Spring").starts_with("ERR bad ")

    power_loss()
    start([])
    for writer in ["ann", "bo"] { sign_in(writer, writer) }
    expect send("ann", "OPEN spring") == "ERR exists you already have that release"
    expect send("bo", "OPEN spring") == "OK"
  })
}

test "when two connections open one release at once, only one succeeds" {
  with_server(() => {
    for connection in ["a", "b"] { sign_in(connection, "ann") }
    replies = simulate(only: [], () => tasks.map(["a", "b"], it => send(it, "OPEN spring")))
    expect replies.sorted() == ["ERR exists you already have that release", "OK"]
  })
}

test "a text that is refused is read to its end, and none of it runs as a command" {
  with_server(() => {
    sign_in("ann", "ann")
    expect send("ann", "OPEN r") == "OK"
    expect send("ann", "PUT r\nDISCARD r\n.") == "ERR bad wrong number of arguments"

    largest = "{"x".repeat(1_023)}\n".repeat(64)
    expect send("ann", "PUT r article/a\n{largest}.") == "OK"
    expect send("ann", "PUT r article/b\n{largest}\nDISCARD r\n.").starts_with("ERR full ")
    expect send("ann", "EDITS r") == "OK\nput article/a"
  })
}

test "a text's size counts a mark that is dropped, and one that isn't UTF-8 is refused" {
  with_server(() => {
    _ = prepare("ann", [])
    lines = "{"x".repeat(1_023)}\n".repeat(64)
    expect send("ann", "PUT r article/a\n\u{feff}{lines}.")
      == "ERR full a text may have 65536 bytes"
    expect send("ann", "PUT r article/b\n\u{feff}{lines[3..]}.") == "OK"
    expect write_bytes("ann", concat(["PUT r article/c\n", [0xff], "\n.\n"]), 1s).bytes()
      == "ERR bad the text isn't UTF-8\n.\n"
    expect send("ann", "EDITS r") == "OK\nput article/b"
  })
}

test "a text that takes two minutes to arrive closes the connection, with no reply and no edit" {
  with_server(() => {
    _ = prepare("ann", [])
    for n in 0..12 {
      reply = write_bytes("ann", if n == 0 { "PUT r article/a\n" } else { "More\n" }, 9_900ms)
      expect reply.bytes().is_empty() and not reply.is_closed()
    }

    last = write_bytes("ann", "More\n", 2s)
    expect last.bytes().is_empty() and last.is_closed()
    sign_in("after", "ann")
    expect send("after", "EDITS r") == "OK"
  })
}

test "the releases of a writer who has left stay, and go to whoever next has that name" {
  with_server(() => {
    sign_in("bo", "bo")
    expect send("bo", "OPEN kept") == "OK"

    start(["WRITERS=ann:ann-0123456789abcdef"])
    expect send("left", "AUTH bo-0123456789abcdef") == "ERR denied wrong token"
    sign_in("ann", "ann")
    expect send("ann", "RELEASES") == "OK"

    start(["WRITERS=ann:ann-0123456789abcdef,bo:new-0123456789abcdef"])
    expect send("newcomer", "AUTH new-0123456789abcdef") == "OK bo"
    expect send("newcomer", "RELEASES") == "OK\nkept"
  })
}

// ## Publishing

const reader = "audience/tv.free.us.en"

fn read_page(page: Str) -> Text { send("reader", "READ {page} tv.free.us.en") }

test "a reader needs no token, and gets lines that begin with a dot intact" {
  with_server(() => {
    stamp = prepare("ann", [reader, "article/a\n..\n\n..net\r"])
    expect read_page("a") == "ERR missing no such audience"
    expect send("ann", "COMMIT r {stamp}") == "OK 1\npage a 1"
    expect read_page("a") == "OK 1\n..\n\n..net"
  })
}

// Every command that names a release, for the release "r".
fn commands_on_release(stamp: Str) -> List<Text> {
  [
    "GET article/a r",
    "EDITS r",
    "PREVIEW r",
    "CHANGES r {stamp}",
    "DIGEST r {stamp}",
    "TICK r {stamp} 1",
    "UNTICK r",
    "VIEW r a tv.free.us.en",
    "PUT r article/a\nmine\n.",
    "AMEND r article/a@de\nmeins\n.",
    "REMOVE r article/a",
    "REVERT r article/a",
    "COMMIT r {stamp}",
    "DISCARD r",
  ]
}

test "only a connection that is signed in as its writer can reach a release" {
  with_server(() => {
    stamp = prepare("ann", [reader, "article/a\nsecret"])
    requests = commands_on_release(stamp)
    for n, request in requests + ["OPEN r", "RELEASES", "LIST", "STALE", "GET article/a"] {
      expect send("stranger-{n}", request) == "ERR denied send AUTH first"
    }

    sign_in("switched", "ann")
    sign_in("switched", "bo")
    for request in requests {
      expect send("switched", request) == "ERR missing you have no such release"
    }

    expect send("ann", "COMMIT r {stamp}") == "OK 1\npage a 1"
    expect read_page("a") == "OK 1\nsecret"
  })
}

test "whatever fails, a release goes live whole or not at all, and a confirmed one stays" {
  with_server(() => {
    site: List<Text> = [reader, "snippet/s\nold", "article/a\n" + `{{> s}}`, "article/b\nold"]
    expect publish("ann", site).starts_with("OK 1")
    stamp = prepare("ann", ["snippet/s\nnew", "article/b\nnew"])
    reply = simulate(() => send("ann", "COMMIT r {stamp}"))

    sign_in("after", "ann")
    kept_back: List<Text> = ["OK 1\nold", "OK 1\nold", "OK\nr"]
    published: List<Text> = ["OK 2\nnew", "OK 2\nnew", "OK"]

    // An unconfirmed commit may still be on its way to the disk, and land between two requests.
    var has_landed = reply.starts_with("OK")
    for at, seen in pages_and_releases() {
      has_landed = has_landed or seen == published[at]
      expect seen == if has_landed { published[at] } else { kept_back[at] }
    }

    wait(10s)
    settled = pages_and_releases()
    expect settled == published or (settled == kept_back and not has_landed)
  })
}

fn pages_and_releases() -> List<Text> {
  [read_page("a"), read_page("b"), send("after", "RELEASES")]
}

test "a commit whose writer has gone still goes live, and not before it's on disk" {
  with_server(() => {
    stamp = prepare("ann", [reader, "article/a\nnew", "article/b\nnew"])
    sign_in("after", "ann")
    set_disk_fault(:slow(2s))
    expect write_bytes("ann", "COMMIT r {stamp}\n", 100ms).bytes().is_empty()
    close("ann")
    expect read_page("a") == "ERR missing no such audience"

    wait(10s)
    expect pages_and_releases() == ["OK 1\nnew", "OK 1\nnew", "OK"]
  })
}

test "what later previews rely on survives a power failure" {
  with_server(() => {
    expect publish("ann", [
      reader,
      "snippet/s\nold",
      "snippet/s@de\nalt",
      "article/a\n" + `{{> s}}`,
      "article/b\n[[c]]",
      "article/c",
    ]).starts_with("OK 1\n")
    _ = prepare("bo", ["snippet/s\nbo's"])
    expect publish("ann", ["snippet/s\nnew"]).starts_with("OK 2\n")
    discarded = prepare("ann", ["article/d\npreviewed"])
    expect send("ann", "DISCARD r") == "OK"

    power_loss()
    start([])
    sign_in("after", "bo")
    expect send("after", "STALE") == "OK 2\nsnippet/s@de"
    expect send("after", "REMOVE r article/c") == "OK"
    expect send("after", "PREVIEW r") == """
      OK 2.3
      problem conflict snippet/s 2
      problem broken-link b c tv.free.us.en
      page a 1
      page c 1
      stale snippet/s@de
      """

    sign_in("after", "ann")
    for request in ["OPEN r", "PUT r article/d\nunseen\n."] {
      expect send("after", request) == "OK"
    }

    expect send("after", "COMMIT r {discarded}").starts_with("ERR outdated ")
  })
}

fn publish_refund_terms() {
  expect publish("ann", [
    "audience/tv.free.eu.en",
    "audience/tv.free.eu.de",
    "snippet/days\n14 days",
    "snippet/refund\n" + `Refunds take {{> days}}.`,
    "article/cancel\n" + `{{> refund}}`,
    "article/cancel@de\nErstattung in 14 Tagen.",
  ]) == "OK 1\npage cancel 2"
}

test "a mark, and the snippets that a translation was made from, survive a power failure" {
  with_server(() => {
    publish_refund_terms()
    expect publish("ann", ["snippet/days\n30 days"])
      == "OK 2\npage cancel 1\nstale article/cancel@de"

    power_loss()
    start([])
    third = prepare("bo", ["snippet/days\n14 days"])
    expect send("bo", "STALE") == "OK 2\narticle/cancel@de"
    expect send("bo", "COMMIT r {third}") == "OK 3\npage cancel 1\ncleared article/cancel@de"
    expect send("bo", "STALE") == "OK 3"
  })
}

test "an amendment that is refused is read to its end, and the connection stays open" {
  with_server(() => {
    publish_refund_terms()
    _ = prepare("ann", [])
    for (line, refusal) in [
      ("r", "bad wrong number of arguments"),
      ("r article/cancel", "bad only a translation can be amended"),
      ("r article/cancel@de 2", "bad there's no version 2 yet"),
      ("r article/cancel@fr", "missing no such translation"),
    ] {
      expect send("ann", "AMEND {line}\nDISCARD r\n.") == "ERR {refusal}"
    }

    too_long = "{"x".repeat(1_023)}\n".repeat(65)
    expect send("ann", "AMEND r article/cancel@de\n{too_long}.").starts_with("ERR full ")
    expect send("ann", "REMOVE r article/cancel") == "OK"
    expect send("ann", "AMEND r article/cancel@de\nDISCARD r\n.")
      == "ERR missing no such translation"
    expect send("ann", "EDITS r") == "OK\nremove article/cancel"
  })
}

test "an amendment that races with a snippet's commit never hides that it's stale" {
  with_server(() => {
    publish_refund_terms()
    _ = prepare("ann", [])
    stamp = prepare("bo", ["snippet/days\n30 days"])
    (committed, amend) = simulate(
      only: [],
      () => tasks.all(
        () => send("bo", "COMMIT r {stamp}"),
        () => send("ann", "AMEND r article/cancel@de\nErstattung in 14 Tagen!\n."),
      ),
    )
    expect committed.starts_with("OK 2\n") and amend == "OK"
    expect send("ann", "PREVIEW r").ends_with("\npage cancel 1\nstale article/cancel@de")
  })
}

test "when two writers commit at once, one is told to preview again" {
  with_server(() => {
    commits =
      ["ann", "bo"].map(writer => (writer, prepare(writer, [reader, "article/a\n{writer}"])))
    replies = simulate(
      only: [],
      () => tasks.map(commits, ((writer, stamp)) => send(writer, "COMMIT r {stamp}")),
    )
    expect replies.sorted()
      == ["ERR outdated something has changed, so preview again", "OK 1\npage a 1"]
    expect read_page("a") == if replies[0].starts_with("OK") { "OK 1\nann" } else { "OK 1\nbo" }
  })
}

test "an edit that races with a commit is never published unseen, and never lost" {
  with_server(() => {
    stamp = prepare("ann", [reader, "article/a\npreviewed"])
    sign_in("other", "ann")
    (committed, put) = simulate(
      only: [],
      () => tasks.all(
        () => send("ann", "COMMIT r {stamp}"),
        () => send("other", "PUT r article/a\nunseen\n."),
      ),
    )
    if put == "OK" {
      expect committed.starts_with("ERR outdated ") and read_page("a").starts_with("ERR missing ")
    } else {
      expect put.starts_with("ERR missing ") and read_page("a") == "OK 1\npreviewed"
    }
  })
}

test "a commit that finds the disk full publishes nothing, and can be sent again" {
  with_server(() => {
    stamp = prepare("ann", [reader, "article/a\nHello"])
    set_disk_fault(:full)
    expect send("ann", "COMMIT r {stamp}") == "ERR full the store has no room for that"
    expect read_page("a") == "ERR missing no such audience"

    set_disk_fault(:ok)
    expect send("ann", "COMMIT r {stamp}") == "OK 1\npage a 1"
  })
}

// ## Ticks

// Returns the stamp of Ann's release.
fn prepare_shorter_notice() -> Text {
  expect publish("ann", shorter_notice.site).starts_with("OK 1\n")
  prepare("ann", ["snippet/days\n14 days"])
}

test "ticks, and their removal, survive a power failure" {
  with_server(() => {
    stamp = prepare_shorter_notice()
    expect send("ann", "TICK r {stamp} 1") == "OK"

    power_loss()
    start([])
    sign_in("second", "ann")
    expect send("second", "DIGEST r {stamp}") == "OK end\n{on_tvs}"
    expect send("second", "UNTICK r") == "OK"

    power_loss()
    start([])
    sign_in("third", "ann")
    expect send("third", "DIGEST r {stamp}") == "OK end\n{on_phones}\n{on_tvs}"
    expect send("third", "TICK r {stamp} 1") == "OK"
    expect send("third", "COMMIT r {stamp}").starts_with("OK 2\n")
  })
}

test "whatever fails, a TICK ticks all of its passages or none, and a confirmed one stays" {
  with_server(() => {
    stamp = prepare_shorter_notice()
    reply = simulate(() => send("ann", "TICK r {stamp} 1 2"))

    wait(10s)
    sign_in("after", "ann")
    digest = send("after", "DIGEST r {stamp}")
    expect digest == "OK end" or (reply != "OK" and digest == "OK end\n{on_phones}\n{on_tvs}")
  })
}

test "when two connections tick at once, both ticks are kept" {
  with_server(() => {
    stamp = prepare_shorter_notice()
    for connection in ["1", "2"] { sign_in(connection, "ann") }
    replies = simulate(only: [], () => tasks.map(["1", "2"], n => send(n, "TICK r {stamp} {n}")))
    expect replies == ["OK", "OK"]
    expect send("ann", "DIGEST r {stamp}") == "OK end"
  })
}

test "a tick that races with a commit never hides the audience that it brings" {
  with_server(() => {
    stamp = prepare_shorter_notice()
    theirs = prepare("bo", ["audience/tv.gold.eu.en"])
    (committed, tick) = simulate(
      only: [],
      () => tasks.all(
        () => send("bo", "COMMIT r {theirs}"),
        () => send("ann", "TICK r {stamp} 1 2"),
      ),
    )
    expect committed.starts_with("OK 2\n") and (tick == "OK" or tick.starts_with("ERR outdated "))
    on_us_phones = on_phones.replace(".*.*\n", ".us.*\n")
    expect send("ann", "DIGEST r 2.{stamp.trim_prefix("1.")}")
      == if tick == "OK" { "OK end\n{on_tvs}" } else { "OK end\n{on_us_phones}\n{on_tvs}" }
  })
}

test "a tick that races with a discard never reaches the next release of that name" {
  with_server(() => {
    stamp = prepare_shorter_notice()
    sign_in("other", "ann")
    _ = simulate(
      only: [],
      () => tasks.all(
        () => send("ann", "TICK r {stamp} 1 2"),
        () => ["DISCARD r", "OPEN r"].map(request => send("other", request)),
      ),
    )
    expect send("ann", "PUT r snippet/days\n14 days\n.") == "OK"
    expect send("ann", "DIGEST r {stamp_of("ann")}") == "OK end\n{on_phones}\n{on_tvs}"
  })
}

// ## Renames

test "an old name, and what later previews need to know of it, survive a power failure" {
  with_server(() => {
    expect publish("ann", cancel_page.site).starts_with("OK ")
    _ = prepare("ann", rename("cancel", "end-plan"))
    expect send("ann", "REMOVE r article/cancel@de") == "OK"
    expect commit("ann") == "OK 2\npage end-plan 2"

    power_loss()
    start([])
    for name in ["cancel", "end-plan"] {
      expect send("reader", "READ {name} {phone}") == "OK 2\n{headings}\nTap Stop."
      expect send("reader", "READ {name} {tv}") == "OK 2\n{german}"
    }

    expect publish("bo", [move("end-plan", "faq")]) == "ERR blocked moved-twice cancel end-plan"
  })
}

test "two moves that are each fine can't make a double move, even if they're committed at once" {
  with_server(() => {
    expect publish("ann", [reader, "article/a\nA", "article/b\nB", "article/c\nC"])
      .starts_with("OK ")
    commits = [("ann", prepare("ann", [move("a", "b")])), ("bo", prepare("bo", [move("b", "c")]))]
    replies = simulate(
      only: [],
      () => tasks.map(commits, ((writer, stamp)) => send(writer, "COMMIT r {stamp}")),
    )
    expect replies.count(reply => reply.starts_with("ERR outdated ")) == 1

    (loser, pages) = if replies[0].starts_with("OK") { ("bo", "BBC") } else { ("ann", "ACC") }
    expect send(loser, "PREVIEW r").ends_with("\nproblem moved-twice a b")
    for at, page in ["a", "b", "c"] { expect read_page(page) == "OK 2\n{pages[at..at + 1]}" }
  })
}

test "a mark that is carried to a new name survives a power failure" {
  with_server(() => {
    expect publish("ann", [reader, "article/cancel\n14 days", "article/cancel@de\n14 Tage"])
      .starts_with("OK ")
    expect publish("ann", ["article/cancel\n30 days"]).starts_with("OK ")
    _ = prepare("ann", ["article/end-plan\n30 days", move("cancel", "end-plan")])
    for request in ["REMOVE r article/cancel@de", "AMEND r article/end-plan@de\n14 Tage\n."] {
      expect send("ann", request) == "OK"
    }

    expect commit("ann") == "OK 3\npage end-plan 1\nstale article/end-plan@de"

    power_loss()
    start([])
    sign_in("after", "bo")
    expect send("after", "STALE") == "OK 3\narticle/end-plan@de"
  })
}

fn restart_and_sign_in(writer: Str) {
  close(writer)
  start([])
  sign_in(writer, writer)
}

test "a rename that was drafted before a restart carries the snippets that were written out" {
  with_server(() => {
    text = `Within {{> days}}.`
    releases: List<List<Text>> = [
      ["audience/{phone}", "audience/{tv}"],
      ["snippet/days\n14 days", "article/cancel\n{text}", "article/cancel@de\nIn 14 Tagen."],
      ["snippet/days\n30 days"],
    ]
    for items in releases { expect publish("ann", items).starts_with("OK ") }
    _ = prepare("ann", ["article/end-plan\n{text}", move("cancel", "end-plan")])

    restart_and_sign_in("ann")
    for request in ["AMEND r article/end-plan@de\nIn 14 Tagen.\n.", "REMOVE r article/cancel@de"] {
      expect send("ann", request) == "OK"
    }

    expect commit("ann") == "OK 4\npage end-plan 2\nstale article/end-plan@de"
    expect publish("ann", ["snippet/days\n14 days"])
      == "OK 5\npage cancel 1\npage end-plan 1\ncleared article/end-plan@de"
  })
}

test "amending again keeps a wording that was carried over a removed translation, after a restart" {
  with_server(() => {
    has_leftover = each(true, false)
    var releases: List<List<Text>> = [
      ["audience/{phone}", "audience/{tv}"],
      ["article/cancel\n14 days", "article/cancel@de\n14 Tage"],
      ["article/cancel\n30 days"],
    ]
    if has_leftover {
      releases.push(["article/end-plan\nOld", "article/end-plan@de\nAlt"])
    }

    for items in releases { expect publish("ann", items).starts_with("OK ") }
    _ = prepare("ann", ["article/end-plan\n30 days", move("cancel", "end-plan")])
    if has_leftover { expect send("ann", "REMOVE r article/end-plan@de") == "OK" }
    expect send("ann", "AMEND r article/end-plan@de\n14 Tage\n.") == "OK"
    version = if has_leftover { 5 } else { 4 }
    expect publish("bo", ["article/cancel@de\n30 Tage"]).starts_with("OK {version}\n")

    restart_and_sign_in("ann")
    expect send("ann", "AMEND r article/end-plan@de\n30 Tage\n.") == "OK"
    expect send("ann", "REMOVE r article/cancel@de {version}") == "OK"
    expect send("ann", "PREVIEW r").cut('\n').1
      == if has_leftover { "page end-plan 2\nstale article/end-plan@de" } else { "page end-plan 2" }
  })
}

test "a rename that races with a correction never undoes it" {
  with_server(() => {
    expect publish("ann", cancel_page.site).starts_with("OK ")
    commits = [
      ("ann", prepare("ann", rename("cancel", "end-plan"))),
      ("bo", prepare("bo", ["article/cancel@de\n{german}\nRichtig"])),
    ]
    replies = simulate(
      only: [],
      () => tasks.map(commits, ((writer, stamp)) => send(writer, "COMMIT r {stamp}")),
    )
    expect replies.count(reply => reply.starts_with("ERR outdated ")) == 1
    if replies[1].starts_with("OK") {
      expect send("ann", "PREVIEW r").contains("\nproblem conflict article/cancel@de 2\n")
      expect send("reader", "READ cancel {tv}") == "OK 2\n{german}\nRichtig"
    }
  })
}
