import ./items { Item }
import ./pages { Change }

fn audience(word: Str) -> Audience { Audience.parse(word) else panic("it's well formed") }

// Four audiences, of which the first `declared` are declared, and one article.
fn page_of(source: Str, declared: Size = 4) -> Page {
  everyone = ["tv.free", "tv.gold", "phone.free", "phone.gold"].map(it => audience("{it}.us.en"))
  var content = Content()
  for it in everyone[..declared] { content.set(:audience(it), Item { text: "" }) }
  content.set(:article("a"), Item { text: "{source}\n" })
  Edition(content, everyone).page("a")
}

test "audiences are grouped by the text that they see, however they came by it" {
  after = page_of(`{{if device=tv}}new{{else}}{{if plan=gold}}new{{else}}old{{end}}{{end}}`)
  expect pages.changes(page_of("old"), after)
    == [Change { before: "old\n", after: "new\n", audiences: [0, 1, 3] }]
}

test "audiences that arrive at one text from different ones have different changes" {
  expect pages.changes(page_of(`{{if device=tv}}press{{else}}tap{{end}}`), page_of("choose")) == [
    Change { before: "press\n", after: "choose\n", audiences: [0, 1] },
    Change { before: "tap\n", after: "choose\n", audiences: [2, 3] },
  ]
}

test "an edit that no declared audience would see is no change" {
  expect pages.changes(page_of("same"), page_of(`same{{if region=eu}} but{{end}}`)).is_empty()
}

test "a page goes when it's hidden, and comes when its audience is declared" {
  expect pages.changes(page_of("a", 3), page_of(`{{only plan=gold}}` + "\na")) == [
    Change { before: "a\n", after: none, audiences: [0, 2] },
    Change { before: none, after: "a\n", audiences: [3] },
  ]
}
