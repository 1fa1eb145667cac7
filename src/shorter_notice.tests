// A small site, on which Ann's release "r" shortens the notice in a sentence that three pages
// share.
import ./desk { Desk }

pub const site: List<Text> = [
  "audience/phone.free.us.en",
  "audience/phone.gold.us.en",
  "audience/tv.free.us.en",
  "audience/tv.gold.us.en",
  "snippet/days\n30 days",
  "snippet/cancel\n" + `{{if device=tv}}Press{{else}}Tap{{end}} Cancel within {{> days}}.`,
  "article/a\n# A\n" + `{{if plan=gold}}Gold{{else}}Free{{end}}` + "\n" + `{{> cancel}}`,
  "article/b\n# B\n" + `{{> cancel}}`,
  "article/c\n" + `{{only plan=gold}}` + "\n# C\n" + `{{> cancel}}`,
]

pub fn desk() -> Desk {
  var result = Desk {}
  result.publish(site)
  result.draft("r", ["snippet/days\n14 days"])
  result
}

// The two passages of its digest.
pub const on_phones = """
  passage 1 edited
  pages a b
  audiences phone.*.*.*
  pages c
  audiences phone.gold.*.*
  -Tap Cancel within 30 days.
  +Tap Cancel within 14 days.
  """

pub const on_tvs = """
  passage 2 edited
  pages a b
  audiences tv.*.*.*
  pages c
  audiences tv.gold.*.*
  -Press Cancel within 30 days.
  +Press Cancel within 14 days.
  """
