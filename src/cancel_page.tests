// A help center whose page `cancel` is to be renamed, for the tests of moved articles.

pub const phone = "phone.free.us.en"
pub const tv = "tv.gold.eu.de"

pub const headings: Text = "# Cancel\n" + `## Refunds {#refunds}`
pub const english: Text = "{headings}\n" + `{{if device=tv}}Press{{else}}Tap{{end}} Stop.`
pub const german: Text = "# Ende\n" + `## Erstattung {#refunds}`

pub const site: List<Text> = [
  "audience/{phone}",
  "audience/{tv}",
  "article/cancel\n{english}",
  "article/cancel@de\n{german}",
  "article/faq\nSee [[cancel#refunds]].",
]

// The item that moves one article to another.
pub fn move(old_name: Str, new_name: Str) -> Text { "article/{old_name}\n\{\{moved {new_name}}}" }

// The items that put the page and its translation under a new name, and move the old one there.
pub fn rename(old_name: Str, new_name: Str) -> List<Text> {
  ["article/{new_name}\n{english}", "article/{new_name}@de\n{german}", move(old_name, new_name)]
}
