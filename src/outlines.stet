// Finds a page's links and sections. It reads the expanded text, so it sees just what a reader
// does, however the snippets and conditions put that together.
import ./names { Name }

pub data Link { page: Name, section: Name? }

pub Link is Shown {
  fn text(self) -> Text {
    if @section is some(section) { "{@page}#{section}" } else { @page }
  }
}

// `bad_link` is the start of the first "[[" that doesn't begin a link.
pub data Outline { links: Set<Link> = Set(), sections: Set<Name> = Set(), bad_link: Text? = none }

pub fn Outline.of(article: Name, text: Str) -> Outline {
  var outline = Outline {}
  for line in text.split('\n') {
    if section_of(line) is some(section) { outline.sections.add(section) }
    var rest = line
    while rest.find_bytes("[[") is some(at) {
      rest = rest[at + 2..]
      if link_at_start(article, rest) is some(link) {
        outline.links.add(link)
      } else if outline.bad_link is none {
        outline.bad_link = "[[{rest.cut(' ').0.first_bytes(40)}"
      }
    }
  }

  outline
}

// A page that is hidden has none.
pub fn Outline.if_shown(article: Name, text: Text?) -> Outline? { Outline.of(article, try text) }

// A section starts at a heading such as "## Refunds {#refunds}".
fn section_of(line: Str) -> Name? {
  if not line.starts_with("#") { return none }
  (heading, name) = (try line.trim_end().strip_suffix("}")).cut_last('#')
  if heading.ends_with(`{`) { Name.of(try name) } else { none }
}

// Reads what follows "[[", which is "page#section|label]]". One of the page and the section may be
// left out, and so may the label.
fn link_at_start(article: Name, rest: Str) -> Link? {
  (inside, after) = rest.cut_text("[[").0.cut_text("]]")
  if after is none { return none }
  (page, section) = inside.cut('|').0.cut('#')
  wanted = section else return Link { page: try Name.of(page), section: none }
  Link {
    page: if page.is_empty() { article } else { try Name.of(page) },
    section: try Name.of(wanted),
  }
}
