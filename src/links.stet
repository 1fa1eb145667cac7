// Decides whether every audience can follow the links that it sees.
import ./editions { Edition }
import ./meaning
import ./names { Name }
import ./outlines { Link, Outline }
import ./pages { Page }

// A Page with an outline in place of each text.
pub type Outlines { pub readonly variants: List<Outline?>, pub readonly seen: List<Size> }
  claim every position in @seen { position < @variants.size }

pub spec fn Outlines.are_of(self, edition: Edition, article: Name) -> Bool {
  opaque
  @seen.size == edition.everyone.size and every at, audience in edition.everyone {
    identical(@variants[@seen[at]], meaning.outline(edition.content, article, audience))
  }
}

pub fn Outlines.of(article: Name, page: Page) -> Outlines {
  claim every edition: Edition {
    if edition.has_page(article, page) { result.are_of(edition, article) }
  }

  variants = page.texts.keys().map(text => Outline.if_shown(article, text))
  prove every at in 0..page.seen.size {
    identical(variants[page.seen[at]], Outline.if_shown(article, page.text_for(at)))
  }

  Outlines { variants, seen: page.seen }
}

pub spec fn Outlines.shows_link(self, audience: Int, link: Link) -> Bool {
  0 <= audience < @seen.size
    and @variants[@seen[audience]] is some(outline)
    and outline.links.has(link)
}

// The page is visible to the audience, and so is the section, if there is one.
pub spec fn Outlines.shows_target(self, audience: Int, section: Name?) -> Bool {
  0 <= audience < @seen.size
    and @variants[@seen[audience]] is some(outline)
    and if section is some(name) { outline.sections.has(name) } else { true }
}

pub fn Outlines.all_links(self) -> Set<Link> {
  claim every audience: Int {
    every link: Link {
      if @shows_link(audience, link) { result.has(link) }
    }
  }

  var links = Set<Link>()
  for done, variant in @variants {
    invariant every earlier in 0..done {
      every link: Link {
        if @variants[earlier] is some(outline) and outline.links.has(link) { links.has(link) }
      }
    }

    if variant is some(outline) { links.add_all(outline.links) }
  }

  links
}

// The audiences that see a link on `page`, but can't see what it leads to on `target`.
pub fn stranded(page: Outlines, link: Link, target: Outlines) -> List<Int> {
  require page.seen.size == target.seen.size
  claim every audience: Int {
    result.has(audience)
      == (page.shows_link(audience, link) and not target.shows_target(audience, link.section))
  }

  has_link = page.variants.map(variant => variant is some(outline) and outline.links.has(link))
  has_target = target.variants.map(variant => match (variant, link.section) {
    (none, _) => false
    (some(_), none) => true
    (some(outline), some(name)) => outline.sections.has(name)
  })

  var audiences = List<Int>()
  for audience, position in page.seen {
    if has_link[position] and not has_target[target.seen[audience]] { audiences.push(audience) }
  }

  audiences
}

pub data BrokenLink { link: Link, audiences: List<Int> }

// Returns the first `limit` of a page's broken links. `site` has each page that it links to.
pub fn broken_links(page: Outlines, site: Map<Name, Outlines>, limit: Size) -> List<BrokenLink> {
  require limit > 0

  // If none is found, whoever sees a link on this page also sees where it leads.
  claim if result.is_empty() {
    every audience: Int {
      every link: Link {
        if page.shows_link(audience, link) {
          site.get(link.page) is some(target) and target.shows_target(audience, link.section)
        }
      }
    }
  }

  // Nothing is reported that a reader could follow.
  claim every broken in result {
    not broken.audiences.is_empty() and every audience in broken.audiences {
      page.shows_link(audience, broken.link)
        and site.get(broken.link.page) is some(target)
        and not target.shows_target(audience, broken.link.section)
    }
  }

  var found = List<BrokenLink>()
  for link in page.all_links() {
    audiences = stranded(page, link, site[link.page])
    if not audiences.is_empty() { found.push(BrokenLink { link, audiences }) }
    if found.size == limit { break }
  }

  found
}
