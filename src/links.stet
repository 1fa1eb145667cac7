// Decides whether every audience can follow the links that it sees.
import ./editions { Edition }
import ./meaning
import ./names { Name }
import ./outlines { Link, Outline }
import ./pages { Page }

// A position among a page's distinct texts. Two editions have 2,000 audiences at most.
type Variant = u16

// The texts that have each link, or each section.
type Holders<K: Key> = Map<K, List<Variant>>

spec fn holds<K: Key>(holders: Holders<K>, key: K, variant: Int) -> Bool {
  opaque
  holders.get(key) is some(variants) and any it in variants { it == variant }
}

fn add_holder<K: Key + Copy + Owned>(edit holders: Holders<K>, keys: Set<K>, variant: Variant) {
  claim every key: K {
    every it: Int {
      holds(holders, key, it) == (holds(old holders, key, it) or (it == variant and keys.has(key)))
    }
  }

  for added in keys {
    invariant every key: K {
      every it: Int {
        holds(holders, key, it)
          == (holds(old holders, key, it)
            or (it == variant and keys.has(key) and not _rest.has(key)))
      }
    }

    holders.get_or_insert(added, []).push(variant)
  }
}

// Says of each of `count` texts whether it has the key.
fn held_by_each<K: Key>(holders: Holders<K>, key: K, count: Size) -> List<Bool> {
  claim result.size == count and every at in 0..count { result[at] == holds(holders, key, at) }

  var flags = List.filled(count, false)
  variants = holders.get(key) else return flags
  for variant in variants { flags[variant] = true }
  flags
}

// The outlines of all of a page's texts. A preview keeps these for every page that changes, so a
// link or a section is stored once, however many of the texts have it.
pub type Outlines {
  pub readonly seen: List<Size>,  // each audience's text
  pub readonly bad_links: List<Text>,
  is_shown: List<Bool>,
  links: Holders<Link>,
  sections: Holders<Name>,
}
  claim every position in @seen { position < @is_shown.size }

pub spec fn Outlines.shows_link(self, audience: Int, link: Link) -> Bool {
  0 <= audience < @seen.size and holds(@links, link, @seen[audience])
}

// The page is visible to the audience, and so is the section, if there is one.
pub spec fn Outlines.shows_target(self, audience: Int, section: Name?) -> Bool {
  0 <= audience < @seen.size and match section {
    some(name) => holds(@sections, name, @seen[audience])
    none => @is_shown[@seen[audience]]
  }
}

pub spec fn Outlines.are_of(self, edition: Edition, article: Name) -> Bool {
  opaque
  @seen.size == edition.everyone.size and every at, audience in edition.everyone {
    every link: Link {
      @shows_link(at, link) == meaning.sees_link(edition.content, article, audience, link)
        and if link.page == article {
          @shows_target(at, link.section) == meaning.can_follow(edition.content, audience, link)
        }
    }
  }
}

pub fn Outlines.of(article: Name, page: Page) -> Outlines {
  claim every edition: Edition {
    if edition.has_page(article, page) { result.are_of(edition, article) }
  }

  variants = page.texts.keys().map(text => Outline.if_shown(article, text))
  prove every at in 0..page.seen.size {
    identical(variants[page.seen[at]], Outline.if_shown(article, page.text_for(at)))
  }

  Outlines.merge(variants, page.seen)
}

fn Outlines.merge(variants: [Outline?], seen: [Size]) -> Outlines {
  proved require every position in seen { position < variants.size }
  claim result.seen == seen and every at, position in seen {
    every link: Link {
      result.shows_link(at, link) == (variants[position] is some(it) and it.links.has(link))
    }
  }

  claim every at, position in seen {
    result.shows_target(at, none) == (variants[position] is not none) and every name: Name {
      result.shows_target(at, name) == (variants[position] is some(it) and it.sections.has(name))
    }
  }

  var links: Holders<Link> = Map(), sections: Holders<Name> = Map(), bad_links = List<Text>()
  for done, variant in variants {
    invariant every link: Link {
      every at: Int {
        holds(links, link, at)
          == (0 <= at < done and variants[at] is some(it) and it.links.has(link))
      }
    }

    invariant every name: Name {
      every at: Int {
        holds(sections, name, at)
          == (0 <= at < done and variants[at] is some(it) and it.sections.has(name))
      }
    }

    outline = variant else continue
    add_holder(edit links, outline.links, u16(done))
    add_holder(edit sections, outline.sections, u16(done))
    if outline.bad_link is some(start) { bad_links.push_unique(start) }
  }

  Outlines { seen, bad_links, is_shown: variants.map(it => it is not none), links, sections }
}

pub fn Outlines.all_links(self) -> List<Link> {
  claim every audience: Int {
    every link: Link {
      if @shows_link(audience, link) { result.has(link) }
    }
  }

  @links.keys()
}

// The audiences that see a link on `page`, but can't see what it leads to on `target`.
pub fn stranded(page: Outlines, link: Link, target: Outlines) -> List<Int> {
  require page.seen.size == target.seen.size
  claim every audience: Int {
    result.has(audience)
      == (page.shows_link(audience, link) and not target.shows_target(audience, link.section))
  }

  has_link = held_by_each(page.links, link, page.is_shown.size)
  has_target = match link.section {
    some(name) => held_by_each(target.sections, name, target.is_shown.size)
    none => target.is_shown
  }

  var audiences = List<Int>()
  for audience, position in page.seen {
    if has_link[position] and not has_target[target.seen[audience]] { audiences.push(audience) }
  }

  audiences
}

pub data BrokenLink { link: Link, audiences: List<Int> }

// Returns the first `limit` of a page's broken links. `site` has each page that it links to.
pub fn broken_links(page: Outlines, site: Map<Name, Outlines>, limit: Size) -> List<BrokenLink> {
  require limit > 0

  // If none is found, whoever sees a link on this page also sees where it leads.
  claim if result.is_empty() {
    every audience: Int {
      every link: Link {
        if page.shows_link(audience, link) {
          site.get(link.page) is some(target) and target.shows_target(audience, link.section)
        }
      }
    }
  }

  // Nothing is reported that a reader could follow.
  claim every broken in result {
    not broken.audiences.is_empty() and every audience in broken.audiences {
      page.shows_link(audience, broken.link)
        and site.get(broken.link.page) is some(target)
        and not target.shows_target(audience, broken.link.section)
    }
  }

  var found = List<BrokenLink>()
  all_links = page.all_links()
  for done, link in all_links {
    invariant if found.is_empty() {
      every earlier in all_links[..done] {
        every audience: Int {
          if page.shows_link(audience, earlier) {
            site.get(earlier.page) is some(target)
              and target.shows_target(audience, earlier.section)
          }
        }
      }
    }

    audiences = stranded(page, link, site[link.page])
    if not audiences.is_empty() { found.push(BrokenLink { link, audiences }) }
    if found.size == limit { break }
  }

  found
}
