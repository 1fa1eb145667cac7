// Finds the links that a release would break. A link can only break if the page that it's on
// changes, or the page that it leads to does, so no other page is checked.
import server/store
import ./audiences { Audience }
import ./comparison { Comparison }
import ./content { Content }
import ./links { Outlines }
import ./meaning
import ./names { Name }
import ./outlines { Link }
import ./problems { Problem, max_problems }
import ./items

// The pages that an article links to, for any audience.
pub data Targets { pages: List<Name> }

// What each live article links to. An article with no links has no row.
pub type LinkMap { targets: store.Table<Name, Targets> = store.Table() }

pub LinkMap is store.Tables

pub fn LinkMap.new() -> LinkMap { LinkMap {} }

pub spec fn LinkMap.at(self, article: Name) -> List<Name> { @targets.row(article)?.pages else [] }

// Whether `pages` has each page that any audience sees the article link to.
pub spec fn has_every_target(pages: [Name], content: Content, article: Name) -> Bool {
  opaque
  every audience: Audience {
    every link: Link {
      if meaning.sees_link(content, article, audience, link) { pages.has(link.page) }
    }
  }
}

// No link is broken, and the map leaves none out.
pub spec fn is_sound(content: Content, map: LinkMap) -> Bool {
  opaque
  every article: Name {
    meaning.has_no_broken_link(content, article)
      and has_every_target(map.at(article), content, article)
  }
}

pub proof fn no_items_have_no_links(content: Content, map: LinkMap) {
  require every id: items.ItemId { content.at(id) is none }
  claim is_sound(content, map)
}

pub fn LinkMap.set(edit self, article: Name, targets: Targets) {
  claim every name: Name {
    @at(name) == if name == article { targets.pages } else { (old self).at(name) }
  }

  if targets.pages.is_empty() {
    @targets.remove(article)
  } else if @targets.get(article) != targets {
    @targets.put(article, targets)
  }
}

fn LinkMap.articles_linking_to(self, pages: Set<Name>) -> List<Name> {
  claim every article: Name {
    if @at(article).any(page => pages.has(page)) { result.has(article) }
  }

  var found = List<Name>()
  for row in @targets.all() {
    invariant every article: Name {
      if @at(article).any(page => pages.has(page)) {
        found.has(article) or _rest.rows_left().has(article)
      }
    }

    if row.value().pages.any(page => pages.has(page)) { found.push(row.key()) }
  }

  found
}

pub fn targets_of(page: Outlines) -> Targets {
  claim every audience: Int {
    every link: Link {
      if page.shows_link(audience, link) { result.pages.has(link.page) }
    }
  }

  Targets { pages: Set.of(page.all_links().map(link => link.page)).into_list().sorted() }
}

// `changed` has the draft's outlines of each page that differs.
pub fn find_problems(
  comparison: Comparison,
  live: LinkMap,
  take changed: Map<Name, Outlines>,
) -> List<Problem> {
  proved require is_from(changed, comparison)
  proved require every article: Name {
    changed.has(article) or not comparison.changes_page(article)
  }

  // If none is found, the draft has no broken link on any page, checked or not.
  claim if result.is_empty() and is_sound(comparison.before.content, live) {
    every article: Name {
      meaning.has_no_broken_link(comparison.after.content, article)
    }
  }

  suspects = pages_to_check(live, Set.of(changed.keys()))
  prove every article: Name {
    if is_sound(comparison.before.content, live) and not suspects.has(article) {
      meaning.has_no_broken_link(comparison.after.content, article)
    }
  } by {
    links_stay_good(comparison.before.content, comparison.after.content, article, live.at(article))
  }

  var site = changed, found = List<Problem>()
  for done, article in suspects {
    invariant is_from(site, comparison)
    invariant if found.is_empty() {
      every at in 0..done {
        meaning.has_no_broken_link(comparison.after.content, suspects[at])
      }
    }

    if found.size >= max_problems { break }
    load(edit site, comparison, article)
    for target in targets_of(site[article]).pages { load(edit site, comparison, target) }

    found.append(problems_on(article, site, comparison))
  }

  found
}

fn pages_to_check(live: LinkMap, changed: Set<Name>) -> List<Name> {
  claim every article: Name {
    if changed.has(article) or live.at(article).any(page => changed.has(page)) {
      result.has(article)
    }
  }

  changed.union(Set.of(live.articles_linking_to(changed))).into_list().sorted()
}

// A page's links stay good if neither it nor any page that it links to changes.
pub proof fn links_stay_good(live: Content, draft: Content, article: Name, targets: [Name]) {
  require meaning.has_no_broken_link(live, article), has_every_target(targets, live, article)
  require meaning.reads_alike(live, draft, article)
  require every target in targets { meaning.reads_alike(live, draft, target) }
  claim meaning.has_no_broken_link(draft, article) and has_every_target(targets, draft, article)
}

// Whether each of the site's outlines is the draft's.
pub spec fn is_from(site: Map<Name, Outlines>, comparison: Comparison) -> Bool {
  every article, outlines in site { outlines.are_of(comparison.after, article) }
}

// Every audience that sees a link is one of those that the outlines were made for.
pub proof fn outlines_miss_nobody(comparison: Comparison, article: Name, page: Outlines) {
  require page.are_of(comparison.after, article)
  claim every audience: Audience {
    every link: Link {
      if meaning.sees_link(comparison.after.content, article, audience, link) {
        comparison.everyone.find(audience) is some(at) and page.shows_link(at, link)
      }
    }
  }
}

fn load(edit site: Map<Name, Outlines>, comparison: Comparison, article: Name) {
  claim if is_from(old site, comparison) { is_from(site, comparison) }

  if site.has(article) { return }
  page = comparison.after.page(article) catch _ {
    panic("links are checked once every affected page has been expanded")
  }

  site[article] = Outlines.of(article, page)
}

fn problems_on(article: Name, site: Map<Name, Outlines>, comparison: Comparison) -> List<Problem> {
  claim if result.is_empty() and is_from(site, comparison) {
    meaning.has_no_broken_link(comparison.after.content, article)
  }

  page = site[article]
  var found = page.bad_links.map(start => Problem.bad_link(article, start))
  for broken in links.broken_links(page, site, max_problems) {
    found.push(:broken_link(article, broken.link, comparison.audiences_at(broken.audiences)))
  }

  found
}
