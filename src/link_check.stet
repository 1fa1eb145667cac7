// Finds the links that a release would break. A link can only break if the page that it's on
// changes, or the page that it leads to does, so no other page is checked.
import server/store
import ./comparison { Comparison }
import ./links { Outlines }
import ./names { Name }
import ./problems { Problem, max_problems }

// The pages that an article links to, for any audience.
pub data Targets { pages: List<Name> }

// What each live article links to. An article with no links has no row.
pub type LinkMap { targets: store.Table<Name, Targets> = store.Table() }

pub LinkMap is store.Tables

pub fn LinkMap.new() -> LinkMap { LinkMap {} }

pub fn LinkMap.set(edit self, article: Name, targets: Targets) {
  if targets.pages.is_empty() {
    @targets.remove(article)
  } else if @targets.get(article) != targets {
    @targets.put(article, targets)
  }
}

fn LinkMap.articles_linking_to(self, pages: Set<Name>) -> List<Name> {
  var found = List<Name>()
  for row in @targets.all() {
    if row.value().pages.any(page => pages.has(page)) { found.push(row.key()) }
  }

  found
}

pub fn targets_of(page: Outlines) -> Targets {
  Targets { pages: Set.of(page.all_links().map(link => link.page)).into_list().sorted() }
}

// `changed` has the draft's outlines of each page that differs.
pub fn find_problems(
  comparison: Comparison,
  live: LinkMap,
  take changed: Map<Name, Outlines>,
) -> List<Problem> {
  var suspects = Set.of(changed.keys())
  suspects.extend(live.articles_linking_to(suspects))

  var site = changed, found = List<Problem>()
  for article in suspects.into_list().sorted() {
    if found.size >= max_problems { break }
    load(edit site, comparison, article)
    for target in targets_of(site[article]).pages { load(edit site, comparison, target) }
    found.append(problems_on(article, site, comparison))
  }

  found
}

fn load(edit site: Map<Name, Outlines>, comparison: Comparison, article: Name) {
  if site.has(article) { return }
  page = comparison.after.page(article) catch _ {
    panic("links are checked once every affected page has been expanded")
  }

  site[article] = Outlines.of(article, page)
}

fn problems_on(article: Name, site: Map<Name, Outlines>, comparison: Comparison) -> List<Problem> {
  page = site[article]
  var found = List<Problem>()
  for variant in page.variants {
    if variant?.bad_link is some(start) { found.push_unique(:bad_link(article, start)) }
  }

  for broken in links.broken_links(page, site, max_problems) {
    found.push(:broken_link(article, broken.link, comparison.audiences_at(broken.audiences)))
  }

  found
}
