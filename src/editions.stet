// Expands pages for many audiences at once.
import ./audiences { Audience }
import ./content { Content }
import ./names { Name }
import ./pages { Page }
import ./templates { Template }

// An audience that the content doesn't declare is none, and sees no pages. That keeps the positions
// the same in the editions before and after a release.
pub type Edition { pub readonly content: Content, audiences: List<Audience?> }

pub fn Edition.new(take content: Content, everyone: [Audience]) -> Edition {
  audiences = everyone.map(it => if content.has(:audience(it)) { some(it) } else { none })
  Edition { content, audiences }
}

pub fn Edition.page(self, article: Name) -> Page {
  template = Template.of(@content, article)
  var page = Page(), first_to_answer = Map<List<Bool>, Size>()
  for position, declared in @audiences {
    if declared is some(audience) and template is some(found) {
      answers = found.answers(audience)
      first = first_to_answer.get_or_insert(answers, position)
      if first < position {
        page.add_audience_like(first)
      } else {
        page.add_audience(found.fill(answers))
      }
    } else {
      page.add_audience(none)
    }
  }

  page
}
