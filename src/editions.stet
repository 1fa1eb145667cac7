// Expands pages for many audiences at once.
import ./audiences { Audience }
import ./content { Content }
import ./names { Name }
import ./pages { Page }
import ./templates { Template }

// An audience that the content doesn't declare is none, and sees no pages. That keeps the positions
// the same in the editions before and after a release.
pub type Edition { pub readonly content: Content, audiences: List<Audience?> }

pub fn Edition.new(take content: Content, everyone: [Audience]) -> Edition {
  audiences = everyone.map(it => if content.has(:audience(it)) { some(it) } else { none })
  Edition { content, audiences }
}

// An article in one language, with the first audience that gave each set of answers to it.
type InLanguage { template: Template?, first_to_answer: Map<List<Bool>, Size> = Map() }

pub fn Edition.page(self, article: Name) -> Page {
  var page = Page(), languages = Map<Name, InLanguage>()
  for declared in @audiences {
    audience = declared else {
      page.add_audience(none)
      continue
    }

    edit in_language = languages.get_or_insert_by(audience.language, () => InLanguage {
      template: Template.of(@content, article, audience.language),
    })

    in_language.add_to(edit page, audience)
  }

  page
}

fn InLanguage.add_to(edit self, edit page: Page, audience: Audience) {
  template = @template else return page.add_audience(none)
  answers = template.answers(audience)
  if @first_to_answer.get(answers) is some(earlier) { return page.add_audience_like(earlier) }
  @first_to_answer[answers] = page.seen.size
  page.add_audience(template.fill(answers))
}
