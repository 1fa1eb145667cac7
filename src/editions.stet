// Expands pages for many audiences at once.
import ./audiences { Audience }
import ./content { Content }
import ./meaning
import ./names { Name }
import ./pages { Page }
import ./templates { Template }

// An audience that the content doesn't declare is none, and sees no pages. That keeps the positions
// the same in the editions before and after a release.
pub type Edition {
  pub readonly content: Content,
  audiences: List<Audience?>,
  pub readonly everyone: ProofOnly<List<Audience>>,
}
  claim @audiences.size == @everyone.size and every at, audience in @everyone {
    @audiences[at] == if @content.at(:audience(audience)) is none { none } else { some(audience) }
  }

pub fn Edition.new(take content: Content, everyone: [Audience]) -> Edition {
  claim identical(result.content, content) and result.everyone == everyone

  audiences = everyone.map(it => if content.has(:audience(it)) { some(it) } else { none })
  Edition { content, audiences, everyone: proof_only(everyone) }
}

// Whether the page has what each audience is served, in their order.
pub spec fn Edition.has_page(self, article: Name, page: Page) -> Bool {
  page.seen.size == @everyone.size and every at, audience in @everyone {
    meaning.bytes_of(page.text_for(at)) == meaning.served(@content, article, audience)
  }
}

// An article in one language, with the first audience that gave each set of answers to it.
type InLanguage { template: Template?, first_to_answer: Map<List<Bool>, Size> = Map() }

spec fn InLanguage.stands_for(self, content: Content, article: Name, language: Name) -> Bool {
  opaque
  match @template {
    some(template) => template.stands_for(content, article, language)
    none => content.at(:article(article)) is none
  }
}

spec fn InLanguage.remembers(self, page: Page) -> Bool {
  opaque
  every answers, first in @first_to_answer {
    first < page.seen.size
      and @template is some(template)
      and meaning.bytes_of(page.text_for(first)) == template.text_given(answers)
  }
}

proof fn still_remembers(in_language: InLanguage, before: Page, after: Page) {
  about in_language.remembers(before), after.adds_one_to(before)
  claim if in_language.remembers(before) and after.adds_one_to(before) {
    in_language.remembers(after)
  }
}

pub fn Edition.page(self, article: Name) -> Page {
  claim if succeeds { @has_page(article, result) }

  var page = Page(), languages = Map<Name, InLanguage>()
  for done, declared in @audiences {
    invariant page.seen.size == done and every at in 0..done {
      meaning.bytes_of(page.text_for(at)) == meaning.served(@content, article, @everyone[at])
    }

    invariant every language, known in languages {
      known.stands_for(@content, article, language) and known.remembers(page)
    }

    audience = declared else {
      page.add_audience(none)
      continue
    }

    edit in_language = languages.get_or_insert_by(audience.language, () => InLanguage {
      template: Template.of(@content, article, audience.language),
    })

    in_language.add_to(edit page, audience)
  }

  page
}

fn InLanguage.add_to(edit self, edit page: Page, audience: Audience) {
  proved require @remembers(page)
  claim @remembers(page) and page.adds_one_to(old page)
  claim every content: Content {
    every article: Name {
      if (old self).stands_for(content, article, audience.language) {
        @stands_for(content, article, audience.language)
          and meaning.bytes_of(page.text_for(old page.seen.size))
            == meaning.page(content, article, audience)
      }
    }
  }

  template = @template else return page.add_audience(none)
  answers = template.answers(audience)
  if @first_to_answer.get(answers) is some(earlier) { return page.add_audience_like(earlier) }
  @first_to_answer[answers] = page.seen.size
  page.add_audience(template.fill(answers))
}
