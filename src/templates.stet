// Expands an article in two steps. First its snippets and named conditions are written out in
// place, which gives a template. An audience's text then depends only on how it answers the
// template's conditions, so audiences that answer alike can share the work.
import ./audiences { Audience }
import ./conditions { Condition }
import ./content { Content }
import ./items { ItemId }
import ./markup { Node }
import ./names { Name }
import ./problems { Problem }

// The size counts an item's text each time it's used, in whichever branch. That bounds the work
// too, even if every snippet includes the next one twice.
const max_template_size = 256 << 10
const max_nested_snippets = 32

// `question` is a position in the template's `questions`.
type Part =
  | text(Text)
  | snippet(List<Part>)
  | choice(question: Size, then: List<Part>, otherwise: List<Part>)

// `only` is the question that decides who sees the page at all.
pub type Template { questions: List<Condition>, only: Size?, parts: List<Part> }

// Returns none if there's no such article. The source's `only` line holds in every language.
pub fn Template.of(content: Content, article: Name, language: Name) -> Template? fails Problem {
  source = ItemId.article(article)
  rule = items.stored_document(try content.text(source)).only
  var builder = Builder { content, article, language }
  only: Size? = if rule is some(condition) { builder.ask(source, condition) } else { none }
  parts = builder.include(source, source, 0)
  Template { questions: take builder.questions, only, parts }
}

pub fn Template.answers(self, audience: Audience) -> List<Bool> {
  @questions.map(question => question.admits(audience))
}

// Returns whole lines, or none if the page is hidden from those who give these answers.
pub fn Template.fill(self, answers: [Bool]) -> Text? {
  if @only is some(question) and not answers[question] { return none }
  var text = ""
  write_parts(edit text, @parts, answers)
  if not text.is_empty() and not text.ends_with("\n") { text.push('\n') }
  text
}

fn write_parts(edit out: Text, parts: [Part], answers: [Bool]) {
  for part in parts {
    match part {
      :text(text) => out.add(text)
      :choice(question, then, otherwise) =>
        write_parts(edit out, if answers[question] { then } else { otherwise }, answers)
      :snippet(inner) => {
        start = out.size
        write_parts(edit out, inner, answers)

        // A snippet loses its last line break, so that it can be part of a sentence.
        if out.size > start and out.ends_with("\n") { _ = out.pop() }
      }
    }
  }
}

type Builder {
  content: read Content,
  article: Name,
  language: Name,
  size: Int = 0,
  questions: List<Condition> = [],
}

// Writes out an item's translation, or its source if it has none.
fn Builder.include(edit self, user: ItemId, source: ItemId, depth: Int) -> List<Part>
    fails Problem {
  translation = ItemId.translation(source, @language)
  id = if @content.has(translation) { translation } else { source }
  document = items.stored_document(@load(user, id))
  @parts(id, document.nodes, depth)
}

// `user` is the item that the nodes are from, and `depth` is how many snippets they're inside.
fn Builder.parts(edit self, user: ItemId, nodes: [Node], depth: Int) -> List<Part> fails Problem {
  var parts = List<Part>()
  for node in nodes {
    parts.push(match node {
      :text(text) => :text(text)
      :include(name) => {
        if depth == max_nested_snippets { fail Problem.too_deep(@article) }

        // allow(may-not-terminate): both ifs and snippets nest only so deep
        :snippet(@include(user, :snippet(name), depth + 1))
      }
      :choice(condition, then, otherwise) => {
        question = @ask(user, condition)
        :choice(question, @parts(user, then, depth), @parts(user, otherwise, depth))
      }
    })
  }

  parts
}

fn Builder.ask(edit self, user: ItemId, take condition: Condition) -> Size {
  condition.resolve(name => items.stored_condition(@load(user, :condition(name))))
  @questions.push(condition)
  @questions.size - 1
}

fn Builder.load(edit self, user: ItemId, used: ItemId) -> Text {
  text = @content.text(used) else fail Problem.missing(user, used)
  @size += text.size
  if @size > max_template_size { fail Problem.too_large(@article) }
  text
}

// The text that one audience sees, or none if the page is missing or hidden from it.
pub fn expand(content: Content, article: Name, audience: Audience) -> Text? {
  template = try Template.of(content, article, audience.language)
  template.fill(template.answers(audience))
}
