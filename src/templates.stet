// Expands an article in two steps. First its snippets and named conditions are written out in
// place, which gives a template. An audience's text then depends only on how it answers the
// template's conditions, so audiences that answer alike can share the work.
import ./audiences { Audience }
import ./conditions { Condition }
import ./content { Content }
import ./items { ItemId, Source }
import ./markup { Node }
import ./meaning { max_nested_snippets }
import ./names { Name }
import ./problems { Problem }

// The size counts an item's text each time it's used, in whichever branch. That bounds the work
// too, even if every snippet includes the next one twice.
const max_template_size = 256 << 10

// `question` is a position in the template's `questions`.
type Part =
  | text(Text)
  | snippet(List<Part>)
  | choice(question: Size, then: List<Part>, otherwise: List<Part>)

// `only` is the question that decides who sees the page at all.
pub type Template { questions: List<Condition>, only: Size?, parts: List<Part> }

// What a part says to those who give these answers.
spec fn filled(part: Part, answers: [Bool]) -> [u8] {
  match part {
    :text(text) => text
    :snippet(parts) => meaning.without_last_break(parts.flat_map(inner => filled(inner, answers)))
    :choice(question, then, otherwise) => if answers.get(question) == true {
      then.flat_map(inner => filled(inner, answers))
    } else {
      otherwise.flat_map(inner => filled(inner, answers))
    }
  }
}

pub spec fn Template.text_given(self, answers: [Bool]) -> List<u8>? {
  opaque
  if @only is some(question) and answers.get(question) != true { return none }
  meaning.as_whole_lines(@parts.flat_map(part => filled(part, answers)))
}

// Whether the answers begin with this audience's.
spec fn are_answered(questions: [Condition], answers: [Bool], audience: Audience) -> Bool {
  every at, question in questions { answers.get(at) == question.holds_for(audience) }
}

pub spec fn Template.is_answered(self, answers: [Bool], audience: Audience) -> Bool {
  opaque
  are_answered(@questions, answers, audience)
}

// Whether it gives each audience that has this language its own text of the article.
pub spec fn Template.stands_for(self, content: Content, article: Name, language: Name) -> Bool {
  every audience: Audience {
    every answers: List<Bool> {
      if audience.language == language and @is_answered(answers, audience) {
        @text_given(answers) == meaning.page(content, article, audience)
      }
    }
  }
}

// Returns none if there's no such article. One that has moved has the template of its new name.
pub fn Template.of(content: Content, article: Name, language: Name) -> Template? fails Problem {
  claim if succeeds { (result is none) == (content.at(:article(article)) is none) }
  claim if succeeds and result is some(template) { template.stands_for(content, article, language) }

  asked = items.stored_document(try content.text(:article(article)))
  new_name = asked.moved_to else return Template.of_own(content, article, asked.only, language)
  text = content.text(:article(new_name))
    else fail Problem.missing(:article(article), :article(new_name))
  target = items.stored_document(text)
  if target.moved_to is not none { fail Problem.moved_twice(article, new_name) }
  Template.of_own(content, new_name, target.only, language)
}

// `rule` is the source's `only` line, which holds in every language.
fn Template.of_own(content: Content, article: Name, rule: Condition?, language: Name) -> Template
    fails Problem {
  proved require meaning.document(content, :article(article)) is some(it) and it.only == rule
  claim if succeeds {
    every audience: Audience {
      every answers: List<Bool> {
        if audience.language == language and result.is_answered(answers, audience) {
          result.text_given(answers) == meaning.own_page(content, article, audience)
        }
      }
    }
  }

  source = ItemId.article(article)
  var builder = Builder { content, article, language }
  only: Size? = if rule is some(condition) { builder.ask(source, condition) } else { none }
  parts = builder.include(source, :article(article), 0)
  Template { questions: take builder.questions, only, parts }
}

pub fn Template.answers(self, audience: Audience) -> List<Bool> {
  claim @is_answered(result, audience)

  @questions.map(question => question.admits(audience))
}

// Returns whole lines, or none if the page is hidden from those who give these answers.
pub fn Template.fill(self, answers: [Bool]) -> Text? {
  claim meaning.bytes_of(result) == @text_given(answers)

  if @only is some(question) and not answers[question] { return none }
  var text = ""
  write_parts(edit text, @parts, answers)
  if not text.is_empty() and not text.ends_with("\n") { text.push('\n') }
  text
}

fn write_parts(edit out: Text, parts: [Part], answers: [Bool]) {
  claim out == old out + parts.flat_map(part => filled(part, answers))

  for done, part in parts {
    invariant out == old out + parts[..done].flat_map(it => filled(it, answers))

    match part {
      :text(text) => out.add(text)
      :choice(question, then, otherwise) =>
        write_parts(edit out, if answers[question] { then } else { otherwise }, answers)
      :snippet(inner) => {
        start = out.size
        write_parts(edit out, inner, answers)

        // A snippet loses its last line break, so that it can be part of a sentence.
        if out.size > start and out.ends_with("\n") { _ = out.pop() }
      }
    }
  }
}

type Builder {
  content: read Content,
  article: Name,
  language: Name,
  size: Int = 0,
  questions: List<Condition> = [],
}

// Whether the parts say what the nodes do, to every audience that has this language.
spec fn Builder.has_written(self, parts: [Part], nodes: [Node], depth: Int) -> Bool {
  every audience: Audience {
    every answers: List<Bool> {
      if audience.language == @language and are_answered(@questions, answers, audience) {
        parts.flat_map(part => filled(part, answers))
          == meaning.expanded(@content, nodes, audience, max_nested_snippets - depth)
      }
    }
  }
}

// Writes out an item's translation, or its source if it has none.
fn Builder.include(edit self, user: ItemId, source: Source, depth: Int) -> List<Part>
    fails Problem {
  proved require depth <= max_nested_snippets
  claim (old @questions).is_prefix_of(@questions)
  claim if succeeds {
    @has_written(result, meaning.nodes_in(@content, source, @language), depth)
  }

  translation = ItemId.translation(source, @language)
  id = if @content.has(translation) { translation } else { source.id() }
  document = items.stored_document(@load(user, id))
  @parts(id, document.nodes, depth)
}

// `user` is the item that the nodes are from, and `depth` is how many snippets they're inside.
fn Builder.parts(edit self, user: ItemId, nodes: [Node], depth: Int) -> List<Part> fails Problem {
  proved require depth <= max_nested_snippets
  claim (old @questions).is_prefix_of(@questions)
  claim if succeeds { @has_written(result, nodes, depth) }

  var parts = List<Part>()
  for node in nodes { parts.push(@part(user, node, depth)) }

  parts
}

fn Builder.part(edit self, user: ItemId, node: Node, depth: Int) -> Part fails Problem {
  proved require depth <= max_nested_snippets
  claim (old @questions).is_prefix_of(@questions)
  claim if succeeds {
    every audience: Audience {
      every answers: List<Bool> {
        if audience.language == @language and are_answered(@questions, answers, audience) {
          filled(result, answers)
            == meaning.says(@content, node, audience, max_nested_snippets - depth)
        }
      }
    }
  }

  match node {
    :text(text) => :text(text)
    :include(name) => {
      if depth == max_nested_snippets { fail Problem.too_deep(@article) }

      // allow(may-not-terminate): both ifs and snippets nest only so deep
      :snippet(@include(user, :snippet(name), depth + 1))
    }
    :choice(condition, then, otherwise) => {
      question = @ask(user, condition)
      :choice(question, @parts(user, then, depth), @parts(user, otherwise, depth))
    }
  }
}

fn Builder.ask(edit self, user: ItemId, condition: Condition) -> Size {
  claim (old @questions).is_prefix_of(@questions)
  claim if succeeds {
    result < @questions.size and means(@content, condition, @questions[result])
  }

  question = @resolve(user, condition)
  @questions.push(question)
  @questions.size - 1
}

spec fn means(content: Content, condition: Condition, resolved: Condition) -> Bool {
  every audience: Audience {
    resolved.holds_for(audience) == meaning.holds(content, condition, audience)
  }
}

// Replaces each name with its definition.
fn Builder.resolve(edit self, user: ItemId, condition: Condition) -> Condition fails Problem {
  claim if succeeds { means(@content, condition, result) }

  match condition {
    :among(_, _) => condition
    :named(name) => items.stored_condition(@load(user, :condition(name)))
    :opposite(inner) => :opposite(@resolve(user, inner))
    :all_of(parts) => :all_of(@resolve_each(user, parts))
    :any_of(parts) => :any_of(@resolve_each(user, parts))
  }
}

fn Builder.resolve_each(edit self, user: ItemId, parts: [Condition]) -> List<Condition>
    fails Problem {
  claim if succeeds {
    result.size == parts.size and every at, part in parts { means(@content, part, result[at]) }
  }

  var resolved = List<Condition>()
  for part in parts { resolved.push(@resolve(user, part)) }

  resolved
}

fn Builder.load(edit self, user: ItemId, used: ItemId) -> Text {
  text = @content.text(used) else fail Problem.missing(user, used)
  @size += text.size
  if @size > max_template_size { fail Problem.too_large(@article) }
  text
}

// The text that one audience sees, or none if the page is missing or hidden from it.
pub fn expand(content: Content, article: Name, audience: Audience) -> Text? {
  claim if succeeds {
    meaning.bytes_of(result) == meaning.page(content, article, audience)
  }

  template = try Template.of(content, article, audience.language)
  template.fill(template.answers(audience))
}
