// Sorts public comments into form letters, personalized copies and originals, and applies review
// criteria to what each sender added. This module is the library's whole interface.
pub module

part batch
part digest
part harms
part proofs/copies
part proofs/credits
part proofs/firsts
part proofs/gists
part proofs/new_words
part proofs/ranks
part sharing

import json { Json }
import ./blanks
import ./changes
import ./markup
import ./passages
import ./phrases
import ./reader { keys_of, words_of }
import ./sections
import ./sentences
import ./templates
import ./words

pub type Authorship = changes.Authorship
pub type Criterion = passages.Criterion
pub type Finding = passages.Finding
pub type Passage = passages.Passage
pub type Quote = passages.Quote

// What the reviewers supply, besides the comments. Markup is read in a section or a phrase as it is
// in a comment, but each is reported as it was listed.
pub data Setup {
  templates: List<Template> = [],
  sections: List<Text> = [],      // the proposal's section numbers, such as 3.2 or 60.5(a)
  evidence: List<Text> = [],      // phrases that signal evidence, such as "our data show"
  alternatives: List<Text> = [],  // phrases that signal an alternative, such as "instead"
}

pub Setup is Json

// Either text may have an export's markup, such as <br/> and &sect;. In a template's, three or more
// underscores in a row mark a blank.
pub data Template { name: Text, text: Text }
pub data Comment { id: Text, text: Text }

pub type SetupError =
  | repeated_template(Text)
  | empty_template(Text)
  | empty_section(Text)
  | empty_phrase(Text)

SetupError is Shown {
  fn text(self) -> Text {
    match self {
      :repeated_template(name) => "two templates are named \"{name}\""
      :empty_template(name) => "the template \"{name}\" has no words"
      :empty_section(listed) => "the section \"{listed}\" has no number"
      :empty_phrase(listed) => "the phrase \"{listed}\" has no words"
    }
  }
}

pub type Kind = form_letter | personalized | original

// These are in reading order.
pub type Priority =
  | high        // The sender's own writing signals evidence or an alternative.
  | medium      // A passage meets the criteria in some other way.
  | low         // No passage meets them.
  | count_only  // It's a form letter, so reading the template is enough.

pub data Assessment {
  id: Text,
  kind: Kind,
  template: Text?,  // the name of the one that it was copied from
  priority: Priority,
  topics: List<Text>,       // the sections that its passages cite, in the order first cited
  passages: List<Passage>,  // all that the sender wrote or edited, with findings or without
}

// A setup that's been checked and indexed.
pub type Review {
  template_names: List<Text>,
  templates: templates.Index,
  criteria: passages.Criteria,
  template_phrases: List<phrases.Said>,  // the listed phrases that each template has
}
  // Copies are counted by their template's name, so each template needs one of its own.
  claim @template_names.size == @templates.keys.size
  claim every name in @template_names { @template_names.count_of(name) == 1 }

  claim @template_phrases.size == @templates.keys.size
  claim every at, said in @template_phrases {
    @criteria.phrases.is_said_in(said, @templates.keys[at])
  }

pub fn Review.new(setup: Setup) -> Review fails SetupError {
  // The review has the templates that it was given, and every phrase.
  claim if succeeds { has_templates(result.templates, setup.templates) }
  claim if succeeds {
    result.template_names == setup.templates.map(template => template.name)
  }

  claim if succeeds {
    has_phrases(result.criteria.phrases, :evidence, setup.evidence)
  }

  claim if succeeds {
    has_phrases(result.criteria.phrases, :alternative, setup.alternatives)
  }

  // It has no other phrases.
  claim if succeeds {
    every phrase: phrases.Phrase {
      if result.criteria.phrases.has(phrase) {
        is_listed(
          phrase,
          if phrase.signal is :evidence { setup.evidence } else { setup.alternatives },
        )
      }
    }
  }

  // It has every section, and no others.
  claim if succeeds { has_sections(result.criteria.sections, setup.sections) }

  var names = Set<Text>(), index = templates.Index.new()
  for at, template in setup.templates {
    // The templates so far have been kept, each at its own position.
    invariant names.keys() == setup.templates[..at].map(each => each.name)

    reading = markup.read(template.text)
    letter = reader.words_in(reading)
    if not names.add(template.name) { fail :repeated_template(template.name) }
    if letter.size() == 0 { fail :empty_template(template.name) }
    index.add(letter)
  }

  var signals = phrases.Index.new()
  add_phrases(edit signals, :evidence, setup.evidence)
  add_phrases(edit signals, :alternative, setup.alternatives)
  template_phrases = index.keys.map(keys => signals.said_in(keys))
  criteria = passages.Criteria { phrases: signals, sections: index_sections(setup.sections) }
  Review { template_names: names.keys(), templates: index, criteria, template_phrases }
}

fn add_phrases(edit index: phrases.Index, signal: phrases.Signal, list: [Text]) {
  claim if succeeds { has_phrases(index, signal, list) }
  claim every other: phrases.Phrase {
    if (old index).has(other) { index.has(other) }
  }

  claim every other: phrases.Phrase {
    if index.has(other) {
      (old index).has(other) or (other.signal == signal and is_listed(other, list))
    }
  }

  for listed in list {
    keys = keys_of(listed)
    if keys.is_empty() { fail SetupError.empty_phrase(listed) }
    index.add(phrases.Phrase { signal, listed, keys })
  }
}

fn index_sections(list: [Text]) -> sections.Index {
  claim if succeeds { has_sections(result, list) }

  var index = sections.Index.new()
  for at, listed in list {
    invariant has_sections(index, list[..at])

    reading = markup.read(listed)
    if not index.add(listed, reader.words_in(reading)) { fail SetupError.empty_section(listed) }
  }

  index
}

spec fn has_sections(index: sections.Index, list: [Text]) -> Bool {
  (every listed in list {
    any spelling, _ in index.listed { sections.number_in(words_of(listed)) == spelling }
  })
    and every spelling, kept in index.listed {
      any listed in list {
        listed == kept and sections.number_in(words_of(listed)) == spelling
      }
    }
}

spec fn has_templates(index: templates.Index, list: [Template]) -> Bool {
  index.keys.size == list.size and every at, template in list {
    letter = words_of(template.text)
    index.keys[at] == letter.keys
      and index.has_breaks_of(at, letter)
      and index.forms[at] == blanks.forms_in(letter)
  }
}

spec fn has_phrases(index: phrases.Index, signal: phrases.Signal, list: [Text]) -> Bool {
  every listed in list {
    keys = keys_of(listed)
    keys.size > 0 and index.has(phrases.Phrase { signal, listed, keys })
  }
}

spec fn is_listed(phrase: phrases.Phrase, list: [Text]) -> Bool {
  any listed in list { phrase.listed == listed and phrase.keys == keys_of(listed) }
}

// A comment is judged by the plain characters that it stands for, and quoted as it was written.
pub fn Review.assess(self, comment: Comment) -> Assessment {
  claim result.id == comment.id
  claim every passage in result.passages { passage.is_quoted_from(comment.text) }

  // Nothing but the quotes differs from the plain text's assessment, so its claims carry over.
  claim @assess_plain(comment.id, markup.plain_of(comment.text)) returns _
  claim result.stands_for(@assess_plain(comment.id, markup.plain_of(comment.text)), comment.text)

  reading = markup.read(comment.text)
  var assessment = @assess_plain(comment.id, reading.plain)
  if reading.has_pieces() {
    assessment.passages = assessment.passages.map(passage => passages.as_written(passage, reading))
  } else {
    prove every passage in assessment.passages { passage.stands_for(passage, comment.text) } by {
      passages.stands_for_itself(passage, comment.text)
    }
  }

  assessment
}

spec fn Assessment.stands_for(self, plain: Assessment, source: Str) -> Bool {
  @kind == plain.kind
    and @template == plain.template
    and @priority == plain.priority
    and @topics == plain.topics
    and @passages.size == plain.passages.size
    and every at, passage in @passages { passage.stands_for(plain.passages[at], source) }
}

// The markup has been read already, so whatever looks like it in `text` is ordinary text.
fn Review.assess_plain(self, id: Str, text: Str) -> Assessment {
  spec whole = words.split(text)

  claim result.id == id
  claim every passage in result.passages { passage.is_quoted_from(text) }

  // A comment is only set aside if it has exactly a template's words, and then it earns nothing.
  claim (result.kind is :form_letter) == @templates.keys.has(whole.keys)
  claim (result.kind is :form_letter) == (result.priority is :count_only)
  claim if result.kind is :form_letter { result.passages.is_empty() }

  // A copy names the template that it came from, and an original names none.
  claim match @templates.origin_of(whole) {
    :form_letter(at) => result.kind is :form_letter and result.template == @template_names.get(at)
    :personalized(at) => result.kind is :personalized and result.template == @template_names.get(at)
    :original => result.kind is :original and result.template is none
  }

  claim result.kind is :original or (result.template is some(name) and @template_names.has(name))

  // Each raised priority and each topic has a finding that earned it, and no finding is ignored.
  claim (result.priority is :high | :medium) == result.passages.any(each => each.findings.size > 0)
  claim every section: Text {
    result.topics.has(section) == cites(result.passages, section)
  }

  claim every section in result.topics { result.topics.count_of(section) == 1 }

  // However much was copied, each sentence that the template doesn't have as a whole is a passage,
  // with a finding for every listed phrase and every citation in it.
  claim every sentence in sentences.split(whole) {
    @is_copied(whole, sentence)
      or any passage in result.passages { passages.shows(passage, whole, sentence, @criteria) }
  }

  // And there are no other passages, so a sentence that was left unchanged earns nothing.
  claim every passage in result.passages {
    any sentence in sentences.split(whole) {
      not @is_copied(whole, sentence) and passages.shows(passage, whole, sentence, @criteria)
    }
  }

  // A phrase of the sender's own earns high priority, and nothing else does.
  claim (result.priority is :high) == any sentence in sentences.split(whole) {
    not @is_copied(whole, sentence) and @has_own_phrase(whole, sentence)
  }

  // A phrase is only called the template's if the template has it, and any other earns high.
  claim every passage in result.passages {
    passages.credits_only(
      passage.findings,
      @phrases_in(@templates.origin_of(whole)),
      @criteria.phrases,
    )
  }

  claim (result.priority is :high) == result.passages.any(passage => passage.has_own_signal())

  letter = words.split(text)
  origin = @templates.origin_of(letter)
  (kind, changed) = match origin {
    :form_letter(_) => (Kind.form_letter, List<changes.Change>())
    :personalized(at) => (Kind.personalized, changes.in_copy(letter, @templates, at))
    :original => (Kind.original, changes.in_original(letter))
  }

  in_template = @phrases_in(origin)
  added = changed.map(change => passages.examine(letter, change, in_template, @criteria))
  if kind is not :form_letter {
    prove every change in changed {
      passages.adds_phrase(letter, change, in_template, @criteria.phrases)
        == @has_own_phrase(letter, change.sentence)
    } by {
      passages.added_is_own(
        letter,
        change,
        @copying_in(letter, change.sentence),
        in_template,
        @criteria,
      )
    }

    prove every at, change in changed {
      added[at].has_own_signal()
        == passages.adds_phrase(letter, change, in_template, @criteria.phrases)
    }

    // These two keep the proof of the claim on high priority short.
    prove every at, change in changed {
      added[at].has_own_signal() == @has_own_phrase(letter, change.sentence)
        and sentences.split(letter).has(change.sentence)
        and not @is_copied(letter, change.sentence)
    }

    prove every sentence in sentences.split(letter) {
      @is_copied(letter, sentence) or any change in changed { change.sentence == sentence }
    }
  }

  Assessment {
    id,
    kind,
    template: if origin is :form_letter(at) | :personalized(at) {
      @template_names[at]
    } else {
      none
    },
    priority: if kind is :form_letter { :count_only } else { priority_of(added) },
    topics: topics_of(added),
    passages: added,
  }
}

// An original has no template, so every phrase in it is its sender's.
const no_phrases = phrases.Said()

fn Review.phrases_in(self, origin: templates.Origin) -> read phrases.Said {
  match origin {
    :form_letter(at) | :personalized(at) => @template_phrases[at]
    :original => no_phrases
  }
}

spec fn Review.is_copied(self, letter: words.Words, sentence: sentences.Sentence) -> Bool {
  match @templates.origin_of(letter) {
    :form_letter(_) => true
    :personalized(at) => @templates.has_whole(at, sentence.keys_in(letter))
    :original => false
  }
}

spec fn Review.has_own_phrase(self, letter: words.Words, sentence: sentences.Sentence) -> Bool {
  in_template = @phrases_in(@templates.origin_of(letter))
  passages.has_own_phrase(letter, sentence, @copying_in(letter, sentence), in_template, @criteria)
}

spec fn Review.copying_in(
  self,
  letter: words.Words,
  sentence: sentences.Sentence,
) -> changes.Copying {
  match @templates.origin_of(letter) {
    :form_letter(at) | :personalized(at) => changes.copying_in(letter, sentence, @templates, at)
    :original => changes.no_copying(letter)
  }
}

fn priority_of(added: [Passage]) -> Priority {
  claim (result is :high) == added.any(passage => passage.has_own_signal())

  if added.any(passage => passage.has_own_signal()) { return :high }
  if added.any(passage => not passage.findings.is_empty()) { :medium } else { :low }
}

fn topics_of(added: [Passage]) -> List<Text> {
  claim every section: Text { result.has(section) == cites(added, section) }
  claim every section in result { result.count_of(section) == 1 }

  citations = added.flat_map(passage => passage.findings.filter(each => each.criterion is :section))
  Set.of(citations.map(citation => citation.listed)).keys()
}

spec fn cites(added: [Passage], section: Text) -> Bool {
  any passage in added {
    any finding in passage.findings { finding.criterion is :section and finding.listed == section }
  }
}
