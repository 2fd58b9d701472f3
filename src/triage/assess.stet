// Gives one comment its kind, its passages, its priority and its topics.
part of triage

// A comment is judged by the plain characters that it stands for, and quoted as it was written.
pub fn Review.assess(self, comment: Comment) -> Assessment {
  claim result.id == comment.id
  claim every passage in result.passages { passage.is_quoted_from(comment.text) }

  // Nothing but the quotes differs from the plain text's assessment, so its claims carry over.
  claim @assess_plain(comment.id, words_of(comment.text)) returns _
  claim result.stands_for(@assess_plain(comment.id, words_of(comment.text)), comment.text)

  reading = markup.read(comment.text)
  letter = reader.words_in(reading)
  var assessment = @assess_plain(comment.id, letter)
  if reading.has_markup_or_invisible() {
    assessment.passages =
      assessment.passages.map(passage => passages.as_written(passage, letter, reading))
  } else {
    prove every passage in assessment.passages { passage.stands_for(passage, comment.text) } by {
      passages.stands_for_itself(passage, comment.text)
    }
  }

  assessment
}

spec fn Assessment.stands_for(self, plain: Assessment, source: Str) -> Bool {
  @kind == plain.kind
    and @template == plain.template
    and @priority == plain.priority
    and @topics == plain.topics
    and @passages.size == plain.passages.size
    and every at, passage in @passages { passage.stands_for(plain.passages[at], source) }
}

// The letter's markup and invisible characters have been read already, so whatever still looks like
// markup is ordinary text. The result quotes the plain text.
fn Review.assess_plain(self, id: Str, letter: words.Words) -> Assessment {
  claim result.id == id
  claim every passage in result.passages { passage.is_quoted_from(letter.text) }

  // A comment is only set aside if it has exactly a template's words, and then it earns nothing.
  claim (result.kind is :form_letter) == @templates.keys.has(letter.keys)
  claim (result.kind is :form_letter) == (result.priority is :count_only)
  claim if result.kind is :form_letter { result.passages.is_empty() }

  // A copy names the template that it came from, and an original names none.
  claim match @templates.origin_of(letter) {
    :form_letter(at) => result.kind is :form_letter and result.template == @template_names.get(at)
    :personalized(at) => result.kind is :personalized and result.template == @template_names.get(at)
    :original => result.kind is :original and result.template is none
  }

  claim result.kind is :original or (result.template is some(name) and @template_names.has(name))

  // Each raised priority and each topic has a finding that earned it, and no finding is ignored.
  claim (result.priority is :high | :medium) == result.passages.any(each => each.findings.size > 0)
  claim every section: Text {
    result.topics.has(section) == cites(result.passages, section)
  }

  claim every section in result.topics { result.topics.count_of(section) == 1 }

  // However much was copied, each sentence that the template doesn't have as a whole is a passage,
  // with a finding for every listed phrase and every citation in it.
  claim every sentence in sentences.split(letter) {
    @is_copied(letter, sentence)
      or any passage in result.passages { passages.shows(passage, letter, sentence, @criteria) }
  }

  // And there are no other passages, so a sentence that was left unchanged earns nothing.
  claim every passage in result.passages {
    any sentence in sentences.split(letter) {
      not @is_copied(letter, sentence) and passages.shows(passage, letter, sentence, @criteria)
    }
  }

  // A phrase of the sender's own earns high priority, and nothing else does.
  claim (result.priority is :high) == any sentence in sentences.split(letter) {
    not @is_copied(letter, sentence) and @has_own_phrase(letter, sentence)
  }

  // A phrase is only called the template's if the template has it, and any other earns high.
  claim every passage in result.passages {
    passages.credits_only(
      passage.findings,
      @phrases_in(@templates.origin_of(letter)),
      @criteria.phrases,
    )
  }

  claim (result.priority is :high) == result.passages.any(passage => passage.has_own_signal())

  origin = @templates.origin_of(letter)
  (kind, changed) = match origin {
    :form_letter(_) => (Kind.form_letter, List<changes.Change>())
    :personalized(at) => (Kind.personalized, changes.in_copy(letter, @templates, at))
    :original => (Kind.original, changes.in_original(letter))
  }

  in_template = @phrases_in(origin)
  examined = changed.map(change => passages.examine(letter, change, in_template, @criteria))
  if kind is not :form_letter {
    proof signals_are_own(self, letter, changed, examined)
  }

  Assessment {
    id,
    kind,
    template: if origin is :form_letter(at) | :personalized(at) {
      @template_names[at]
    } else {
      none
    },
    priority: if kind is :form_letter { :count_only } else { priority_of(examined) },
    topics: topics_of(examined),
    passages: examined,
  }
}

// An original has no template, so every phrase in it is its sender's.
const no_phrases = phrases.Said()

fn Review.phrases_in(self, origin: templates.Origin) -> read phrases.Said {
  match origin {
    :form_letter(at) | :personalized(at) => @template_phrases[at]
    :original => no_phrases
  }
}

spec fn Review.is_copied(self, letter: words.Words, sentence: sentences.Sentence) -> Bool {
  match @templates.origin_of(letter) {
    :form_letter(_) => true
    :personalized(at) => @templates.has_whole(at, sentence.keys_in(letter))
    :original => false
  }
}

spec fn Review.has_own_phrase(self, letter: words.Words, sentence: sentences.Sentence) -> Bool {
  in_template = @phrases_in(@templates.origin_of(letter))
  passages.has_own_phrase(letter, sentence, @copying_in(letter, sentence), in_template, @criteria)
}

spec fn Review.copying_in(
  self,
  letter: words.Words,
  sentence: sentences.Sentence,
) -> changes.Copying {
  match @templates.origin_of(letter) {
    :form_letter(at) | :personalized(at) => changes.copying_in(letter, sentence, @templates, at)
    :original => changes.no_copying(letter)
  }
}

fn priority_of(passages: [Passage]) -> Priority {
  claim (result is :high) == passages.any(passage => passage.has_own_signal())

  if passages.any(passage => passage.has_own_signal()) { return :high }
  if passages.any(passage => not passage.findings.is_empty()) { :medium } else { :low }
}

fn topics_of(passages: [Passage]) -> List<Text> {
  claim every section: Text { result.has(section) == cites(passages, section) }
  claim every section in result { result.count_of(section) == 1 }

  citations =
    passages.flat_map(passage => passage.findings.filter(each => each.criterion is :section))
  Set.of(citations.map(citation => citation.listed)).keys()
}

spec fn cites(passages: [Passage], section: Text) -> Bool {
  any passage in passages {
    any finding in passage.findings { finding.criterion is :section and finding.listed == section }
  }
}
