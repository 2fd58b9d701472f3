// Checks a setup, and indexes its templates, phrases and sections.
part of triage

pub fn Review.new(setup: Setup) -> Review fails SetupError {
  // The review has the templates that it was given, and every phrase.
  claim if succeeds { has_templates(result.templates, setup.templates) }
  claim if succeeds {
    result.template_names == setup.templates.map(template => template.name)
  }

  claim if succeeds {
    has_phrases(result.criteria.phrases, :evidence, setup.evidence)
  }

  claim if succeeds {
    has_phrases(result.criteria.phrases, :alternative, setup.alternatives)
  }

  // It has no other phrases.
  claim if succeeds {
    every phrase: phrases.Phrase {
      if result.criteria.phrases.has(phrase) {
        is_listed(
          phrase,
          if phrase.signal is :evidence { setup.evidence } else { setup.alternatives },
        )
      }
    }
  }

  // It has every section, and no others.
  claim if succeeds { has_sections(result.criteria.sections, setup.sections) }

  var names = Set<Text>(), index = templates.Index.new()
  for at, template in setup.templates {
    // The templates so far have been kept, each at its own position.
    invariant names.keys() == setup.templates[..at].map(each => each.name)

    reading = markup.read(template.text)
    letter = reader.words_in(reading)
    if not names.add(template.name) { fail :repeated_template(template.name) }
    if letter.size() == 0 { fail :empty_template(template.name) }
    index.add(letter)
  }

  var signals = phrases.Index.new()
  add_phrases(edit signals, :evidence, setup.evidence)
  add_phrases(edit signals, :alternative, setup.alternatives)
  template_phrases = index.keys.map(keys => signals.said_in(keys))
  criteria = passages.Criteria { phrases: signals, sections: index_sections(setup.sections) }
  Review { template_names: names.keys(), templates: index, criteria, template_phrases }
}

fn add_phrases(edit index: phrases.Index, signal: phrases.Signal, list: [Text]) {
  claim if succeeds { has_phrases(index, signal, list) }
  claim every other: phrases.Phrase {
    if (old index).has(other) { index.has(other) }
  }

  claim every other: phrases.Phrase {
    if index.has(other) {
      (old index).has(other) or (other.signal == signal and is_listed(other, list))
    }
  }

  for listed in list {
    keys = keys_of(listed)
    if keys.is_empty() { fail SetupError.empty_phrase(listed) }
    index.add(phrases.Phrase { signal, listed, keys })
  }
}

fn index_sections(list: [Text]) -> sections.Index {
  claim if succeeds { has_sections(result, list) }

  var index = sections.Index.new()
  for at, listed in list {
    invariant has_sections(index, list[..at])

    reading = markup.read(listed)
    if not index.add(listed, reader.words_in(reading)) { fail SetupError.empty_section(listed) }
  }

  index
}

spec fn has_sections(index: sections.Index, list: [Text]) -> Bool {
  (every listed in list {
    any spelling, _ in index.listed { sections.number_in(words_of(listed)) == spelling }
  })
    and every spelling, kept in index.listed {
      any listed in list {
        listed == kept and sections.number_in(words_of(listed)) == spelling
      }
    }
}

spec fn has_templates(index: templates.Index, list: [Template]) -> Bool {
  index.keys.size == list.size and every at, template in list {
    letter = words_of(template.text)
    index.keys[at] == letter.keys
      and index.has_breaks_of(at, letter)
      and index.patterns[at] == blanks.patterns_in(letter)
  }
}

spec fn has_phrases(index: phrases.Index, signal: phrases.Signal, list: [Text]) -> Bool {
  every listed in list {
    keys = keys_of(listed)
    keys.size > 0 and index.has(phrases.Phrase { signal, listed, keys })
  }
}

spec fn is_listed(phrase: phrases.Phrase, list: [Text]) -> Bool {
  any listed in list { phrase.listed == listed and phrase.keys == keys_of(listed) }
}
