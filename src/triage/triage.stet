// Sorts public comments into form letters, personalized copies and originals, and applies review
// criteria to what each sender added. This module is the library's whole interface. Its main types
// are here, and its calls are in these parts:
// - indexing.stet has `Review.new`, which checks a setup.
// - assess.stet has `Review.assess`, for one comment.
// - batch.stet has `Review.report`, for a docket.
// - digest.stet has `Report.digest`.
pub module

part assess
part batch
part digest
part harms
part indexing
part proofs/copies
part proofs/credits
part proofs/firsts
part proofs/gists
part proofs/new_words
part proofs/ranks
part proofs/signals
part sharing

import json { Json }
import ./blanks
import ./changes
import ./markup
import ./passages
import ./phrases
import ./reader { keys_of, words_of }
import ./sections
import ./sentences
import ./templates
import ./words

pub type Authorship = changes.Authorship
pub type Criterion = passages.Criterion
pub type Finding = passages.Finding
pub type Passage = passages.Passage
pub type Quote = passages.Quote

// What the reviewers supply, besides the comments. Markup is read in a section or a phrase as it is
// in a comment, but each is reported as it was listed.
pub data Setup {
  templates: List<Template> = [],
  sections: List<Text> = [],      // the proposal's section numbers, such as 3.2 or 60.5(a)
  evidence: List<Text> = [],      // phrases that signal evidence, such as "our data show"
  alternatives: List<Text> = [],  // phrases that signal an alternative, such as "instead"
}

pub Setup is Json

// Either text may have an export's markup, such as <br/> and &sect;. In a template's, three or more
// underscores in a row mark a blank.
pub data Template { name: Text, text: Text }
pub data Comment { id: Text, text: Text }

pub type SetupError =
  | repeated_template(Text)
  | empty_template(Text)
  | empty_section(Text)
  | empty_phrase(Text)

SetupError is Shown {
  fn text(self) -> Text {
    match self {
      :repeated_template(name) => "two templates are named \"{name}\""
      :empty_template(name) => "the template \"{name}\" has no words"
      :empty_section(listed) => "the section \"{listed}\" has no number"
      :empty_phrase(listed) => "the phrase \"{listed}\" has no words"
    }
  }
}

pub type Kind = form_letter | personalized | original

// These are in reading order.
pub type Priority =
  | high        // The sender's own writing signals evidence or an alternative.
  | medium      // A passage meets the criteria in some other way.
  | low         // No passage meets them.
  | count_only  // It's a form letter, so reading the template is enough.

pub data Assessment {
  id: Text,
  kind: Kind,
  template: Text?,  // the name of the one that it was copied from
  priority: Priority,
  topics: List<Text>,       // the sections that its passages cite, in the order first cited
  passages: List<Passage>,  // all that the sender wrote or edited, with findings or without
}

// A setup that's been checked and indexed.
pub type Review {
  template_names: List<Text>,
  templates: templates.Index,
  criteria: passages.Criteria,
  template_phrases: List<phrases.Said>,  // the listed phrases that each template has
}
  // Copies are counted by their template's name, so each template needs one of its own.
  claim @template_names.size == @templates.keys.size
  claim every name in @template_names { @template_names.count_of(name) == 1 }

  claim @template_phrases.size == @templates.keys.size
  claim every at, said in @template_phrases {
    @criteria.phrases.is_said_in(said, @templates.keys[at])
  }
