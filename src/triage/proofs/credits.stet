// Follows a phrase that's called the template's back to the setup's text of that template.
part of triage

proof fn credited_phrase_is_said(
  setup: Setup,
  review: Review,
  id: Str,
  letter: words.Words,
  passage: Passage,
  finding: Finding,
) {
  require review.assess_plain(id, letter) returns _
  require has_templates(review.templates, setup.templates)
  require review.template_names == setup.templates.map(template => template.name)
  require every phrase: phrases.Phrase {
    if review.criteria.phrases.has(phrase) { phrase.keys == keys_of(phrase.listed) }
  }

  require review.assess_plain(id, letter).passages.has(passage), passage.findings.has(finding)
  require finding.criterion is not :section, not finding.is_added

  claim says(review.assess_plain(id, letter).template, finding.listed, setup)

  origin = review.templates.origin_of(letter)
  prove review.phrases_in(origin).has(keys_of(finding.listed))
  if origin is :form_letter(at) | :personalized(at) {
    prove phrases.has_in_a_row(review.templates.keys[at], keys_of(finding.listed))
  }
}
