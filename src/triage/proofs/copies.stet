// Shows that the templates' counts take in each copy once.
part of triage

// If each copy names one of the templates, then their counts add up to the number of copies.
proof fn copies_add_up(names: [Text], kind: Kind, assessments: [Assessment]) {
  require every name in names { names.count_of(name) == 1 }
  require every each in assessments {
    each.kind != kind or (each.template is some(name) and names.has(name))
  }

  claim names.sum(name => copies_of(name, kind, assessments))
    == assessments.count(each => each.kind == kind)

  if assessments.last() is some(last) {
    earlier = assessments[..assessments.size - 1]
    copies_add_up(names, kind, earlier)
    one_more_copy(names, kind, earlier, last)
  }
}

proof fn one_more_copy(names: [Text], kind: Kind, earlier: [Assessment], last: Assessment) {
  claim names.sum(name => copies_of(name, kind, earlier + [last]))
    == names.sum(name => copies_of(name, kind, earlier))
      + if last.kind == kind and last.template is some(name) { names.count_of(name) } else { 0 }

  if names.size > 0 { one_more_copy(names[..names.size - 1], kind, earlier, last) }
}
