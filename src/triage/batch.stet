// Assesses all of a docket's comments, counts them, and puts them in reading order.
part of triage

// The lists of numbers in a report are positions in `assessments`.
pub data Report {
  totals: Totals,
  campaigns: List<Campaign>,      // one for each template
  topics: List<Topic>,            // one for each section
  reading_order: List<Size>,      // every comment but the form letters, the most pressing first
  assessments: List<Assessment>,  // one for each comment, in the order given
}

pub Report is Json

pub data Totals { form_letters: Size, personalized: Size, originals: Size }
pub data Campaign { template: Text, form_letters: Size, personalized: Size }
pub data Topic { section: Text, comments: List<Size> }  // They're in reading order.

// Two comments with one id may be the same submission or different ones, so they can't be counted.
pub data RepeatedId { id: Text }

RepeatedId is Shown {
  fn text(self) -> Text { "two comments have the id \"{@id}\"" }
}

pub fn Review.report(self, comments: [Comment]) -> Report fails RepeatedId {
  claim fails == has_repeated_id(comments)

  // Every comment is assessed once, and counted once.
  claim if succeeds {
    result.assessments == comments.map(comment => @assess(comment))
  }

  claim if succeeds {
    result.totals.form_letters + result.totals.personalized + result.totals.originals
      == comments.size
  }

  claim if succeeds { result.totals.are_of(result.assessments) }

  // Each template counts its own copies.
  claim if succeeds {
    result.campaigns.map(campaign => campaign.template) == @template_names
  }

  claim if succeeds {
    result.campaigns.all(campaign => campaign.is_of(result.assessments))
  }

  // No copy is counted under two templates, or under none.
  claim if succeeds {
    result.campaigns.sum(campaign => campaign.form_letters) == result.totals.form_letters
      and result.campaigns.sum(campaign => campaign.personalized) == result.totals.personalized
  }

  // Each section lists the comments that have it as a topic, in reading order.
  claim if succeeds {
    result.topics.map(topic => topic.section) == @criteria.sections.listed.values()
  }

  claim if succeeds {
    every topic in result.topics {
      topic.comments == readers_of(topic.section, result.assessments, result.reading_order)
    }
  }

  // Every comment but a form letter is read once, and never after one of lower priority.
  claim if succeeds { is_reading_order(result.reading_order, result.assessments) }

  if repeated_id(comments) is some(id) { fail RepeatedId { id } }

  assessments = comments.map(comment => @assess(comment))
  reading_order = in_reading_order(assessments)
  Report {
    totals: totals_of(assessments),
    campaigns: campaigns_of(@template_names, assessments),
    topics: topics_in(@criteria.sections.numbers(), assessments, reading_order),
    reading_order,
    assessments,
  }
}

fn repeated_id(comments: [Comment]) -> Text? {
  claim (result is not none) == has_repeated_id(comments)

  var seen = Set<Text>()
  for at, comment in comments {
    invariant every id: Text {
      seen.has(id) == comments[..at].any(earlier => earlier.id == id)
    }

    if not seen.add(comment.id) { return comment.id }
  }

  none
}

spec fn has_repeated_id(comments: [Comment]) -> Bool {
  any later in 0..comments.size {
    any at in 0..later { comments[at].id == comments[later].id }
  }
}

spec fn Totals.are_of(self, assessments: [Assessment]) -> Bool {
  @form_letters == assessments.count(each => each.kind is :form_letter)
    and @personalized == assessments.count(each => each.kind is :personalized)
    and @originals == assessments.count(each => each.kind is :original)
}

spec fn Campaign.is_of(self, assessments: [Assessment]) -> Bool {
  @form_letters == copies_of(@template, :form_letter, assessments)
    and @personalized == copies_of(@template, :personalized, assessments)
}

spec fn copies_of(template: Text, kind: Kind, assessments: [Assessment]) -> Int {
  assessments.count(each => each.kind == kind and each.template == template)
}

spec fn readers_of(section: Text, assessments: [Assessment], order: [Size]) -> [Size] {
  order.filter(at => assessments.get(at) is some(each) and each.topics.has(section))
}

fn totals_of(assessments: [Assessment]) -> Totals {
  claim result.form_letters + result.personalized + result.originals == assessments.size

  Totals {
    form_letters: assessments.count(each => each.kind is :form_letter),
    personalized: assessments.count(each => each.kind is :personalized),
    originals: assessments.count(each => each.kind is :original),
  }
}

fn campaigns_of(names: [Text], assessments: [Assessment]) -> List<Campaign> {
  proved require every name in names { names.count_of(name) == 1 }
  proved require every each in assessments {
    each.kind is :original or (each.template is some(name) and names.has(name))
  }

  claim result.map(campaign => campaign.template) == names
  claim result.all(campaign => campaign.is_of(assessments))
  claim result.sum(campaign => campaign.form_letters)
    == assessments.count(each => each.kind is :form_letter)
  claim result.sum(campaign => campaign.personalized)
    == assessments.count(each => each.kind is :personalized)

  proof copies_add_up(names, :form_letter, assessments)
  proof copies_add_up(names, :personalized, assessments)
  names.map(name => campaign_of(name, assessments))
}

fn campaign_of(template: Str, assessments: [Assessment]) -> Campaign {
  claim result.template == template and result.is_of(assessments)

  Campaign {
    template,
    form_letters: assessments.count(
      each => each.kind is :form_letter and each.template == template
    ),
    personalized: assessments.count(
      each => each.kind is :personalized and each.template == template
    ),
  }
}

fn in_reading_order(assessments: [Assessment]) -> List<Size> {
  claim is_reading_order(result, assessments)

  order_of(assessments.map(each => rank_of(each.priority, each.passages)))
}

fn order_of(ranks: [Rank]) -> List<Size> {
  List
    .filled_by(ranks.size, at => Size(at))
    .filter(at => ranks[at].0 != Int(Priority.count_only))
    .sorted_by(at => ranks[at])
}

pub spec fn is_reading_order(order: [Size], assessments: [Assessment]) -> Bool {
  order.all(at => at < assessments.size)
    and every at, assessment in assessments {
      order.count_of(at) == if assessment.priority is :count_only { 0 } else { 1 }
    }
    and every later in 0..order.size {
      every at in 0..later {
        Int(assessments[order[at]].priority) <= Int(assessments[order[later]].priority)
      }
    }
}

type Rank = (Int, Int, Int)

// Within a priority, those that meet more of the criteria come first, and then those that add more
// words, which leaves the bare signatures for last.
fn rank_of(priority: Priority, passages: [Passage]) -> Rank {
  claim result.0 == Int(priority)

  criteria_met = Criterion.all.count(criterion => {
    passages.any(passage => passage.findings.any(found => found.criterion == criterion))
  })

  (Int(priority), -criteria_met, -passages.sum(each => each.added_words))
}

fn topics_in(numbers: [Text], assessments: [Assessment], reading_order: [Size]) -> List<Topic> {
  proved require every each in assessments {
    every section in each.topics { each.topics.count_of(section) == 1 }
  }

  claim result.map(topic => topic.section) == numbers
  claim every topic in result {
    topic.comments == readers_of(topic.section, assessments, reading_order)
  }

  var readers = Map<Text, List<Size>>()
  for done, at in reading_order {
    invariant every section: Text {
      (readers.get(section) else []) == readers_of(section, assessments, reading_order[..done])
    }

    spec before = readers
    for cited, topic in assessments[at].topics {
      invariant every section: Text {
        (readers.get(section) else [])
          == (before.get(section) else [])
            + if assessments[at].topics[..cited].has(section) { [at] } else { [] }
      }

      readers.get_or_insert(topic, []).push(at)
    }
  }

  numbers.map(section => Topic { section, comments: readers.get(section) else [] })
}
