// The letters and setups that the tests of several subjects share.
import ./triage { Setup, Template }

pub const plain_setup = Setup { evidence: ["studies show", "we measured"] }

pub const wells_opening = "I urge you to withdraw the proposed rule on wells."
pub const limit_opening = "Please keep the present nitrate limit."
pub const limit_claim = "In all of our counties our data do not show harm from the present limit."
pub const limit_letter: Text = "{limit_opening} {limit_claim}"
pub const opposition = "I oppose this rule. Our data show harm under section 4."

pub fn wells_claim(job: Str, town: Str) -> Text {
  "I am a {job} and studies show that {town} will suffer under section 4."
}

pub fn wells(job: Str, town: Str) -> Text { "{wells_opening} {wells_claim(job, town)}" }

// It has two templates, and the first has blanks.
pub const wells_setup = Setup {
  templates: [
    Template { name: "Wells", text: wells("___", "___") },
    Template { name: "Limit", text: limit_letter },
  ],
  sections: ["3.2", "3.2(a)", "3.2(b)", "3.2(c)", "4"],
  evidence: ["studies show", "data show", "we measured"],
}

pub const ranches = """
  I don't support this rule.

  Studies show that § 4 would hurt family farms & ranches.

  Please withdraw it and start again.
  """

// The same letter, as a docket's website exports it.
pub const exported: Text = "I don&#39;t support this rule.<br/><br/>"
  + "Studies show that &sect;&nbsp;4 would hurt family farms &amp; ranches.<br/><br/>"
  + "Please withdraw it and start again."

pub const ranches_setup = Setup {
  ..plain_setup,
  templates: [Template { name: "Ranches", text: ranches }],
  sections: ["3.2", "4"],
}

pub const farms_opening = "I write to oppose section 3.2 of the proposed rule."
const farms_claim = "Studies show that family farms in my county cannot afford weekly testing."
pub const farms_ending = "Please do not adopt section 4 as it is written."
pub const campaign: Text = "{farms_opening} {farms_claim} {farms_ending}"

pub const farms_setup = Setup {
  ..plain_setup,
  templates: [Template { name: "farms", text: campaign }],
  sections: ["3.2", "4", "5.1"],
  alternatives: ["instead"],
}
