// These tests run the real main on a simulated machine.
import server/scenarios { CommandResult, run_command, write_file }

const sample_setup: [u8] = embed "../examples/setup.json"
const sample_comments: [u8] = embed "../examples/comments.csv"
const sample_report: [u8] = embed "../examples/report.txt"

fn with_samples(scene: fn()) {
  scenarios.run(main, autostart: false, () => {
    write_file("setup.json", sample_setup)
    write_file("comments.csv", sample_comments)
    scene()
  })
}

fn run_json() -> triage.Report {
  json.decode<triage.Report>(run_command("setup.json comments.csv --json").stdout)
}

fn refusal(message: Str) -> CommandResult {
  CommandResult { exit_code: 2, stderr: "triage: {message}\n" }
}

test "the samples are sorted" with scenarios {
  with_samples(() => {
    report = run_json()
    expect report.totals == triage.Totals { form_letters: 2, personalized: 3, originals: 1 }
    expect report.reading_order.map(at => report.assessments[at].id) == ["C-3", "C-5", "C-4", "C-2"]
  })
}

test "the samples are listed for a reviewer" with scenarios {
  with_samples(() => {
    expect run_command("setup.json comments.csv")
      == CommandResult { stdout: sample_report.utf8_lossy() }
  })
}

const readme: [u8] = embed "../README.md"
const wells_setup: [u8] = embed "../examples/wells.json"
const wells_comments: [u8] = embed "../examples/wells.csv"

fn is_in_readme(kind: Str, block: [u8]) -> Bool {
  readme.contains(concat(["```{kind}\n", block, "```\n"]))
}

test "the README's example runs as it's shown" with scenarios {
  expect is_in_readme("json", wells_setup) and is_in_readme("csv", wells_comments)
  scenarios.run(main, autostart: false, () => {
    write_file("wells.json", wells_setup)
    write_file("wells.csv", wells_comments)
    expect is_in_readme("text", run_command("wells.json wells.csv").stdout)

    output = run_command("wells.json wells.csv --digest").stdout
    digest = output.cut_text("\nDigest: ").1 else panic("no digest")
    expect is_in_readme("text", "Digest: {digest}")
  })
}

test "a quote survives the trip from CSV to JSON" with scenarios {
  with_samples(() => {
    write_file(
      "comments.csv",
      "\u{feff}text,date,id\r\n\"A \"\"café\"\",\r\n\tb\u{1b}\",x,1\r\n,x,2\r\n",
    )
    report = run_json()
    expect report.assessments[0].passages[0].quote.text == "A \"café\",\r\n\tb\u{1b}"
    expect report.totals.originals == 2
  })
}

test "a row with no id is counted, and offsets take in a text's spaces" with scenarios {
  with_samples(() => {
    write_file("comments.csv", "id,text\n,  No. \n")
    [assessment] = run_json().assessments else panic("not counted once")
    expect assessment.passages[0].quote == triage.Quote { start: 2, end: 5, text: "No." }
  })
}

test "a setup may begin with a byte order mark" with scenarios {
  with_samples(() => {
    write_file("setup.json", concat(["\u{feff}", sample_setup]))
    expect run_command("setup.json comments.csv").stdout == sample_report.utf8_lossy()
  })
}

table BadComments | contents: Str           | reason: Str {
  repeated_id     | "id,text\n1,a\n1,b\n"   | `two comments have the id "1"`
  short_row       | "id,text\n1,a\n2\n"     | "a row has a different number of cells than the header, on line 3"
  open_quote      | "id,text\n1,\"a\n2,b\n" | "a quote isn't closed, on line 2"
  no_text         | "id\n1\n"               | "text: there's no column with this name, on line 1"
}

test "comments that can't all be counted are refused" with scenarios {
  bad = each(BadComments.all)
  with_samples(() => {
    write_file("bad.csv", bad.contents)
    expect run_command("setup.json bad.csv") == refusal("bad.csv: {bad.reason}")
  })
}

table BadSetup | contents: Str                             | reason: Str {
  misspelled   | `{"evidense": []}`                        | "line 1: evidense isn't allowed here. Did you mean evidence?"
  repeated     | `{"evidence": ["study"], "evidence": []}` | `"evidence": appears twice`
  blank        | `{"evidence": [" "]}`                     | `the phrase " " has no words`
}

test "a setup that would lose a criterion is refused" with scenarios {
  bad = each(BadSetup.all)
  with_samples(() => {
    write_file("bad.json", bad.contents)
    expect run_command("bad.json comments.csv") == refusal("bad.json: {bad.reason}")
  })
}

test "a file that can't be read exactly is refused" with scenarios {
  with_samples(() => {
    write_file("latin1.csv", concat(["id,text\n1,caf", [0xe9]]))
    expect run_command("setup.json latin1.csv") == refusal(`"latin1.csv": it isn't UTF-8 text`)
    expect run_command("setup.json gone.csv") == refusal(`"gone.csv": no such file or folder`)
  })
}

const campaign = """
  id,text
  A,Drop section 4. Ann
  B,Drop section 4. Bo
  C,DROP SECTION 4!
  """

test "a digest follows the listing's counts" with scenarios {
  with_samples(() => {
    write_file("comments.csv", campaign)
    expect run_command("setup.json comments.csv --digest") == CommandResult {
      stdout: """
        3 comments: 0 form, 0 personalized, 3 original

        Templates
          Family farms: 0 form, 0 personalized

        Sections
          3.2: 0 comments
          4: 3 comments
          5.1(b): 0 comments

        Digest: 5 passages, 3 quoted

        [medium] A, original
          topics: 4
          "Drop section 4."
            #1, in 3 comments
            section: "4"
          "Ann"

        [low] B, original
          repeats: #1
          "Bo"

        Nothing new
          #1: C

        """,
    }
  })
}

test "in JSON, a digest is one more field of the report" with scenarios {
  opposition = "I oppose this rule. Our data show harm under section 4."
  texts: List<Text> = [
    "{opposition} Ann Lee",
    "{opposition} Bo Diaz",
    opposition,
    opposition.upper_ascii().replace(".", "!"),
  ]
  digest = json.parse("""
    \{"entries": [\{"comment": 0, "priority": "high", "topics": ["4"], "quoted": [0, 1, 2]},
                 \{"comment": 1, "priority": "low", "topics": [], "quoted": [2]}],
     "shared": [\{"comment": 0, "passage": 0, "comments": [0, 1, 2, 3]},
                \{"comment": 0, "passage": 1, "comments": [0, 1, 2, 3]}],
     "nothing_new": [2, 3]}
    """)
    .json()

  with_samples(() => {
    write_file("setup.json", `{"sections": ["4"], "evidence": ["data show"]}`)
    write_file("comments.csv", "id,text\nA,{texts[0]}\nB,{texts[1]}\nC,{texts[2]}\nD,{texts[3]}\n")
    expect run_json().assessments.map(each => each.priority) == [:high, :high, :high, :high]

    fields = run_command("setup.json comments.csv --json").stdout.trim_suffix("}\n")
    expect run_command("setup.json comments.csv {each("--json --digest", "--digest --json")}")
      == CommandResult { stdout: "{fields},\"digest\":{digest}}\n" }
  })
}

test "a digest is refused as a listing is" with scenarios {
  bad = each(BadComments.all)
  with_samples(() => {
    write_file("bad.csv", bad.contents)
    expect run_command("setup.json bad.csv --digest") == refusal("bad.csv: {bad.reason}")
  })
}
