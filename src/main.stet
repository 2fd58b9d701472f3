// The command that drives the library: triage SETUP COMMENTS [--json] [--digest]
import cli
import csv
import format
import io
import json
import system
import ./listing
import ./triage/triage

// Sorts public comments, and lists what each sender added, the most pressing first.
data Options {
  setup: cli.File,     // JSON with templates, sections, evidence and alternatives
  comments: cli.File,  // CSV with the columns id and text
  as_json: Bool,       // print the whole report as JSON
  as_digest: Bool,     // quote text that several comments share just once
}

Options is cli.Cli {
  setup as "SETUP", comments as "COMMENTS", as_json as "--json", as_digest as "--digest"
}

data Row { id: Text, text: Text }

Row is csv.Csv

// In JSON, this has a report's own fields, and then one more.
data DigestedReport { report: format.Flat<triage.Report>, digest: triage.Digest }

DigestedReport is json.Json

type BadInput { message: Text }

fn read_review(file: cli.File) -> triage.Review {
  // The review is of the whole setup that the file holds.
  claim if succeeds {
    any read_text(from) returned contents {
      from == file
        and if json.decode_strict<triage.Setup>(contents.trim_prefix("\u{feff}")) returns setup {
          if triage.Review.new(setup) returns review { identical(result, review) }
        }
    }
  }

  text = read_text(file)

  // Strict, since a list with a misspelled name would otherwise be left out without a word.
  triage.Review.new(json.decode_strict<triage.Setup>(text.trim_prefix("\u{feff}"))) catch e {
    fail BadInput { message: "{file.text()}: {e}" }
  }
}

fn make_report(options: Options) -> triage.Report {
  // Every row that's read is reported, under its own id and with quotes from its own text.
  claim if succeeds {
    any read_text(file) returned contents {
      file == options.comments
        and if csv.decode<Row>(contents, ',') returns rows {
          result.assessments.size == rows.size and every at, row in rows {
            result.assessments[at].id == row.id
              and result.assessments[at].passages.all(passage => passage.is_quoted_from(row.text))
          }
        }
    }
  }

  // It's the library's report on that setup and on the whole text of each row, with nothing
  // changed.
  claim if succeeds {
    any read_review(setup_file) returned given {
      any read_text(file) returned contents {
        setup_file == options.setup
          and file == options.comments
          and if csv.decode<Row>(contents, ',') returns rows {
            comments = rows.map(row => triage.Comment { id: row.id, text: row.text })
            if given.report(comments) returns report { result == report }
          }
      }
    }
  }

  // So it can be digested.
  claim if succeeds {
    triage.is_reading_order(result.reading_order, result.assessments)
  }

  review = read_review(options.setup)
  text = read_text(options.comments)
  {
    rows = csv.decode<Row>(text, ',')
    review.report(rows.map(row => triage.Comment { id: row.id, text: row.text }))
  } catch e {
    fail BadInput { message: "{options.comments.text()}: {e}" }
  }
}

fn read_text(file: cli.File) -> Text {
  io.read_text(file.path()) catch e { fail BadInput { message: "{e}" } }
}

fn with_digest(take report: triage.Report) -> DigestedReport {
  proved require triage.is_reading_order(report.reading_order, report.assessments)

  claim result.report.value == old report and result.digest == (old report).digest()

  digest = report.digest()
  DigestedReport { report: format.Flat(report), digest }
}

fn main() -> u8 {
  // The command only exits with 0 once it has printed the whole of a report.
  claim if result == 0 {
    any make_report(options) returned report {
      io.printed() == match (options.as_json, options.as_digest) {
        (false, false) => listing.render(report).bytes
        (false, true) => listing.render_digest(report, report.digest()).bytes
        (true, false) => "{json.encode(report)}\n".bytes
        (true, true) => "{json.encode(with_digest(report))}\n".bytes
      }
    }
  }

  options = cli.read<Options>("triage") catch e { return cli.report(e) }
  report = make_report(options) catch e {
    return io.report(2, "triage: {system.unquoted_line(e.message)}")
  }

  output = match (options.as_json, options.as_digest) {
    (false, false) => listing.render(report)
    (false, true) => listing.render_digest(report, report.digest())
    (true, false) => "{json.encode(report)}\n"
    (true, true) => "{json.encode(with_digest(report))}\n"
  }

  io.with_stdout(add => add(output)) catch e {
    return io.report(3, "triage: the report is incomplete: {e}")
  }

  0
}
