import cli
import io
import system
import ./camps { camp_headings }
import ./drawn { drawn_headings }
import ./errors { estimates_of }
import ./frame { plan_headings, site_headings }
import ./interviews { interview_columns }
import ./kinds { BadKind, Kinds }
import ./report
import ./sheet { BadInput, Columns, Sheet }
import ./survey { BadStratum, Sheets, Survey }
import ./warnings

// Computes each household's exact chance of being surveyed, its weight, and weighted livestock
// totals, from CSV files.
data Options {
  plan: cli.File,        // stratum, districts_drawn, district, sites_drawn
  sites: cli.File,       // site, district
  camps: cli.File,       // household, site: each site where the household could have been reached
  interviews: cli.File,  // household, site, and a column for each kind of livestock
  drawn: cli.File?,      // site: each site that was really drawn, so that only strays are flagged
  livestock: Text?,      // the columns to total, as in goats,sheep, if not all of them
  stratum: Text?,        // narrow the results to the households that camp in this stratum
  errors: Bool,          // add each total's variance, standard error and 95% interval
  csv: Table?,           // print just this table, as CSV
}

type Table = weights | totals

Options is cli.Cli {
  livestock as "--livestock KINDS", stratum as "--stratum NAME", csv as "--csv"
}

const needs_a_look: u8 = 1
const bad_input: u8 = 2
const output_lost: u8 = 3

fn read_sheet(file: cli.File, columns: Columns) -> Sheet {
  Sheet.parse(file.text(), io.read_text(file.path()), columns)
}

// Also returns the warnings about the files, so that their sheets, which are large, needn't be
// kept.
fn read_survey(options: Options) -> (Survey, List<Text>) {
  livestock = options.livestock.map(list => Kinds.parse(list))
  sheets = Sheets {
    plan: read_sheet(options.plan, Columns { needed: plan_headings }),
    sites: read_sheet(options.sites, Columns { needed: site_headings }),
    camps: read_sheet(options.camps, Columns { needed: camp_headings }),
    interviews: read_sheet(options.interviews, interview_columns(livestock)),
    drawn: options.drawn.map(file => read_sheet(file, Columns { needed: copy drawn_headings })),
  }

  var survey = Survey.read(sheets, livestock)
  if options.stratum is some(name) { survey.choose_stratum(name) }
  file_warnings = warnings.about_files(sheets, survey)
  (survey, file_warnings)
}

fn complain(exit_code: u8, message: Str) -> u8 {
  io.report(exit_code, "survey-weights: {system.unquoted_line(message)}")
}

fn main() -> u8 {
  options = cli.read<Options>("survey-weights", reject_repeats: true) catch e {
    return cli.report(e)
  }

  (survey, file_warnings) = read_survey(options) catch e {
    return match e {
      BadKind(kind) => complain(bad_input, "--livestock: {kind.problem}")
      BadStratum(stratum) => complain(bad_input, "--stratum: {stratum.problem}")
      BadInput(input) => complain(bad_input, "{input.file}:{input.line}: {input.problem}")
      io.Error(reason) => complain(bad_input, "{reason.unquoted()}")
    }
  }

  estimates = if options.csv != :weights { estimates_of(survey, options.errors) } else { [] }
  output = match options.csv {
    none => report.tables(survey, estimates)
    some(:weights) => report.weights_csv(survey)
    some(:totals) => report.totals_csv(estimates)
  }

  io.write_stdout(output) catch e {
    return complain(output_lost, "the output is incomplete: {e}")
  }

  all = file_warnings + warnings.about_results(survey, estimates)
  if all.is_empty() { 0 } else { complain(needs_a_look, all.join("; ")) }
}
