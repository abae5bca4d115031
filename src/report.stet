// Lays out the results, as tables to read or as CSV.
import big { Integer }
import csv
import unicode
import ./errors { Errors, Estimate }
import ./fraction { Fraction }
import ./survey { Survey }
import ./warnings { interview_warning }

const chance_decimals = 10
const weight_decimals = 6
const total_decimals = 2
const error_headings: List<Text> = ["variance", "standard_error", "cv_percent", "low_95", "high_95"]

// A table's headings, and then its rows.
type Rows = List<List<Text>>

pub fn tables(survey: Survey, estimates: [Estimate]) -> Text {
  weights =
    unicode.format_table(weight_rows(survey), [:left, :left, :left, :left, :left, :right, :right])
  rows = total_rows(estimates)
  alignments =
    List<unicode.Align>.filled_by(rows[0].size, at => if at == 0 { :left } else { :right })
  weights + "\n" + unicode.format_table(rows, alignments)
}

pub fn weights_csv(survey: Survey) -> Text { to_csv(weight_rows(survey)) }

pub fn totals_csv(estimates: [Estimate]) -> Text { to_csv(total_rows(estimates)) }

fn to_csv(rows: Rows) -> Text {
  var writer = csv.Writer.for_programs(',', line_ending: :lf)
  for row in rows { writer.write_row(row) }
  writer.take_text()
}

// Only a counted interview shows a weight, so that adding up the column counts nobody twice.
fn weight_rows(survey: Survey) -> Rows {
  var rows: Rows = [
    ["household", "site", "status", "chance", "weight", "chance_decimal", "weight_decimal", "note"],
  ]
  for at, interview in survey.interviews.all {
    if not survey.shows(at) { continue }
    result: List<Text> = match survey.outcomes[at] {
      :counted(weighting) => [
        "counted",
        weighting.chance.exact_text(),
        weighting.weight.exact_text(),
        weighting.chance.to_fixed(chance_decimals),
        weighting.weight.to_fixed(weight_decimals),
      ]
      :repeat(_) => ["repeat", "", "", "", ""]
      :flagged(_) => ["flagged", "", "", "", ""]
    }

    rows.push([interview.household, interview.site] + result + [note(survey, at)])
  }

  rows
}

fn note(survey: Survey, at: Size) -> Text {
  match survey.outcomes[at] {
    :counted(_) => {
      unlisted = survey.camps.unlisted(survey.interviews.all[at].household, survey.frame)
      if unlisted.is_empty() { "" } else { "unlisted camps add no chance: {unlisted.join("; ")}" }
    }
    :repeat(first) => {
      counted = "counted on line {survey.interviews.all[first].line}"
      if interview_warning(survey, at) == :herds_differ {
        "{counted} with different livestock"
      } else {
        counted
      }
    }
    :flagged(flag) => flag.reason()
  }
}

fn total_rows(estimates: [Estimate]) -> Rows {
  var headings: List<Text> = ["total", "sampled", "weighted"]
  if estimates.any(estimate => estimate.errors is not none) { headings.extend(error_headings) }
  [headings] + estimates.map(estimate => total_row(estimate))
}

fn total_row(estimate: Estimate) -> List<Text> {
  total = estimate.total
  cells: List<Text> = [total.quantity, "{total.sampled}", total.weighted.to_fixed(total_decimals)]
  if estimate.errors is some(errors) { cells + error_cells(errors) } else { cells }
}

fn error_cells(errors: Errors) -> List<Text> {
  variance = from_hundredths(errors.variance.abs())
  margin = errors.margin else return ["-{variance}", "", "", "", ""]
  [
    variance,
    from_hundredths(margin.standard_error),
    margin.cv_percent.map(percent => from_hundredths(percent)) else "",
    from_hundredths(margin.low_95),
    from_hundredths(margin.high_95),
  ]
}

fn from_hundredths(count: Integer) -> Text { Fraction(count, Integer.from_int(100)).to_fixed(2) }
