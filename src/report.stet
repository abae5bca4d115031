// Lays out the results, as tables to read or as CSV.
import big { Integer }
import csv
import unicode
import ./errors { Errors }
import ./fraction { Fraction }
import ./frame { Frame }
import ./gaps { strata_with_no_interview, undrawn_districts, undrawn_strata }
import ./single_draws { single_draw_districts, single_draw_strata }
import ./survey { Survey, Warning }
import ./totals { totals }

const chance_places = 10
const weight_places = 6
const total_places = 2
const error_headings: List<Text> = ["variance", "standard_error", "cv_percent", "low_95", "high_95"]
const max_names_in_warning = 10

// A table's headings, and then its rows.
type Rows = List<List<Text>>

pub fn tables(survey: Survey, errors: List<Errors>? = none) -> Text {
  weights =
    unicode.format_table(weight_rows(survey), [:left, :left, :left, :left, :left, :right, :right])
  rows = total_rows(survey, errors)
  alignments =
    List<unicode.Align>.filled_by(rows[0].size, at => if at == 0 { :left } else { :right })
  weights + "\n" + unicode.format_table(rows, alignments)
}

pub fn weights_csv(survey: Survey) -> Text { to_csv(weight_rows(survey)) }

pub fn totals_csv(survey: Survey, errors: List<Errors>? = none) -> Text {
  to_csv(total_rows(survey, errors))
}

pub fn warnings(survey: Survey, errors: List<Errors>? = none) -> List<Text> {
  var all = survey.file_warnings
    + naming(
      "camps need a row each, but other columns have sites",
      survey.households_with_lost_camps,
    )
    + interview_warnings(survey)
  households = survey.uninterviewed()
  count = households.size.with_noun("household", "households")
  all += naming("{count} with camps but no interview", households)

  clashes = survey.case_clashes().map(clash => "{clash.kind} {clash.spellings.join(" and ")}")
  all += naming("names differ only in case", clashes)
  all += naming(
    "strata with no interview",
    strata_with_no_interview(survey.frame, survey.interviews.all),
  )

  undrawn = places(undrawn_strata(survey.frame), undrawn_districts(survey.frame))
  all += naming("the plan never draws some sites", undrawn)

  if errors is some(each_total) { all.append(error_warnings(survey.frame, each_total)) }
  all
}

fn error_warnings(frame: Frame, errors: [Errors]) -> List<Text> {
  var all = List<Text>()
  negative = errors.filter(each => each.margin is none).map(each => each.quantity)
  if not negative.is_empty() { all.push("negative variance: {negative.join(", ")}") }

  apart = places(single_draw_strata(frame), single_draw_districts(frame))
  all + naming("errors may be too high, since some sites are never drawn together", apart)
}

fn places(strata: [Text], districts: [Text]) -> List<Text> {
  strata.map(name => "stratum {name}") + districts.map(name => "district {name}")
}

// Returns a warning that gives the first few names, or no warning if there are none.
fn naming(problem: Str, names: [Text]) -> List<Text> {
  if names.is_empty() { return [] }
  more = if names.size > max_names_in_warning { ", ..." } else { "" }
  ["{problem}: {names.first_items(max_names_in_warning).join(", ")}{more}"]
}

// Returns a line for each kind of warning that any interview has.
fn interview_warnings(survey: Survey) -> List<Text> {
  var counts = Map<Warning, Int>()
  for at in 0..survey.outcomes.size {
    if survey.warning(at) is some(warning) { counts.increment(warning) }
  }

  counts.map((warning, count) => "{count.with_noun("interview", "interviews")} {warning.summary}")
}

fn to_csv(rows: Rows) -> Text {
  var writer = csv.Writer.for_programs(',', line_ending: :lf)
  for row in rows { writer.write_row(row) }
  writer.take_text()
}

// Only a counted interview shows a weight, so that adding up the column counts nobody twice.
fn weight_rows(survey: Survey) -> Rows {
  var rows: Rows = [
    ["household", "site", "status", "chance", "weight", "chance_decimal", "weight_decimal", "note"],
  ]
  for at, interview in survey.interviews.all {
    if not survey.shows(at) { continue }
    result: List<Text> = match survey.outcomes[at] {
      :counted(weighting) => [
        "counted",
        weighting.chance.exact_text(),
        weighting.weight.exact_text(),
        weighting.chance.to_fixed(chance_places),
        weighting.weight.to_fixed(weight_places),
      ]
      :repeat(_) => ["repeat", "", "", "", ""]
      :flagged(_) => ["flagged", "", "", "", ""]
    }

    rows.push([interview.household, interview.site] + result + [note(survey, at)])
  }

  rows
}

fn note(survey: Survey, at: Size) -> Text {
  match survey.outcomes[at] {
    :counted(_) => {
      unlisted = survey.camps.unlisted(survey.interviews.all[at].household, survey.frame)
      if unlisted.is_empty() { "" } else { "unlisted camps add no chance: {unlisted.join("; ")}" }
    }
    :repeat(first) => {
      counted = "counted on line {survey.interviews.all[first].line}"
      if survey.warning(at) == :herds_differ {
        "{counted} with different livestock"
      } else {
        counted
      }
    }
    :flagged(flag) => flag.reason()
  }
}

fn total_rows(survey: Survey, errors: List<Errors>?) -> Rows {
  var rows: Rows = [["total", "sampled", "weighted"]]
  for total in totals(survey) {
    rows.push([total.quantity, "{total.sampled}", total.estimate.to_fixed(total_places)])
  }

  if errors is some(each_total) {
    rows[0].extend(error_headings)
    for at, each in each_total { rows[at + 1].append(error_cells(each)) }
  }

  rows
}

fn error_cells(errors: Errors) -> List<Text> {
  variance = from_hundredths(errors.variance.abs())
  margin = errors.margin else return ["-{variance}", "", "", "", ""]
  [
    variance,
    from_hundredths(margin.standard_error),
    margin.cv_percent.map(percent => from_hundredths(percent)) else "",
    from_hundredths(margin.low_95),
    from_hundredths(margin.high_95),
  ]
}

fn from_hundredths(count: Integer) -> Text { Fraction(count, Integer.from_int(100)).to_fixed(2) }
