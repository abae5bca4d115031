// What the statistician should look into, though the results are complete without it. Every warning
// is worded here. Those about the files are given before those about the results.
import unicode
import ./errors { Estimate }
import ./frame { Frame }
import ./gaps { strata_with_no_interview, undrawn_districts, undrawn_strata }
import ./sheet { Sheet }
import ./single_draws { single_draw_districts, single_draw_strata }
import ./survey { Sheets, Survey }

const max_names = 10

// Returns the warnings about what the survey may have lost as it was read from these sheets.
pub fn about_files(sheets: Sheets, survey: Survey) -> List<Text> {
  joined_rows(sheets.plan)
    + joined_rows(sheets.sites)
    + joined_rows(sheets.camps)
    + joined_rows(sheets.interviews)
    + (sheets.drawn.map(sheet => joined_rows(sheet)) else [])
    + naming(
      "camps need a row each, but other columns have sites",
      survey.camps.households_with_lost_camps(sheets.camps, survey.frame),
    )
}

pub fn about_results(survey: Survey, estimates: [Estimate] = []) -> List<Text> {
  about_survey(survey) + about_errors(survey.frame, estimates)
}

// These are about the whole survey, even if a stratum was chosen.
fn about_survey(survey: Survey) -> List<Text> {
  frame = survey.frame
  interview_summaries(survey)
    + uninterviewed(survey)
    + naming("names differ only in case", case_clashes(survey))
    + naming("strata with no interview", strata_with_no_interview(frame, survey.interviews.all))
    + naming(
      "the plan never draws some sites",
      labeled(undrawn_strata(frame), undrawn_districts(frame)),
    )
}

fn about_errors(frame: Frame, estimates: [Estimate]) -> List<Text> {
  if estimates.all(estimate => estimate.errors is none) { return [] }

  var all = List<Text>()
  negative = estimates.filter_map(estimate => {
    errors = try estimate.errors
    if errors.margin is none { estimate.total.quantity } else { none }
  })

  if not negative.is_empty() { all.push("negative variance: {negative.join(", ")}") }

  apart = labeled(single_draw_strata(frame), single_draw_districts(frame))
  all + naming("errors may be too high, since some sites are never drawn together", apart)
}

// Returns a warning that gives the first few names, or no warning if there are none.
fn naming(problem: Str, names: [Text]) -> List<Text> {
  if names.is_empty() { return [] }
  more = if names.size > max_names { ", ..." } else { "" }
  ["{problem}: {names.first_items(max_names).join(", ")}{more}"]
}

// Says which kind each name is, since a stratum and a district may share one.
fn labeled(strata: [Text], districts: [Text]) -> List<Text> {
  strata.map(name => "stratum {name}") + districts.map(name => "district {name}")
}

// Two stray quotes, such as ditto marks, make one cell of the rows between them. That can't be
// refused, since a note of several lines looks the same. So every such row is named, however many.
fn joined_rows(sheet: Sheet) -> List<Text> {
  lines = sheet.joined_row_lines.map(line => "{line}")
  first = lines.first() else return []
  later = if lines.size > 1 { ", also at {lines[1..].join(", ")}" } else { "" }
  ["{sheet.file}:{first}: quotes join several lines into one row{later}"]
}

pub table InterviewWarning | summary: Str {
  flagged                  | "flagged and given no weight"
  unlisted_camp            | "with a camp that isn't on the list of sites"
  herds_differ             | "repeated with different livestock"
}

pub fn interview_warning(survey: Survey, at: Size) -> InterviewWarning? {
  interview = survey.interviews.all[at]
  match survey.outcomes[at] {
    :flagged(_) => :flagged
    :counted(_) if not survey.camps.unlisted(interview.household, survey.frame).is_empty() =>
      :unlisted_camp
    :repeat(first) if survey.interviews.all[first].herd != interview.herd => :herds_differ
    :counted(_) | :repeat(_) => none
  }
}

// Counts the interviews that have each kind of warning, in the order that the kinds first occur.
fn interview_summaries(survey: Survey) -> List<Text> {
  var counts = Map<InterviewWarning, Int>()
  for at in 0..survey.outcomes.size {
    if interview_warning(survey, at) is some(warning) { counts.increment(warning) }
  }

  counts.map((warning, count) => "{count.with_noun("interview", "interviews")} {warning.summary}")
}

// A household that has camps but no interview may be a misspelling of another, whose chance then
// lacks those camps.
fn uninterviewed(survey: Survey) -> List<Text> {
  interviewed = Set.of(survey.interviews.all.map(interview => interview.household))
  households = survey.camps.households().filter(household => not interviewed.has(household))
  count = households.size.with_noun("household", "households")
  naming("{count} with camps but no interview", households)
}

// Names of one kind that are equal in lower case stay distinct, since codes may differ only in
// case. But they may be one name that was typed in several ways.
fn case_clashes(survey: Survey) -> List<Text> {
  frame = survey.frame
  interviewed = survey.interviews.all.map(interview => interview.household)
  case_clashes_among("households", survey.camps.households() + interviewed)
    + case_clashes_among("sites", frame.district_by_site.keys())
    + case_clashes_among("districts", frame.districts.keys())
    + case_clashes_among("strata", frame.strata())
}

fn case_clashes_among(kind: Str, names: [Text]) -> List<Text> {
  Set.of(names).keys().group_by(name => unicode.lower(name)).filter_map((_, spellings) => {
    if spellings.size > 1 { "{kind} {spellings.join(" and ")}" } else { none }
  })
}
