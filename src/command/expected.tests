// What the tests of the whole command expect it to print.
import server/scenarios { CommandResult, run_command }

pub const weights_header = "household,site,status,chance,weight,chance_decimal,weight_decimal,note"
pub const errors_header = "total,sampled,weighted,variance,standard_error,cv_percent,low_95,high_95"

// The totals of the sound survey.
pub const sound_totals =
  "total,sampled,weighted\nhouseholds,4,9.05\nsheep,740,1593.00\ngoats,315,672.00\n"

// The warnings, without the names that they give.
pub const joined = "quotes join several lines into one row"
pub const row_each = "camps need a row each, but other columns have sites"
pub const one_flagged = "1 interview flagged and given no weight"
pub const no_interview = "strata with no interview"
pub const never_drawn = "the plan never draws some sites"
pub const too_high = "errors may be too high, since some sites are never drawn together"

pub fn warned(stdout: Str, message: Str) -> CommandResult {
  CommandResult { exit_code: 1, stdout, stderr: "survey-weights: {message}\n" }
}

pub fn refusal(message: Str) -> CommandResult {
  CommandResult { exit_code: 2, stderr: "survey-weights: {message}\n" }
}

// Runs a command that has to end with warnings, and returns them.
pub fn warning_from(arguments: Str) -> Text {
  run = run_command(arguments)
  warning = run.stderr.trim_prefix("survey-weights: ").trim_suffix("\n")
  expect run == warned(run.stdout, warning)
  warning
}
