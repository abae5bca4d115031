// Builds inputs from their rows, which are separated by spaces, and prints results.
import ./camps { Camps }
import ./errors { estimates_of }
import ./frame { Frame }
import ./interviews { Interviews }
import ./report
import ./sheet { Columns, Sheet }
import ./survey { Sheets, Survey }
import ./warnings { about_files, about_results }

pub fn sheet_of(file: Str, header: Str, rows: Str) -> Sheet {
  columns = Columns { needed: header.split(',').map(heading => "{heading}") }
  Sheet.parse(file, "{header}\n{rows.replace(" ", "\n")}", columns)
}

fn plan_sheet(rows: Str) -> Sheet {
  sheet_of("plan", "stratum,districts_drawn,district,sites_drawn", rows)
}

fn sites_sheet(rows: Str) -> Sheet { sheet_of("sites", "site,district", rows) }

fn camps_sheet(rows: Str) -> Sheet { sheet_of("camps", "household,site", rows) }

// `files` has the rows of the plan, the sites, the camps and the interviews.
pub fn sheets_of(files: [Text; 4], livestock: Str = "sheep") -> Sheets {
  [plan, sites, camps, interviews] = files
  Sheets {
    plan: plan_sheet(plan),
    sites: sites_sheet(sites),
    camps: camps_sheet(camps),
    interviews: sheet_of("interviews", "household,site,{livestock}", interviews),
  }
}

pub fn frame_of(plan: Str, sites: Str) -> Frame { Frame.read(plan_sheet(plan), sites_sheet(sites)) }

pub fn camps_of(rows: Str) -> Camps { Camps.read(camps_sheet(rows)) }

pub fn interviews_of(header: Str, rows: Str) -> Interviews {
  Interviews.read(sheet_of("interviews", header, rows))
}

pub fn tables_of(survey: Survey, with_errors: Bool = false) -> Text {
  report.tables(survey, estimates_of(survey, with_errors))
}

// Returns all of the warnings that these sheets get without `--errors`.
pub fn warnings_of(sheets: Sheets) -> List<Text> {
  survey = Survey.read(sheets)
  about_files(sheets, survey) + about_results(survey)
}
