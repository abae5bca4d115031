// Builds inputs from their rows, which are separated by spaces.
import ./camps { Camps }
import ./frame { Frame }
import ./interviews { Interviews }
import ./sheet { Columns, Sheet }

pub fn sheet_of(file: Str, header: Str, rows: Str) -> Sheet {
  columns = Columns { needed: header.split(',').map(heading => "{heading}") }
  Sheet.parse(file, "{header}\n{rows.replace(" ", "\n")}", columns)
}

pub fn frame_of(plan: Str, sites: Str) -> Frame {
  Frame.read(
    sheet_of("plan", "stratum,districts_drawn,district,sites_drawn", plan),
    sheet_of("sites", "site,district", sites),
  )
}

pub fn camps_of(rows: Str) -> Camps { Camps.read(sheet_of("camps", "household,site", rows)) }

pub fn interviews_of(header: Str, rows: Str) -> Interviews {
  Interviews.read(sheet_of("interviews", header, rows))
}
