// Who was interviewed where, and the livestock that they reported.
import ./kinds { Kinds }
import ./sheet { Columns, Sheet }

// The other headings are kinds of livestock, or are ignored.
const interview_headings: [Text; 2] = ["household", "site"]

pub data Interview { line: Size, household: Text, site: Text, herd: List<Size> }

pub type Interviews { pub readonly livestock: Kinds, pub readonly all: List<Interview> }
  // A herd has a count for each kind of livestock.
  claim every interview in @all { interview.herd.size == @livestock.names.size }

// Returns the columns that `Interviews.read` will use.
pub fn interview_columns(named: Kinds?) -> Columns {
  Columns { needed: interview_headings + (named?.names else []), uses_others: named is none }
}

// Unless the kinds of livestock are `named`, every column besides the household and the site is
// one.
pub fn Interviews.read(sheet: Sheet, named: Kinds? = none) -> Interviews {
  claim if succeeds { result.matches(sheet, named) }

  [household, site] = sheet.columns(interview_headings)
  livestock = named else other_columns(sheet)
  herd_columns = livestock.names.map(kind => sheet.column(kind))
  all = sheet.rows.map(row => Interview {
    line: row.line,
    household: sheet.name(row, household),
    site: sheet.name(row, site),
    herd: herd_columns.map(column => sheet.count(row, column)),
  })

  // Taking the names and the counts separately keeps the proof quick.
  prove every at, row in sheet.rows {
    sheet.says(row, "household", all[at].household) and sheet.says(row, "site", all[at].site)
  }

  // Each kind has the counts of the column that it was read from.
  prove every kind, column in herd_columns { has_counts(sheet, column, all, kind) }
  Interviews { livestock, all }
}

fn other_columns(sheet: Sheet) -> Kinds {
  claim if succeeds {
    result.names == sheet.headings.filter(heading => is_livestock(heading))
  }

  for column, heading in sheet.headings {
    if heading.is_empty() and sheet.rows.any(row => not row.cells[column].is_empty()) {
      fail sheet.error(sheet.header_line, "column {column + 1} has no heading")
    }
  }

  others =
    sheet.headings.filter(heading => not heading.is_empty() and not interview_headings.has(heading))
  Kinds(others) catch e { fail sheet.error(sheet.header_line, e.problem) }
}

// Whether there's one interview for each row, as that row says, and a kind of livestock for each
// one that's named, or else for each other heading, with that column's counts.
pub spec fn Interviews.matches(self, sheet: Sheet, named: Kinds?) -> Bool {
  @all.size == sheet.rows.size
    and every at, row in sheet.rows {
      sheet.says(row, "household", @all[at].household) and sheet.says(row, "site", @all[at].site)
    }
    and match named {
      some(kinds) => @livestock.names == kinds.names
      none => @livestock.names == sheet.headings.filter(heading => is_livestock(heading))
    }
    and every kind, name in @livestock.names {
      any column, heading in sheet.headings {
        heading == name and has_counts(sheet, column, @all, kind)
      }
    }
}

spec fn is_livestock(heading: Str) -> Bool {
  heading != "household" and heading != "site" and not heading.is_empty()
}

// Whether the column has each interview's count of this kind of livestock.
spec fn has_counts(sheet: Sheet, column: Int, interviews: [Interview], kind: Int) -> Bool {
  every at, interview in interviews {
    sheet.rows.get(at) is some(row)
      and row.cells.get(column) is some(cell)
      and interview.herd.get(kind) is some(count)
      and parsed_int(cell) == count
  }
}
