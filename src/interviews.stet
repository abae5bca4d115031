// Who was interviewed where, and the livestock that they reported.
import ./sheet { Sheet }

pub data Interview { line: Size, household: Text, site: Text, herd: List<Size> }

pub type Interviews { pub readonly livestock: List<Text>, pub readonly all: List<Interview> }
  // A herd has a count for each kind of livestock.
  claim every interview in @all { interview.herd.size == @livestock.size }

// Every column besides the household and the site is a kind of livestock.
pub fn Interviews.read(sheet: Sheet) -> Interviews {
  claim if succeeds { result.matches(sheet) }

  (household, site) = (sheet.column("household"), sheet.column("site"))
  var herd_columns = List<Size>()
  for column, heading in sheet.headings {
    invariant every done in herd_columns { done < column }
    invariant herd_columns.map(done => sheet.headings[done])
      == sheet.headings[..column].filter(done => is_livestock(done))

    if heading == "household" or heading == "site" { continue }
    if not heading.is_empty() {
      herd_columns.push(column)
    } else if sheet.rows.any(row => not row.cells[column].is_empty()) {
      fail sheet.error(sheet.header_line, "column {column + 1} has no heading")
    }
  }

  all = sheet.rows.map(row => Interview {
    line: row.line,
    household: sheet.name(row, household),
    site: sheet.name(row, site),
    herd: herd_columns.map(column => sheet.count(row, column)),
  })

  // Taking the names and the counts separately keeps the proof quick.
  prove every at, row in sheet.rows {
    sheet.says(row, "household", all[at].household) and sheet.says(row, "site", all[at].site)
  }

  // Each kind has the counts of the column that it was read from.
  prove every kind, column in herd_columns { has_counts(sheet, column, all, kind) }
  Interviews { livestock: herd_columns.map(column => sheet.headings[column]), all }
}

// Whether there's one interview for each row, as that row says, and a kind of livestock for each
// other heading, with that column's counts.
pub spec fn Interviews.matches(self, sheet: Sheet) -> Bool {
  @all.size == sheet.rows.size
    and every at, row in sheet.rows {
      sheet.says(row, "household", @all[at].household) and sheet.says(row, "site", @all[at].site)
    }
    and @livestock == sheet.headings.filter(heading => is_livestock(heading))
    and every kind, name in @livestock {
      any column, heading in sheet.headings {
        heading == name and has_counts(sheet, column, @all, kind)
      }
    }
}

spec fn is_livestock(heading: Str) -> Bool {
  heading != "household" and heading != "site" and not heading.is_empty()
}

// Whether the column has each interview's count of this kind of livestock.
spec fn has_counts(sheet: Sheet, column: Int, interviews: [Interview], kind: Int) -> Bool {
  every at, interview in interviews {
    sheet.rows.get(at) is some(row)
      and row.cells.get(column) is some(cell)
      and interview.herd.get(kind) is some(count)
      and parsed_int(cell) == count
  }
}
