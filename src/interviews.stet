// Who was interviewed where, and the livestock that they reported.
import ./sheet { Sheet }

pub data Interview { line: Size, household: Text, site: Text, herd: List<Size> }

pub type Interviews { pub readonly livestock: List<Text>, pub readonly all: List<Interview> }
  // A herd has a count for each kind of livestock.
  claim every interview in @all { interview.herd.size == @livestock.size }

// Every column besides the household and the site is a kind of livestock.
pub fn Interviews.read(sheet: Sheet) -> Interviews {
  (household, site) = (sheet.column("household"), sheet.column("site"))
  var herd_columns = List<Size>()
  for column, heading in sheet.headings {
    if column == household or column == site { continue }
    if not heading.is_empty() {
      herd_columns.push(column)
    } else if sheet.rows.any(row => not row.cells[column].is_empty()) {
      fail sheet.error(1, "column {column + 1} has no heading")
    }
  }

  all = sheet.rows.map(row => Interview {
    line: row.line,
    household: sheet.name(row, household),
    site: sheet.name(row, site),
    herd: herd_columns.map(column => sheet.count(row, column)),
  })

  Interviews { livestock: herd_columns.map(column => sheet.headings[column]), all }
}
