// An input file as rows of cells, with errors that name the file and the line.
part separators

import csv
import unicode

// The headings that a file has to have. Its other columns are ignored, unless it `uses_others`.
pub data Columns { needed: List<Text>, uses_others: Bool = false }

pub data BadInput { file: Text, line: Size, problem: Text }

pub data Row { line: Size, cells: List<Text>, spans_lines: Bool = false }

// Every row has a cell for each heading. Headings are in lower case, and nothing has spaces
// around it. All text is in Unicode's composed form, so that names can be compared with `==`.
pub type Sheet {
  pub readonly file: Text,
  pub readonly header_line: Size,
  pub readonly headings: List<Text>,
  pub readonly rows: List<Row>,
  // The first line of each row, the header included, that has a line break inside quotes.
  pub readonly joined_row_lines: List<Size>,
}

// Fails if the file can't be split into cells. A missing heading is left for `columns` to refuse,
// because a fault in splitting any of the files is reported before one in what they say.
pub fn Sheet.parse(file: Str, text: Str, columns: Columns) -> Sheet {
  match take choose_reading(text, columns) {
    :fits(reading) | :lacks_heading(reading) => Sheet(file, reading)
    :malformed(fault) => fail BadInput { file, line: fault.line, problem: "{fault.kind.message()}" }
    :unclear(line) => {
      problem = "the separator is unclear, so put each heading in quotes"
      fail BadInput { file, line, problem }
    }
  }
}

fn Sheet.new(file: Str, take reading: Reading) -> Sheet {
  Reading { header, headings, rows, .. } = take reading
  var joined_row_lines = rows.filter_map(row => if row.spans_lines { row.line } else { none })
  if header.spans_lines { joined_row_lines.insert(0, header.line) }
  Sheet { file, header_line: header.line, headings, rows, joined_row_lines }
}

// Returns the text as it would be read from a file.
pub fn as_cell(text: Str) -> Text { unicode.nfc(unicode.trim(text)) }

// Returns the heading that this text stands for, however it was typed.
pub fn as_heading(text: Str) -> Text { unicode.lower(as_cell(text)) }

pub fn Sheet.error(self, line: Size, problem: Str) -> BadInput {
  BadInput { file: @file, line, problem }
}

pub fn Sheet.column(self, heading: Str) -> Size {
  @headings.find_where(each => each == heading)
    else fail @error(@header_line, "there's no column called {heading}")
}

// Returns each heading's column, or fails at the first that's missing.
pub fn Sheet.columns<n>(self, headings: [Text; n]) -> [Size; n] {
  claim if succeeds {
    every at, heading in headings { @headings.find_where(each => each == heading) == result[at] }
  }

  var columns: [Size; n] = [0; n]
  for at, heading in headings { columns[at] = @column(heading) }
  columns
}

// Returns a cell that names something, and so can't be blank.
pub fn Sheet.name(self, row: Row, column: Size) -> Text {
  if row.cells[column].is_empty() { fail @error(row.line, "{@headings[column]} is blank") }
  row.cells[column]
}

// Returns a cell that counts something. A blank isn't taken for 0, since it may mean "not known".
pub fn Sheet.count(self, row: Row, column: Size) -> Size {
  claim if succeeds {
    row.cells.get(column) is some(text) and parsed_int(text) == result
  }

  cell = @name(row, column)
  if not cell.bytes.all(byte => byte.is_digit()) {
    fail @error(row.line, "{@headings[column]} must be a whole number, 0 or more, but is {cell}")
  }

  if cell.to_int() is some(number) and Size.of(number) is some(count) { return count }
  fail @error(row.line, "{@headings[column]} is too large")
}

// Whether the row has this text under the heading.
pub spec fn Sheet.says(self, row: Row, heading: Str, text: Str) -> Bool {
  @cell(row, heading) is some(cell) and cell == text
}

pub spec fn Sheet.says_number(self, row: Row, heading: Str, number: Int) -> Bool {
  @cell(row, heading) is some(cell) and parsed_int(cell) == number
}

spec fn Sheet.cell(self, row: Row, heading: Str) -> Text? {
  row.cells.get(try @headings.find_where(each => each == heading))
}
