// An input file as rows of cells, with errors that name the file and the line.
import csv
import unicode

const separators: List<csv.Separator> = [',', ';', '|', '\t']

// The drawn sites have one of these, and each other file has two.
const key_headings: List<Text> = ["stratum", "district", "site", "household"]

pub data BadInput { file: Text, line: Size, problem: Text }

pub data Row { line: Size, cells: List<Text>, spans_lines: Bool = false }

// Every row has a cell for each heading. Headings are in lower case, and nothing has spaces
// around it. All text is in Unicode's composed form, so that names can be compared with `==`.
pub type Sheet {
  file: Text,
  pub readonly header_line: Size,
  pub readonly headings: List<Text>,
  pub readonly rows: List<Row>,
  pub readonly warning: Text?,
}

pub fn Sheet.parse(file: Str, text: Str) -> Sheet {
  parse_csv(file, text) catch e {
    fail BadInput { file, line: e.line, problem: "{e.kind.message()}" }
  }
}

fn parse_csv(file: Str, text: Str) -> Sheet {
  var reader = csv.reader(text, find_separator(text)), rows = List<Row>()
  header = next_row(edit reader) else Row { line: 1, cells: [] }
  headings = header.cells.map(cell => as_heading(cell))
  named = headings.filter(heading => not heading.is_empty())
  if Set.of(named).size < named.size {
    fail csv.ParseError { line: header.line, kind: :duplicate_column }
  }

  while next_row(edit reader) is some(row) {
    if row.cells.size != headings.size {
      fail csv.ParseError { line: row.line, kind: :wrong_cell_count }
    }

    rows.push(row)
  }

  // Two stray quotes, such as ditto marks, make one cell of the rows between them. That can't be
  // refused, since a note of several lines looks the same.
  joined = if header.spans_lines {
    header.line
  } else {
    rows.first_where(row => row.spans_lines)?.line
  }

  warning = joined.map(line => "{file}:{line}: quotes join several lines into one row")
  Sheet { file, header_line: header.line, headings, rows, warning }
}

// The separator is the one that brings out the headings, since the others may be just as common.
// Any of them brings out a lone heading, and then it's one that doesn't split a name.
fn find_separator(text: Str) -> csv.Separator {
  separators.max_by(separator => {
    count = count_key_headings(text, separator)
    (count, count == 1 and is_one_column(text, separator))
  }) else panic("there are separators")
}

fn is_one_column(text: Str, separator: csv.Separator) -> Bool {
  var reader = csv.reader(text, separator)
  loop {
    next = next_row(edit reader) catch _ { return false }
    row = next else return true
    if row.cells.size > 1 { return false }
  }
}

fn count_key_headings(text: Str, separator: csv.Separator) -> Size {
  var reader = csv.reader(text, separator)

  // With the wrong separator, quotes may seem to be out of place.
  header = next_row(edit reader) catch _ { return 0 }
  cells = header?.cells else return 0
  cells.count(cell => key_headings.has(as_heading(cell)))
}

// Returns the next row that isn't blank. A spreadsheet saves a blank row as a line of separators.
fn next_row(edit reader: csv.Reader) -> Row? {
  while reader.next() {
    cells: List<Text> = reader.row.map(cell => as_cell(cell))
    if cells.any(cell => not cell.is_empty()) {
      return Row { line: reader.line, cells, spans_lines: reader.row.any(cell => cell.has('\n')) }
    }
  }

  none
}

// Returns the text as it would be read from a file.
pub fn as_cell(text: Str) -> Text { unicode.nfc(unicode.trim(text)) }

// Returns the heading that this text stands for, however it was typed.
pub fn as_heading(text: Str) -> Text { unicode.lower(as_cell(text)) }

pub fn Sheet.error(self, line: Size, problem: Str) -> BadInput {
  BadInput { file: @file, line, problem }
}

pub fn Sheet.column(self, heading: Str) -> Size {
  @headings.find_where(each => each == heading)
    else fail @error(@header_line, "there's no column called {heading}")
}

// Returns a cell that names something, and so can't be blank.
pub fn Sheet.name(self, row: Row, column: Size) -> Text {
  if row.cells[column].is_empty() { fail @error(row.line, "{@headings[column]} is blank") }
  row.cells[column]
}

// Returns a cell that counts something. A blank isn't taken for 0, since it may mean "not known".
pub fn Sheet.count(self, row: Row, column: Size) -> Size {
  claim if succeeds {
    row.cells.get(column) is some(text) and parsed_int(text) == result
  }

  cell = @name(row, column)
  if not cell.bytes.all(byte => byte.is_digit()) {
    fail @error(row.line, "{@headings[column]} must be a whole number, 0 or more, but is {cell}")
  }

  if cell.to_int() is some(number) and Size.of(number) is some(count) { return count }
  fail @error(row.line, "{@headings[column]} is too large")
}

// Whether the row has this text under the heading.
pub spec fn Sheet.says(self, row: Row, heading: Str, text: Str) -> Bool {
  @cell(row, heading) is some(cell) and cell == text
}

pub spec fn Sheet.says_number(self, row: Row, heading: Str, number: Int) -> Bool {
  @cell(row, heading) is some(cell) and parsed_int(cell) == number
}

spec fn Sheet.cell(self, row: Row, heading: Str) -> Text? {
  row.cells.get(try @headings.find_where(each => each == heading))
}
