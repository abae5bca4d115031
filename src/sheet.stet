// An input file as rows of cells, with errors that name the file and the line.
import csv
import unicode

const separators: List<csv.Separator> = [',', ';', '|', '\t']

// The headings that a file has to have. Its other columns are ignored, unless it `uses_others`.
pub data Columns { needed: List<Text>, uses_others: Bool = false }

pub data BadInput { file: Text, line: Size, problem: Text }

pub data Row { line: Size, cells: List<Text>, spans_lines: Bool = false }

// Every row has a cell for each heading. Headings are in lower case, and nothing has spaces
// around it. All text is in Unicode's composed form, so that names can be compared with `==`.
pub type Sheet {
  pub readonly file: Text,
  pub readonly header_line: Size,
  pub readonly headings: List<Text>,
  pub readonly rows: List<Row>,
  // The first line of each row, the header included, that has a line break inside quotes.
  pub readonly joined_row_lines: List<Size>,
}

pub fn Sheet.parse(file: Str, text: Str, columns: Columns) -> Sheet {
  Reading { header, headings, rows, fault } = choose_reading(file, text, columns)
  error = if has_repeats(headings) {
    csv.ParseError { line: header.line, kind: :duplicate_column }
  } else {
    fault
  }

  if error is some(e) {
    fail BadInput { file, line: e.line, problem: "{e.kind.message()}" }
  }

  var joined_row_lines = rows.filter_map(row => if row.spans_lines { row.line } else { none })
  if header.spans_lines { joined_row_lines.insert(0, header.line) }
  Sheet { file, header_line: header.line, headings, rows, joined_row_lines }
}

// What one separator makes of a file. The rows stop at the first fault.
data Reading {
  header: Row = Row { line: 1, cells: [] },
  headings: List<Text> = [],
  rows: List<Row> = [],
  fault: csv.ParseError? = none,
}

fn Reading.new(text: Str, separator: csv.Separator) -> Reading {
  var reader = csv.reader(text, separator), reading = Reading {}
  reading.read_all(edit reader) catch e { reading.fault = e }
  reading
}

fn Reading.read_all(edit self, edit reader: csv.Reader) {
  @header = next_row(edit reader) else return
  @headings = @header.cells.map(cell => as_heading(cell))
  while next_row(edit reader) is some(row) {
    if row.cells.size != @headings.size {
      fail csv.ParseError { line: row.line, kind: :wrong_cell_count }
    }

    @rows.push(row)
  }
}

fn Reading.fits(self, columns: Columns) -> Bool {
  @fault is none and columns.needed.all(heading => @headings.has(heading))
}

fn Reading.agrees_with(self, other: Reading, headings: [Text]) -> Bool {
  headings.all(heading => @cells_under(heading) == other.cells_under(heading))
}

fn Reading.cells_under(self, heading: Str) -> List<Text>? {
  column = try @headings.find_where(each => each == heading)
  @rows.map(row => row.cells[column])
}

// An ignored column may hold anything, even the needed headings between other separators. So
// several readings may fit, and then this fails unless they agree on all that's used.
fn choose_reading(file: Str, text: Str, columns: Columns) -> Reading {
  most = separators.map(separator => count_needed(text, separator, columns)).max()
  var readings = separators
    .filter(separator => count_needed(text, separator, columns) == most)
    .map(separator => Reading(text, separator))

  // The file will be refused. Its real fault is likeliest to be where the most rows were split.
  if not readings.any(reading => reading.fits(columns)) {
    return remove_best(edit readings, each => each.rows.count(row => row.cells.size > 1))
  }

  readings.retain(reading => reading.fits(columns))

  // Any separator brings out a lone heading, and the first that doesn't split a name will do.
  if readings.all(reading => reading.headings.size == 1) { return readings.remove(0) }

  best = remove_best(edit readings, each => (not has_repeats(each.headings), each.headings.size))
  used = if columns.uses_others { named(best.headings) } else { columns.needed }
  if not readings.all(other => other.agrees_with(best, used)) {
    problem = "the separator is unclear, so put each heading in quotes"
    fail BadInput { file, line: best.header.line, problem }
  }

  best
}

// A tie goes to the first.
fn remove_best<K: Ordered>(edit readings: List<Reading>, rank: fn(Reading) -> K) -> Reading {
  readings.remove(readings.find_max_by(rank) else panic("there's a reading"))
}

fn count_needed(text: Str, separator: csv.Separator, columns: Columns) -> Size {
  var reader = csv.reader(text, separator)

  // With the wrong separator, quotes may seem to be out of place.
  header = next_row(edit reader) catch _ { return 0 }
  cells = header?.cells else return 0
  headings = Set.of(cells.map(cell => as_heading(cell)))
  columns.needed.count(heading => headings.has(heading))
}

fn named(headings: [Text]) -> List<Text> { headings.filter(heading => not heading.is_empty()) }

fn has_repeats(headings: [Text]) -> Bool { Set.of(named(headings)).size < named(headings).size }

// Returns the next row that isn't blank. A spreadsheet saves a blank row as a line of separators.
fn next_row(edit reader: csv.Reader) -> Row? {
  while reader.next() {
    cells: List<Text> = reader.row.map(cell => as_cell(cell))
    if cells.any(cell => not cell.is_empty()) {
      return Row { line: reader.line, cells, spans_lines: reader.row.any(cell => cell.has('\n')) }
    }
  }

  none
}

// Returns the text as it would be read from a file.
pub fn as_cell(text: Str) -> Text { unicode.nfc(unicode.trim(text)) }

// Returns the heading that this text stands for, however it was typed.
pub fn as_heading(text: Str) -> Text { unicode.lower(as_cell(text)) }

pub fn Sheet.error(self, line: Size, problem: Str) -> BadInput {
  BadInput { file: @file, line, problem }
}

pub fn Sheet.column(self, heading: Str) -> Size {
  @headings.find_where(each => each == heading)
    else fail @error(@header_line, "there's no column called {heading}")
}

// Returns a cell that names something, and so can't be blank.
pub fn Sheet.name(self, row: Row, column: Size) -> Text {
  if row.cells[column].is_empty() { fail @error(row.line, "{@headings[column]} is blank") }
  row.cells[column]
}

// Returns a cell that counts something. A blank isn't taken for 0, since it may mean "not known".
pub fn Sheet.count(self, row: Row, column: Size) -> Size {
  claim if succeeds {
    row.cells.get(column) is some(text) and parsed_int(text) == result
  }

  cell = @name(row, column)
  if not cell.bytes.all(byte => byte.is_digit()) {
    fail @error(row.line, "{@headings[column]} must be a whole number, 0 or more, but is {cell}")
  }

  if cell.to_int() is some(number) and Size.of(number) is some(count) { return count }
  fail @error(row.line, "{@headings[column]} is too large")
}

// Whether the row has this text under the heading.
pub spec fn Sheet.says(self, row: Row, heading: Str, text: Str) -> Bool {
  @cell(row, heading) is some(cell) and cell == text
}

pub spec fn Sheet.says_number(self, row: Row, heading: Str, number: Int) -> Bool {
  @cell(row, heading) is some(cell) and parsed_int(cell) == number
}

spec fn Sheet.cell(self, row: Row, heading: Str) -> Text? {
  row.cells.get(try @headings.find_where(each => each == heading))
}
