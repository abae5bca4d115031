// Finds which separator a file uses, by reading it with each one that's likely.
part of sheet

const separators: List<csv.Separator> = [',', ';', '|', '\t']

type Choice =
  | fits(Reading)
  | lacks_heading(Reading)
  | malformed(csv.ParseError)
  | unclear(line: Size)

fn choose_reading(text: Str, columns: Columns) -> Choice {
  var readings = likely_separators(text, columns).map(separator => Reading(text, separator))
  if not readings.any(reading => reading.fits(columns)) { return explain_misfit(readings) }

  readings.retain(reading => reading.fits(columns))
  preferred = remove_preferred(edit readings)
  if not is_clear(preferred, readings, columns) { return :unclear(preferred.header.line) }
  if preferred.first_fault() is some(fault) { :malformed(fault) } else { :fits(preferred) }
}

// Returns the separators that find the most needed headings.
fn likely_separators(text: Str, columns: Columns) -> List<csv.Separator> {
  counts = separators.map(separator => (separator, count_needed(text, separator, columns)))
  most = counts.map(((_, count)) => count).max()
  counts.filter_map(((separator, count)) => if count == most { separator } else { none })
}

fn count_needed(text: Str, separator: csv.Separator, columns: Columns) -> Size {
  var reader = csv.reader(text, separator)

  // With the wrong separator, quotes may seem to be out of place.
  header = next_row(edit reader) catch _ { return 0 }
  cells = header?.cells else return 0
  headings = Set.of(cells.map(cell => as_heading(cell)))
  columns.needed.count(heading => headings.has(heading))
}

// Says what's wrong with a file that no reading fits. Its real fault is likeliest to be where the
// most rows were split.
fn explain_misfit(take readings: List<Reading>) -> Choice {
  furthest = remove_best(edit readings, each => each.rows.count(row => row.cells.size > 1))
  if furthest.first_fault() is some(fault) { :malformed(fault) } else { :lacks_heading(furthest) }
}

// Prefers a reading that repeats no heading, and then the one with the most columns.
fn remove_preferred(edit readings: List<Reading>) -> Reading {
  remove_best(edit readings, each => (not has_repeats(each.headings), each.headings.size))
}

// A tie goes to the first.
fn remove_best<K: Ordered>(edit readings: List<Reading>, rank: fn(Reading) -> K) -> Reading {
  readings.remove(readings.find_max_by(rank) else panic("there's a reading"))
}

// An ignored column may hold anything, even the needed headings between other separators. So
// several readings may fit, and then they have to agree on all that's used.
fn is_clear(preferred: Reading, others: [Reading], columns: Columns) -> Bool {
  // Any separator brings out a lone heading, and the first that doesn't split a name will do.
  if preferred.headings.size == 1 and others.all(other => other.headings.size == 1) { return true }

  used = if columns.uses_others { named(preferred.headings) } else { columns.needed }
  others.all(other => other.agrees_with(preferred, used))
}

// What one separator makes of a file. The rows stop at the first fault.
data Reading {
  header: Row = Row { line: 1, cells: [] },
  headings: List<Text> = [],
  rows: List<Row> = [],
  fault: csv.ParseError? = none,
}

fn Reading.new(text: Str, separator: csv.Separator) -> Reading {
  var reader = csv.reader(text, separator), reading = Reading {}
  reading.read_all(edit reader) catch e { reading.fault = e }
  reading
}

fn Reading.read_all(edit self, edit reader: csv.Reader) {
  @header = next_row(edit reader) else return
  @headings = @header.cells.map(cell => as_heading(cell))
  while next_row(edit reader) is some(row) {
    if row.cells.size != @headings.size {
      fail csv.ParseError { line: row.line, kind: :wrong_cell_count }
    }

    @rows.push(row)
  }
}

// Returns the next row that isn't blank. A spreadsheet saves a blank row as a line of separators.
fn next_row(edit reader: csv.Reader) -> Row? {
  while reader.next() {
    cells: List<Text> = reader.row.map(cell => as_cell(cell))
    if cells.any(cell => not cell.is_empty()) {
      return Row { line: reader.line, cells, spans_lines: reader.row.any(cell => cell.has('\n')) }
    }
  }

  none
}

// A reading that repeats a heading still fits, so that the file isn't handed to another separator.
fn Reading.fits(self, columns: Columns) -> Bool {
  @fault is none and columns.needed.all(heading => @headings.has(heading))
}

// A repeated heading comes before any fault in the rows.
fn Reading.first_fault(self) -> csv.ParseError? {
  if not has_repeats(@headings) { return @fault }
  csv.ParseError { line: @header.line, kind: :duplicate_column }
}

fn Reading.agrees_with(self, other: Reading, headings: [Text]) -> Bool {
  headings.all(heading => @cells_under(heading) == other.cells_under(heading))
}

fn Reading.cells_under(self, heading: Str) -> List<Text>? {
  column = try @headings.find_where(each => each == heading)
  @rows.map(row => row.cells[column])
}

fn named(headings: [Text]) -> List<Text> { headings.filter(heading => not heading.is_empty()) }

fn has_repeats(headings: [Text]) -> Bool { Set.of(named(headings)).size < named(headings).size }
