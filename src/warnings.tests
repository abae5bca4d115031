import ./sheet { parse }

// A quote before or after one of the cells of a file that has four rows of three.
data StrayQuote { cell: Int, is_before: Bool } where 0 <= cell < 12

test "a row never vanishes unnoticed, wherever quotes stray" (quotes: List<StrayQuote>) {
  var cells = List.filled_by(12, at => if at == 0 { "site" } else { "c{at}" })
  for quote in quotes {
    edit cell = cells[quote.cell]
    cell.insert(if quote.is_before { 0 } else { cell.size }, "\"")
  }

  separator = each(",", ";", "\t", "|")
  text = cells.chunks(3).map(row => row.join(separator)).join(each("\n", "\r\n"))
  sheet = parse(text) catch _ {
    expect not quotes.is_empty()
    return
  }

  expect (sheet.rows.size == 3) == joined_rows(sheet).is_empty()
}

test "a note of several lines is read in any cell, with a warning that names its row" {
  var cells = List.filled_by(9, at => "c{at}")
  at = each(0..9)
  cells[at] = "by the well, north side\nleft in may, back in june"
  text = cells.chunks(3).map(row => row.map(cell => "\"{cell}\"").join(",")).join("\n")
  sheet = parse(text)
  expect sheet.headings + sheet.rows.flat_map(row => row.cells) == cells
  expect joined_rows(sheet) == ["a.csv:{at / 3 + 1}: quotes join several lines into one row"]
}

type Note = one_line | three_lines | ditto_marks

test "the warning gives the first line of every row that has several" (
  heading_has_two_lines: Bool,
  notes: List<Note>,
) {
  var text = if heading_has_two_lines { "\nsite,\"a\nnote\"\n" } else { "\nsite,note\n" }
  var starts: List<Text> = if heading_has_two_lines { ["2"] } else { [] }
  for note in notes {
    if note != :one_line { starts.push("{text.count("\n") + 1}") }
    text += match note {
      :one_line => "a,\"dry\"\n\n"
      :three_lines => "a,\"dry\n\nwell\"\n"
      :ditto_marks => "a,\"\nb,\"\n"
    }
  }

  sheet = parse(text.replace("\n", each("\n", "\r\n")))
  expect joined_rows(sheet) == match starts {
    [] => []
    [only] => ["a.csv:{only}: quotes join several lines into one row"]
    [first, ..] => [
      "a.csv:{first}: quotes join several lines into one row, also at {starts[1..].join(", ")}",
    ]
  }
}
