fn first_count(text: Str) -> Size {
  sheet = Sheet.parse("a.csv", text)
  column = sheet.column("goats")
  sheet.count(sheet.rows[0], column)
}

fn problem_with(text: Str) -> Text {
  _ = first_count(text) catch e { return "{e.file}:{e.line}: {e.problem}" }
  "nothing"
}

test "a spreadsheet's export is read as it is" {
  sheet = Sheet.parse("a.csv", "\u{feff}Site; ЯМАА \r\n;\r\n\"Хужирт; 1\"; 12\r\n")
  expect sheet.headings == ["site", "ямаа"]
  expect sheet.rows == [Row { line: 3, cells: ["Хужирт; 1", "12"] }]
}

test first_count {
  "site,goats\na,0"   => 0
  "Goats,site\n012,a" => 12
}

test problem_with {
  ""                                   => "a.csv:1: there's no column called goats"
  "site,goats\na,"                     => "a.csv:2: goats is blank"
  "site,goats\na,-1"                   => "a.csv:2: goats must be a whole number, 0 or more, but is -1"
  "site,goats\na,1.5"                  => "a.csv:2: goats must be a whole number, 0 or more, but is 1.5"
  "site,goats\na,99999999999999999999" => "a.csv:2: goats is too large"
  "site,goats\na,\"1"                  => "a.csv:2: a quote isn't closed"
}

test "a short row or a repeated heading is refused" {
  expect first_count("site,goats\na") fails BadInput { line: 2, .. }
  expect first_count("goats,Goats\n1,2") fails BadInput { line: 1, .. }
}
