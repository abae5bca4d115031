pub fn parse(text: Str, needed: [Text] = ["site"]) -> Sheet {
  Sheet.parse("a.csv", text, Columns { needed })
}

fn first_count(text: Str) -> Size {
  sheet = parse(text, ["goats"])
  column = sheet.column("goats")
  sheet.count(sheet.rows[0], column)
}

fn problem_with(text: Str) -> Text {
  _ = first_count(text) catch e { return "{e.file}:{e.line}: {e.problem}" }
  "nothing"
}

test "a spreadsheet's export is read as it is" {
  sheet = parse("\u{feff}Site; ЯМАА \r\n;\r\n\"Хужирт; 1\"; 12\r\n")
  expect sheet.headings == ["site", "ямаа"]
  expect sheet.rows == [Row { line: 3, cells: ["Хужирт; 1", "12"] }]
}

test first_count {
  "site,goats\na,0"   => 0
  "Goats,site\n012,a" => 12
}

test problem_with {
  ""                                   => "a.csv:1: there's no column called goats"
  "site,goats\na,"                     => "a.csv:2: goats is blank"
  "site,goats\na,-1"                   => "a.csv:2: goats must be a whole number, 0 or more, but is -1"
  "site,goats\na,1.5"                  => "a.csv:2: goats must be a whole number, 0 or more, but is 1.5"
  "site,goats\na,99999999999999999999" => "a.csv:2: goats is too large"
  "site,goats\na,\"1"                  => "a.csv:2: a quote isn't closed"
}

test "a short row or a repeated heading is refused" {
  expect first_count("site,goats\na") fails BadInput { line: 2, .. }
  expect first_count("goats,Goats\n1,2") fails BadInput { line: 1, .. }
}

test "a blank row is skipped wherever it is, whatever separates the cells" {
  blank = each("", "  ", ",", " , ", ",,,", `"",""`)
  var lines: List<Text> = ["site,goats", "a,1", "b,2"]
  lines.insert(each(0..=3), blank)
  sheet = parse(lines.join("\n").replace(",", each(",", ";", "\t", "|")))
  expect sheet.headings == ["site", "goats"]
  expect sheet.rows.map(row => row.cells.join("/")) == ["a/1", "b/2"]
  expect sheet.rows.map(row => lines[row.line - 1]) == ["a,1", "b,2"]
}

test "a mistake in the headings names their line" {
  expect problem_with("\n,\nsite,yaks\na,1") == "a.csv:3: there's no column called goats"
  expect first_count(",\ngoats,Goats\n1,2") fails BadInput { line: 2, .. }
}

test "a long row is refused, and blank headings may repeat" {
  expect first_count("site,goats\na,1,200") fails BadInput { line: 2, .. }
  expect first_count("goats,,\n7,,") == 7
}

test "the largest count is 2^56" {
  expect first_count("goats\n72057594037927936") == 1 << 56
  expect problem_with("goats\n72057594037927937") == "a.csv:2: goats is too large"
}
