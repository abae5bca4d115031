const unclear = "the separator is unclear, so put each heading in quotes"

test "commas in a heading, or tabs around cells, aren't taken for the separator" {
  expect first_count("site;goats;gps (lat, lon, alt, error)\na;7;47, 99, 2100, 5") == 7
  expect first_count("household,\tsite,\tgoats\nbat,\ta,\t7") == 7
}

test "a file reads back as it was written, whatever other separators its cells have" {
  (separator, other) = (each(",", ";", "\t", "|"), each(",", ";", "\t", "|"))
  if other == separator { return }
  var headings: List<Text> = ["household", "site"], cells: List<Text> = ["bat", "a1"]
  (column, extra) = (each(0..=2), "x" + "{other}x".repeat(each(0..=4)))
  headings.insert(column, extra)
  cells.insert(column, extra)
  between = separator + if separator == "\t" { "" } else { each("", " ", "\t") }
  sheet = parse("{headings.join(between)}\n{cells.join(between)}\n", ["household", "site"])
  expect sheet.headings == headings
  expect sheet.rows == [Row { line: 2, cells }]
}

test "a file of one column reads back, whatever separator its cells have" {
  (name, blank) = ("Khujirt{each(",", ";", "\t", "|")} 1", each("", " "))
  quote = each("", "\"")
  sheet = parse("Site\nT1\n{blank}\n{quote}{name}{quote}\n")
  expect sheet.rows.map(row => row.cells) == [["T1"], [name]]
}

test "a blank row in a file of one column may be a line of commas" {
  expect parse("site\n,,\nT1\n").rows == [Row { line: 3, cells: ["T1"] }]
}

test "a fault is reported where it is, though another separator goes wrong sooner" {
  header = "site;goats;herd (sheep, goats, yaks)"
  expect first_count("{header}\na;1;x\nb;2;x\nc;3") fails BadInput { line: 4, .. }
  expect problem_with("{header}\na;1;x\nb;2;\"x") == "a.csv:3: a quote isn't closed"
  expect parse("{header}\na;1;x", ["household", "goats"]).column("household") fails BadInput {
    line: 1,
    ..,
  }
}

test "a column with no heading after a tab isn't taken for part of a lone column" {
  expect parse("site\t\nT1\tby the well") fails BadInput {
    file: "a.csv",
    line: 1,
    problem: unclear,
  }

  expect first_count("goats\t\n7\t") == 7
  expect first_count("goats\t\n7") == 7
}

test "of two readings that agree, one with no repeated heading is taken, and then the wider" {
  expect parse("site;a,x,x,site\nT1;b,c,d,T1").headings == ["site", "a,x,x,site"]
  expect parse("site;a;b,site\nT1;c;d,T1").headings == ["site", "a", "b,site"]
}

test "a repeated heading doesn't hand a file to another separator" {
  expect problem_with("goats;a;a;b, goats\n1;x;x;x, 2") == "a.csv:1: {unclear}"
}

test "if the other columns are used, two readings have to agree on those too" {
  columns = Columns { needed: ["site"], uses_others: true }
  expect Sheet.parse("a.csv", "\nsite;goats;a,site,yaks\nT1;1;2,T1,3", columns) fails BadInput {
    file: "a.csv",
    line: 2,
    problem: unclear,
  }

  expect Sheet.parse("a.csv", "site\t,\tgoats\t,\tyaks\nT1\t,\t1\t,\t3", columns).headings
    == ["site", "goats", "yaks"]
}
