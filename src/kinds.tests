test "names match as headings do" {
  expect Kinds.parse(" Goats ,ЯМАА,\u{a0}ухнаи\u{306}").names == ["goats", "ямаа", "ухна\u{439}"]
}

fn problem_with(list: Str) -> Text {
  _ = Kinds.parse(list) catch e { return e.problem }
  "nothing"
}

test problem_with {
  "goats"              => "nothing"
  ""                   => "a name is blank"
  "goats,"             => "a name is blank"
  "goats, ,sheep"      => "a name is blank"
  "goats,sheep, Goats" => "goats is given twice"
  "goats,Household"    => "household can't be a kind of livestock"
  "site"               => "site can't be a kind of livestock"
  "HOUSEHOLDS"         => "households can't be a kind of livestock"
}
