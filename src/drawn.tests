import ./helpers { frame_of, sheet_of }

// D draws no sites, and W draws no districts.
fn refusal_of(rows: Str) -> Text {
  frame = frame_of(
    "N,2,A,2 N,2,B,1 N,2,C,1 N,2,D,0 S,1,E,1 W,0,F,1",
    "a1,A a2,A a3,A b1,B c1,C d1,D e1,E f1,F",
  )
  _ = Drawn.read(sheet_of("drawn", "site", rows), frame) catch e {
    return "{e.file}:{e.line}: {e.problem}"
  }

  "nothing"
}

test refusal_of {
  "a1 e1 b1 a3"    => "nothing"
  "b1 e1"          => "nothing"
  "b1 E1"          => "drawn:3: site E1 isn't on the list of sites"
  "b1 e1 b1"       => "drawn:4: site b1 is listed twice"
  "a1 b1 e1"       => "drawn:1: 1 site drawn in A, but the plan draws 2"
  "a1 a2 a3 b1 e1" => "drawn:1: 3 sites drawn in A, but the plan draws 2"
  "b1 d1 e1"       => "drawn:1: 1 site drawn in D, but the plan draws 0"
  "a1 a2 b1 c1 e1" => "drawn:1: 3 districts with drawn sites in N, but the plan draws 2"
  "e1"             => "drawn:1: 0 districts with drawn sites in N, but the plan draws 2"
  "b1 c1"          => "drawn:1: 0 districts with drawn sites in S, but the plan draws 1"
  "b1 e1 f1"       => "drawn:1: 1 district with drawn sites in W, but the plan draws 0"
}
