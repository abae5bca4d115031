import ./helpers { frame_of, interviews_of }

// Z's first row comes before N's, though that district draws no sites. S and W can draw no site.
fn unvisited(rows: Str) -> Text {
  frame = frame_of("Z,1,A,0 N,1,B,1 Z,1,C,1 S,0,D,1 W,1,E,0", "a,A b,B c,C d,D e,E")
  strata_with_no_interview(frame, interviews_of("household,site", rows).all).join(" ")
}

test unvisited {
  ""            => "Z N"
  "bat,abroad"  => "Z N"
  "bat,a"       => "N"
  "bat,b"       => "Z"
  "bat,b bat,c" => ""
}

test "a place that draws nothing is named only if it has sites, and its stratum isn't" {
  frame = frame_of(
    "Z,0,A,0 N,1,G,0 S,0,B,1 Z,0,C,0 Z,0,D,1 W,0,E,0 N,1,H,0 N,1,F,0",
    "b,B c,C d,D f,F g,G",
  )
  expect undrawn_strata(frame) == ["Z", "S"]
  expect undrawn_districts(frame) == ["G", "F"]
}
