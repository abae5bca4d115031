import ./helpers { camps_of, frame_of, interviews_of }

// Says why each interview is flagged. Every household but "lost" lists the site as a camp.
fn reasons(rows: Str) -> List<Text> {
  frame = frame_of(
    "N,2,A,2 N,2,B,1 N,2,C,1 N,2,D,0 S,1,E,1 W,0,F,1",
    "a1,A a2,A a3,A b1,B c1,C d1,D e1,E f1,F",
  )
  camps = camps_of(rows.split(' ').filter(row => not row.starts_with("lost")).join(" "))
  flags = flag_interviews(frame, camps, interviews_of("household,site", rows).all)
  flags.map(flag => flag?.reason() else "")
}

test "an interview may be impossible by itself" {
  expect reasons("h,x") == ["the site isn't on the list of sites"]
  expect reasons("lost,a1") == ["the site isn't one of the household's camps"]
  expect reasons("h,d1") == ["the plan draws no sites in D"]
  expect reasons("h,f1") == ["the plan draws no districts in W"]
}

test "a full sample isn't flagged, however many households share a site" {
  expect reasons("h,a1 i,a1 j,a1 h,a2 k,b1 l,e1") == ["", "", "", "", "", ""]
}

test "too many sites flag their district, and no other" {
  why = "3 sites in A have interviews but the plan draws 2"
  expect reasons("h,a1 i,a2 k,b1 j,a3") == [why, why, "", why]
}

test "too many districts flag their stratum, and no other" {
  why = "3 districts in N have interviews but the plan draws 2"
  expect reasons("h,a1 i,b1 k,e1 j,c1") == [why, why, "", why]
}

test "an interview that's impossible by itself doesn't count against the others" {
  expect reasons("h,a1 i,a2 j,b1 lost,a3 lost,c1 k,d1").map(reason => reason.is_empty())
    == [true, true, true, false, false, false]
}
