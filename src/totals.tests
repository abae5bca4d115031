import ./helpers { sheets_of }

// Bat's weight is 6/5, and Dorj's is 2.
fn totals_of(rows: Str) -> List<Text> {
  files: [Text; 4] = ["N,1,A,2", "a1,A a2,A a3,A a4,A", "bat,a1 bat,a2 dorj,a2", rows]
  survey = Survey.read(sheets_of(files, "sheep,yaks"))
  totals(survey)
    .map(total => "{total.quantity} {total.sampled} {total.weighted.reduced().exact_text()}")
}

test "each kind of livestock is weighted" {
  expect totals_of("bat,a1,100,1 dorj,a2,30,0")
    == ["households 2 16/5", "sheep 130 180", "yaks 1 6/5"]
}

test "repeats and flagged interviews add nothing" {
  expect totals_of("dorj,a3,7,7 bat,a1,100,1 bat,a2,999,9 dorj,a2,30,0 tuya,a1,5,5")
    == totals_of("bat,a1,100,1 dorj,a2,30,0")
}

test "no interviews make totals of 0" {
  expect totals_of("") == ["households 0 0", "sheep 0 0", "yaks 0 0"]
}

test "the largest counts don't overflow" {
  most = Size.largest()
  expect totals_of("bat,a1,{most},0 dorj,a2,{most},0")[1] == "sheep {most * 2} {most * 16}/5"
}
