import ./helpers { sheet_of }
import ./sheet { BadInput }

test "the other columns are livestock, and an empty one is ignored" {
  expect Interviews.read(sheet_of("f", "sheep,site,household,yaks,", "40,a1,bat,0,"))
    == Interviews {
      livestock: Kinds(["sheep", "yaks"]),
      all: [Interview { line: 2, household: "bat", site: "a1", herd: [40, 0] }],
    }
}

test "counts with no heading are refused" {
  expect Interviews.read(sheet_of("f", "household,site,", "bat,a1,40")) fails BadInput {
    problem: "column 3 has no heading",
    ..,
  }
}
