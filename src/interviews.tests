import ./helpers { sheet_of }
import ./sheet { BadInput }

test "the other columns are livestock, and an empty one is ignored" {
  expect Interviews.read(sheet_of("f", "sheep,site,household,yaks,", "40,a1,bat,0,"))
    == Interviews {
      livestock: Kinds(["sheep", "yaks"]),
      all: [Interview { line: 2, household: "bat", site: "a1", herd: [40, 0] }],
    }
}

test "counts with no heading are refused" {
  expect Interviews.read(sheet_of("f", "household,site,", "bat,a1,40")) fails BadInput {
    problem: "column 3 has no heading",
    ..,
  }
}

test "columns that aren't named are ignored, whatever they hold" {
  (heading, cell) = (each("", "date", "households"), each("", "7", "-1", "2026-07-01"))
  sheet = sheet_of("f", "sheep,{heading},site,household,yaks", "40,{cell},a1,bat,3")
  livestock = Kinds(["yaks", "sheep"])
  expect Interviews.read(sheet, livestock) == Interviews {
    livestock,
    all: [Interview { line: 2, household: "bat", site: "a1", herd: [3, 40] }],
  }
}
