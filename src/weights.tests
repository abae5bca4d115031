import ./flags { flag_interviews }
import ./helpers { camps_of, frame_of, interviews_of }

fn outcomes(rows: Str) -> List<Text> {
  frame = frame_of("N,1,A,2", "a1,A a2,A a3,A a4,A")
  camps = camps_of("bat,a1 bat,a2 dorj,a2")
  interviews = interviews_of("household,site", rows).all
  weigh(frame, camps, interviews, flag_interviews(frame, camps, interviews))
    .map(outcome => match outcome {
      :counted(weighting) => "{weighting.chance.exact_text()} {weighting.weight.exact_text()}"
      :repeat(first) => "repeats {first}"
      :flagged(_) => "flagged"
    })
}

test "a household that's met at two camps has one weight" {
  expect outcomes("dorj,a2 bat,a1 bat,a2 bat,a2") == ["1/2 2", "5/6 6/5", "repeats 1", "repeats 1"]
}

test "a weight covers all of a household's camps, wherever it was met" {
  expect outcomes("bat,a1") == ["5/6 6/5"]
  expect outcomes("bat,a2") == ["5/6 6/5"]
}

test "a flagged interview doesn't use up its household's place" {
  expect outcomes("bat,a3 bat,a1 bat,a4") == ["flagged", "5/6 6/5", "flagged"]
}
