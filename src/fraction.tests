import big { Integer }

pub fn ratio(top: Int, bottom: Int) -> Fraction {
  Fraction(Integer.from_int(top), Integer.from_int(bottom))
}

test "arithmetic is exact, and reduces to lowest terms" {
  expect ratio(1, 6).plus(ratio(1, 3)).reduced().exact_text() == "1/2"
  expect ratio(1, 6).minus(ratio(1, 2)).reduced().exact_text() == "-1/3"
  expect ratio(2, 3).times(ratio(9, 2)).reduced().exact_text() == "3"
  expect ratio(2, 7).complement().exact_text() == "5/7"
  expect ratio(2, 7).reciprocal().exact_text() == "7/2"
  expect ratio(0, 7).reduced().exact_text() == "0"
}

test "a fraction can outgrow 64 bits" {
  tiny = ratio(1, 1_000_000_000_000)
  expect tiny.times(tiny).complement().exact_text()
    == "999999999999999999999999/1000000000000000000000000"
}

test "a decimal is the nearest one, and a tie goes to the even digit" {
  expect ratio(2, 3).to_fixed(4) == "0.6667"
  expect ratio(1, 8).to_fixed(2) == "0.12"
  expect ratio(3, 8).to_fixed(2) == "0.38"
  expect ratio(1, 3000).to_fixed(4) == "0.0003"
  expect ratio(9999, 1000).to_fixed(2) == "10.00"
  expect Fraction.whole(0).to_fixed(2) == "0.00"
}
