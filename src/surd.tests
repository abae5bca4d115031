import ./fraction { ratio }

fn nearest_root(radicand: Fraction) -> Int? {
  round_surd(Fraction.whole(0), Fraction.whole(1), radicand).to_int()
}

test "a root that's a fraction rounds as that fraction does, with ties to even" {
  (base, multiple, root) = (each(-6..=6), each(-3..=3), each(0..=6))
  expect round_surd(ratio(base, 4), ratio(multiple, 2), ratio(root * root, 4))
    == Integer.from_int(base + multiple * root).div_rounded(Integer.from_int(4), :half_even)
}

test "any other root rounds as a float does" (base: i16, multiple: i8, radicand: u16) {
  // Twice an odd number is never a square.
  twice_odd = 4 * Int(radicand) + 2
  float = F64(base) / 7.0 + F64(multiple) / 3.0 * F64(twice_odd).sqrt()
  expect round_surd(ratio(base, 7), ratio(multiple, 3), Fraction.whole(twice_odd)).to_int()
    == float.round().to_int()
}

test "a root that's a hair from a tie goes to the nearer side" {
  hair = Fraction(Integer.from_int(1), Integer.from_int(10).pow(200))
  expect nearest_root(ratio(25, 4).plus(hair)) == 3
  expect nearest_root(ratio(49, 4).minus(hair)) == 3
}
