// Lemmas that tie the chances to the counts in chance_formula.stet.
part of chance

// Any one place is chosen in `drawn / size` of the choices, and left out of the others.
proof fn share_of_choices(size: Int, drawn: Int) {
  require size > 0
  claim choices(size, drawn) * drawn == size * choices(size - 1, drawn - 1)
  claim choices(size, drawn) * (size - drawn) == size * choices(size - 1, drawn)
  decreases size

  if size > 1 {
    share_of_choices(size - 1, drawn - 1)
    share_of_choices(size - 1, drawn)
  }
}

// Whether `top / bottom` is the chance of a miss, in the terms of `district_misses`.
spec fn is_miss_chance(
  top: Int,
  bottom: Int,
  used: [DistrictCamps],
  unused: Int,
  drawn: Int,
) -> Bool {
  opaque
  top * choices(unused + used.size, drawn) * site_samples_in_all(used)
    == district_misses(used, unused, drawn) * bottom
}

// One step of `stratum_miss_chance`, which adds the last of the `used` districts.
proof fn adding_a_district(
  used: [DistrictCamps],
  unused: Int,
  drawn: Int,
  miss: Fraction,
  top_if_drawn: Int,
  top_if_passed: Int,
  bottom: Int,
) {
  require used.size > 0, unused >= 0
  require miss.equals(site_misses(used[used.size - 1]), site_samples(used[used.size - 1]))
  require is_miss_chance(top_if_drawn, bottom, used[..used.size - 1], unused, drawn - 1)
  require is_miss_chance(top_if_passed, bottom, used[..used.size - 1], unused, drawn)
  claim is_miss_chance(
    top_if_drawn * miss.numerator.value() * drawn
      + top_if_passed * miss.denominator.value() * (unused + used.size - drawn),
    bottom * miss.denominator.value() * (unused + used.size),
    used,
    unused,
    drawn,
  )

  size = unused + used.size
  (rest, last) = (used[..used.size - 1], used[used.size - 1])
  (top, under) = (miss.numerator.value(), miss.denominator.value())
  ways = choices(size, drawn) * site_samples_in_all(rest) * site_samples(last)
  share_of_choices(size, drawn)
  prove top_if_drawn * choices(size - 1, drawn - 1) * site_samples_in_all(rest)
    == district_misses(rest, unused, drawn - 1) * bottom
  prove top_if_passed * choices(size - 1, drawn) * site_samples_in_all(rest)
    == district_misses(rest, unused, drawn) * bottom
  prove top_if_drawn * top * drawn * ways
    == site_misses(last) * district_misses(rest, unused, drawn - 1) * bottom * under * size
  prove top_if_passed * under * (size - drawn) * ways
    == site_samples(last) * district_misses(rest, unused, drawn) * bottom * under * size
}

// Ruling out some places leaves fewer choices, unless nothing is drawn.
proof fn fewer_places_fewer_choices(size: Int, removed: Int, drawn: Int) {
  require 0 <= removed <= size
  claim choices(size - removed, drawn) <= choices(size, drawn)
  claim if removed > 0 and 0 < drawn <= size {
    choices(size - removed, drawn) < choices(size, drawn)
  }

  decreases removed

  if removed > 0 { fewer_places_fewer_choices(size - 1, removed - 1, drawn) }
}

// At most all of a stratum's samples miss, and fewer if a camp can be drawn.
proof fn district_misses_are_limited(used: [DistrictCamps], unused: Int, drawn: Int) {
  require unused >= 0

  spec all = choices(unused + used.size, drawn) * site_samples_in_all(used)
  claim district_misses(used, unused, drawn) <= all
  claim if 0 < drawn <= unused + used.size
      and any district in used { has_drawable_camp(district) } {
    district_misses(used, unused, drawn) < all
  }

  decreases used.size

  if used.last() is some(last) {
    rest = used[..used.size - 1]
    size = unused + used.size
    fewer_places_fewer_choices(last.sites.size, last.camps, last.sites.drawn)
    district_misses_are_limited(rest, unused, drawn - 1)
    district_misses_are_limited(rest, unused, drawn)
    if_drawn = choices(size - 1, drawn - 1) * site_samples_in_all(rest)
    smaller_product(
      site_misses(last),
      district_misses(rest, unused, drawn - 1),
      site_samples(last),
      if_drawn,
    )
  }
}

proof fn smaller_product(a: Int, b: Int, most_a: Int, most_b: Int) {
  require 0 <= a <= most_a, 0 <= b <= most_b
  claim a * b <= most_a * most_b
  claim if most_a > 0 and most_b > 0 and (a < most_a or b < most_b) { a * b < most_a * most_b }
}

// The same holds of all the strata together.
proof fn misses_are_limited(strata: [StratumCamps]) {
  claim missing_samples(strata) <= all_samples(strata)
  claim if is_reachable(strata) { missing_samples(strata) < all_samples(strata) }
  decreases strata.size

  if strata.last() is some(last) {
    rest = strata[..strata.size - 1]
    misses_are_limited(rest)
    district_misses_are_limited(
      last.used,
      last.districts.size - last.used.size,
      last.districts.drawn,
    )
  }
}
