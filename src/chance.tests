fn district(drawn: Size, size: Size, camps: Size) -> DistrictCamps {
  DistrictCamps { name: "A", sites: Draw { size, drawn }, camps }
}

fn stratum(drawn: Size, size: Size, take used: List<DistrictCamps>) -> StratumCamps {
  StratumCamps { name: "N", districts: Draw { size, drawn }, used }
}

fn chance_text(strata: [StratumCamps]) -> Text { inclusion_chance(strata).exact_text() }

test "one camp has its district's chance times its site's" {
  expect chance_text([stratum(2, 5, [district(3, 10, 1)])]) == "3/25"
}

test "a sample that includes two camps counts once" {
  // Of the six pairs of four sites, only one has neither camp.
  expect chance_text([stratum(1, 1, [district(2, 4, 2)])]) == "5/6"

  // The same goes for districts.
  expect chance_text([stratum(2, 4, [district(1, 1, 1), district(1, 1, 1)])]) == "5/6"
}

test "districts of different sizes are still equally likely" {
  // Just one district is drawn, so this is 1/2 * 1/2 + 1/2 * 1/10.
  expect chance_text([stratum(1, 2, [district(1, 2, 1), district(1, 10, 1)])]) == "3/10"
}

test "strata are drawn independently" {
  half = stratum(1, 2, [district(1, 1, 1)])
  expect chance_text([half, half]) == "3/4"
}

test "a household can be certain, or out of reach" {
  expect chance_text([stratum(1, 1, [district(3, 5, 4)])]) == "1"
  expect chance_text([stratum(0, 3, [district(3, 5, 4)])]) == "0"
  expect chance_text([stratum(3, 3, [district(0, 5, 4)])]) == "0"
  expect chance_text([]) == "0"
}

test "there may be far too many samples to list" {
  // This is 30/330 * (1 - 4900/5000 * 4899/4999).
  expect chance_text([stratum(30, 330, [district(100, 5000, 2)])]) == "9899/2749450"
}
