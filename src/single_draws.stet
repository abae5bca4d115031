// Places that draw just one of several, so that some of their sites are never drawn together. No
// sample can show how those sites vary together, which makes the variances too high on average.
import ./counting { count_each }
import ./frame { Frame }

// Returns the strata that draw one district, and have two or more that draw sites. They're in the
// order of their first rows in the plan.
pub fn single_draw_strata(frame: Frame) -> List<Text> {
  districts = frame.districts.values()
  rivals = count_each(
    districts
      .filter(district => district.stratum.districts.drawn == 1 and district.sites.drawn > 0)
      .map(district => district.stratum.name)
  )

  Set.of(districts.map(district => district.stratum.name))
    .keys()
    .filter(stratum => (rivals.get(stratum) else 0) >= 2)
}

// Returns the districts that can be drawn, and draw one site of two or more.
pub fn single_draw_districts(frame: Frame) -> List<Text> {
  frame.districts.values()
    .filter(district => {
      district.stratum.districts.drawn > 0
        and district.sites.drawn == 1
        and district.sites.size >= 2
    })
    .map(district => district.name)
}
