// Places that a survey misses altogether, so that its totals leave out everyone who stays there.
import ./frame { Frame }
import ./interviews { Interview }

// Returns the strata where the plan can draw a site, but no interview was held.
pub fn strata_with_no_interview(frame: Frame, interviews: [Interview]) -> List<Text> {
  drawable = Set.of(
    frame.districts.values()
      .filter(district => district.stratum.districts.drawn > 0 and district.sites.drawn > 0)
      .map(district => district.stratum.name)
  )

  visited =
    Set.of(interviews.filter_map(interview => frame.district_of(interview.site)?.stratum.name))
  frame.strata().filter(stratum => drawable.has(stratum) and not visited.has(stratum))
}
