// Places that a survey misses altogether, so that its totals leave out everyone who stays there.
import ./frame { District, Frame }
import ./interviews { Interview }

// Returns the strata where the plan can draw a site, but no interview was held.
pub fn strata_with_no_interview(frame: Frame, interviews: [Interview]) -> List<Text> {
  visited =
    Set.of(interviews.filter_map(interview => frame.district_of(interview.site)?.stratum.name))
  strata_having(
    frame,
    district => district.stratum.districts.drawn > 0 and district.sites.drawn > 0,
  ).filter(stratum => not visited.has(stratum))
}

// Returns the strata that have sites and draw no districts.
pub fn undrawn_strata(frame: Frame) -> List<Text> {
  strata_having(
    frame,
    district => district.sites.size > 0 and district.stratum.districts.drawn == 0,
  )
}

// Returns the districts of the other strata that have sites and draw none.
pub fn undrawn_districts(frame: Frame) -> List<Text> {
  frame.districts.values()
    .filter(district => {
      district.stratum.districts.drawn > 0 and district.sites.size > 0 and district.sites.drawn == 0
    })
    .map(district => district.name)
}

// Returns the strata that have such a district, in the plan's order.
fn strata_having(frame: Frame, is_wanted: pure fn(District) -> Bool) -> List<Text> {
  found = Set.of(
    frame.districts.values()
      .filter(district => is_wanted(district))
      .map(district => district.stratum.name)
  )

  frame.strata().filter(stratum => found.has(stratum))
}
