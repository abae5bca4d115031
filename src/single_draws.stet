// Places that draw just one of several, so that some of their sites are never drawn together. No
// sample can show how those sites vary together, which makes the variances too high on average.
part proofs/single_draws

import ./flags { has_room }
import ./frame { District, Frame }
import ./places { chosen_in, two_chosen }
import ./samples { Sample, sample_around_follows }

// Returns the strata that draw one district, and have two or more that draw sites. They're in the
// order of their first rows in the plan.
pub fn single_draw_strata(frame: Frame) -> List<Text> {
  claim every name: Text { result.has(name) == (rivals_in(frame, name) >= 2) }

  frame.strata_having(
    at_least: 2,
    district => district.stratum.districts.drawn == 1 and district.sites.drawn > 0,
  )
}

// Returns the districts that can be drawn, and draw one site of two or more.
pub fn single_draw_districts(frame: Frame) -> List<Text> {
  claim every name: Text {
    result.has(name)
      == (frame.districts.get(name) is some(district)
        and district.stratum.districts.drawn > 0
        and district.sites.drawn == 1
        and district.sites.size > 1)
  }

  frame.districts.values()
    .filter(district => {
      district.stratum.districts.drawn > 0
        and district.sites.drawn == 1
        and district.sites.size >= 2
    })
    .map(district => district.name)
}

// If the stratum draws one district, this is the number of its districts that draw sites.
spec fn rivals_in(frame: Frame, stratum: Text) -> Int {
  frame.districts.values().count(district => {
    district.stratum.name == stratum
      and district.stratum.districts.drawn == 1
      and district.sites.drawn > 0
  })
}

spec fn can_be_drawn(frame: Frame, site: Text) -> Bool {
  frame.district_of(site) is some(district)
    and district.stratum.districts.drawn > 0
    and district.sites.drawn > 0
}

// The warning misses no plan: if no place is named, any two sites that can be drawn are in some
// sample together.
pub proof fn no_sites_are_kept_apart_unnoticed(frame: Frame, a: Text, b: Text) {
  require can_be_drawn(frame, a), can_be_drawn(frame, b)
  claim if single_draw_strata(frame).is_empty() and single_draw_districts(frame).is_empty() {
    any sample: Sample {
      sample.follows(frame) and sample.sites.has(a) and sample.sites.has(b)
    }
  } by {
    (first, second) = (frame.district_by_site[a], frame.district_by_site[b])
    prove every _, district in frame.districts {
      has_room(frame, district, [first, second], [a, b])
    } by {
      two_sites_fit(frame, a, b, district)
      two_districts_fit(frame, first, second, district)
    }

    sample_around_follows(frame, [first, second], [a, b])
  }
}
