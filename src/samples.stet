// What a sample is, and what it means for one to produce an interview. That's defined without
// regard to how flags are decided. None of this runs.
part proofs/samples

import ./camps { Camps }
import ./flags { has_room }
import ./frame { Frame }
import ./interviews { Interview }
import ./places { chosen_in, topped_up, topping_up_meets_quotas }

// The names of the places that are drawn.
pub spec data Sample { districts: List<Text>, sites: List<Text> }

// Whether the plan could draw this sample.
pub spec fn Sample.follows(self, frame: Frame) -> Bool {
  every name, district in frame.districts {
    chosen_in(frame.district_places(), district.stratum.name, @districts)
        == district.stratum.districts.drawn
      and chosen_in(frame.site_places(), name, @sites)
        == if @districts.has(name) { district.sites.drawn } else { 0 }
  }
}

// Whether the sample has the interview's site, and the household could be found there.
pub spec fn Sample.produces(self, frame: Frame, camps: Camps, interview: Interview) -> Bool {
  frame.district_by_site.has(interview.site)
    and @sites.has(interview.site)
    and camps.has(interview.household, interview.site)
}

// Whether these are just the sites of a sample that the plan could draw.
pub spec fn is_sample(frame: Frame, sites: [Text]) -> Bool {
  any sample: Sample { sample.follows(frame) and sample.sites == sites }
}
