// The harms that flags must never do, in terms of the samples that the plan could draw. None of
// this runs.
part proofs/fieldwork

import ./camps { Camps }
import ./drawn { Drawn }
import ./flags { fits_plan, has_room, is_possible_alone, visited_districts, visited_sites }
import ./frame { District, Frame }
import ./interviews { Interview }
import ./places { chosen_in, fewer_chosen }
import ./samples { Sample, is_sample, sample_around, sample_around_follows }

// Interviews that one sample could have produced are never flagged.
pub proof fn sound_survey_has_no_flags(
  frame: Frame,
  camps: Camps,
  interviews: [Interview],
  sample: Sample,
) {
  require sample.follows(frame)
  require every interview in interviews { sample.produces(frame, camps, interview) }
  claim every interview in interviews { fits_plan(frame, camps, interviews, interview) }

  prove every interview in interviews {
    is_possible_alone(frame, camps, interview)
      and frame.district_name(interview.site) is some(name)
      and sample.districts.has(name)
  }

  sites = visited_sites(frame, camps, interviews)
  districts = visited_districts(frame, camps, interviews)
  prove every name, district in frame.districts {
    chosen_in(frame.site_places(), name, sites) <= district.sites.drawn
      and chosen_in(frame.district_places(), district.stratum.name, districts)
        <= district.stratum.districts.drawn
  } by {
    // At both stages, the places that were visited are among those that were drawn.
    fewer_chosen(frame.district_places(), district.stratum.name, districts, sample.districts)
    fewer_chosen(frame.site_places(), name, sites, sample.sites)
  }
}

// One sample could have produced all the interviews that aren't flagged.
pub proof fn unflagged_share_a_sample(frame: Frame, camps: Camps, interviews: [Interview]) {
  claim any sample: Sample {
    sample.follows(frame) and every interview in interviews {
      if fits_plan(frame, camps, interviews, interview) { sample.produces(frame, camps, interview) }
    }
  }

  // Take the places of those interviews, and draw others until the plan is met.
  kept = interviews.filter(interview => fits_plan(frame, camps, interviews, interview))
  (districts, sites) = (visited_districts(frame, camps, kept), visited_sites(frame, camps, kept))
  prove every _, district in frame.districts { has_room(frame, district, districts, sites) } by {
    unflagged_have_room(frame, camps, interviews, kept, district)
  }

  sample_around_follows(frame, districts, sites)
  sample = sample_around(frame, districts, sites)
  prove every interview in kept { sample.produces(frame, camps, interview) }
}

// Given the drawn sites, that sample is the real one.
pub proof fn drawn_share_a_sample(
  frame: Frame,
  camps: Camps,
  drawn: Drawn,
  interviews: [Interview],
) {
  require is_sample(frame, drawn.sites.keys())
  claim any sample: Sample {
    sample.follows(frame) and every interview in interviews {
      if is_possible_alone(frame, camps, interview) and drawn.sites.has(interview.site) {
        sample.produces(frame, camps, interview)
      }
    }
  }
}
