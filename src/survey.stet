// Takes the four input files through to an outcome for each interview.
import ./camps { Camps }
import ./flags { flag_interviews }
import ./frame { Frame }
import ./interviews { Interviews }
import ./sheet { Sheet }
import ./weights { Outcome, weigh }

pub type Survey {
  pub readonly frame: Frame,
  pub readonly camps: Camps,
  pub readonly interviews: Interviews,
  pub readonly outcomes: List<Outcome>,
}
  claim @outcomes.size == @interviews.all.size

pub fn Survey.read(
  plan: Sheet,
  sites: Sheet,
  camps_sheet: Sheet,
  interviews_sheet: Sheet,
) -> Survey {
  frame = Frame.read(plan, sites)
  camps = Camps.read(camps_sheet)
  interviews = Interviews.read(interviews_sheet)
  outcomes = weigh(frame, camps, interviews.all, flag_interviews(frame, camps, interviews.all))
  Survey { frame, camps, interviews, outcomes }
}

// What the statistician should look into, though the results are complete without it.
pub table Warning | summary: Str {
  flagged         | "flagged and given no weight"
  unlisted_camp   | "with a camp that isn't on the list of sites"
  herds_differ    | "repeated with different livestock"
}

pub fn Survey.warning(self, at: Size) -> Warning? {
  interview = @interviews.all[at]
  match @outcomes[at] {
    :flagged(_) => :flagged
    :counted(_) if not @camps.unlisted(interview.household, @frame).is_empty() => :unlisted_camp
    :repeat(first) if @interviews.all[first].herd != interview.herd => :herds_differ
    :counted(_) | :repeat(_) => none
  }
}
