// Takes the input files through to an outcome for each interview.
import ./camps { Camps }
import ./drawn { Drawn, drawn_sites_are_drawable }
import ./fieldwork { drawn_share_a_sample, sound_survey_has_no_flags, unflagged_share_a_sample }
import ./flags { fits_plan, flag_given_drawn, flag_interviews, is_possible_alone }
import ./frame { Frame }
import ./interviews { Interviews }
import ./kinds { Kinds }
import ./samples { Sample, is_sample }
import ./sheet { Sheet, as_cell }
import ./weights { Outcome, is_chance_of, weigh }

// All of the results come from a Survey, so the rules are claimed of it.
pub type Survey {
  pub readonly frame: Frame,
  pub readonly camps: Camps,
  pub readonly interviews: Interviews,
  pub readonly drawn: Drawn?,
  pub readonly outcomes: List<Outcome>,
  // The results are narrowed to this one, but the fields aren't.
  pub readonly stratum: Text? = none,
}
  claim @outcomes.size == @interviews.all.size
  claim if @drawn is some(drawn) { is_sample(@frame, drawn.sites.keys()) }
  // The flags follow their rule, which asks whether the plan could draw the site even if it was
  // drawn.
  claim every at, interview in @interviews.all {
    (@outcomes[at] is not :flagged(_)) == match @drawn {
      none => fits_plan(@frame, @camps, @interviews.all, interview)
      some(drawn) =>
        is_possible_alone(@frame, @camps, interview) and drawn.sites.has(interview.site)
    }
  }
  // With the drawn sites, just the strays are flagged, whatever the other interviews are. Unlike
  // the rule above, this doesn't consult the plan, so it adds that the plan never rules out a drawn
  // site.
  claim if @drawn is some(drawn) {
    every at, interview in @interviews.all {
      (@outcomes[at] is not :flagged(_))
        == (drawn.sites.has(interview.site) and @camps.has(interview.household, interview.site))
    }
  }
  // Without the drawn sites, nothing is flagged if the plan could have produced it all.
  claim every sample: Sample {
    if @drawn is none
        and sample.follows(@frame)
        and every interview in @interviews.all { sample.produces(@frame, @camps, interview) } {
      every outcome in @outcomes { outcome is not :flagged(_) }
    }
  }
  // The plan could have produced all that isn't flagged.
  claim any sample: Sample {
    sample.follows(@frame) and every at, interview in @interviews.all {
      @outcomes[at] is :flagged(_) or sample.produces(@frame, @camps, interview)
    }
  }
  // A household is counted at its first interview with no flag, and nowhere else.
  claim every at, interview in @interviews.all {
    (@outcomes[at] is :counted(_))
      == (@outcomes[at] is not :flagged(_) and every earlier in 0..at {
        @outcomes[earlier] is :flagged(_)
          or @interviews.all[earlier].household != interview.household
      })
  }
  // It has the chance of its own camps.
  claim every at, interview in @interviews.all {
    if @outcomes[at] is :counted(weighting) {
      is_chance_of(weighting.chance, interview.household, @frame, @camps)
    }
  }

// The input files, each in its own role.
pub data Sheets { plan: Sheet, sites: Sheet, camps: Sheet, interviews: Sheet, drawn: Sheet? = none }

pub fn Survey.read(sheets: Sheets, livestock: Kinds? = none) -> Survey {
  // The rules above are about what's in these files.
  claim if succeeds {
    result.frame.matches(sheets.plan, sheets.sites)
      and result.camps.matches(sheets.camps)
      and result.interviews.matches(sheets.interviews, livestock)
      and match result.drawn {
        none => sheets.drawn is none
        some(drawn) => sheets.drawn is some(sheet) and drawn.matches(sheet)
      }
  }

  claim if succeeds { result.stratum is none }

  frame = Frame.read(sheets.plan, sheets.sites)
  camps = Camps.read(sheets.camps)
  interviews = Interviews.read(sheets.interviews, livestock)
  drawn = sheets.drawn.map(sheet => Drawn.read(sheet, frame))
  flags = match drawn {
    none => flag_interviews(frame, camps, interviews.all)
    some(known) => interviews.all.map(interview => flag_given_drawn(frame, camps, known, interview))
  }

  outcomes = weigh(frame, camps, interviews.all, flags)
  proof if drawn is some(known) {
    drawn_sites_are_drawable(frame, known.sites.keys())
    drawn_share_a_sample(frame, camps, known, interviews.all)
  } else {
    unflagged_share_a_sample(frame, camps, interviews.all)
  }

  prove every sample: Sample {
    if sample.follows(frame)
        and every interview in interviews.all { sample.produces(frame, camps, interview) } {
      every interview in interviews.all { fits_plan(frame, camps, interviews.all, interview) }
    }
  } by {
    sound_survey_has_no_flags(frame, camps, interviews.all, sample)
  }

  Survey { frame, camps, interviews, drawn, outcomes }
}

pub data BadStratum { problem: Text }

pub fn Survey.choose_stratum(edit self, typed: Str) {
  claim succeeds
    == (not as_cell(typed).is_empty()
      and any _, district in @frame.districts { district.stratum.name == as_cell(typed) })
  claim if succeeds { @stratum == as_cell(typed) }

  // No interview's status, chance or weight changes.
  claim identical(self, Survey { ..old self, stratum: @stratum })

  name = as_cell(typed)
  if name.is_empty() { fail BadStratum { problem: "the name is blank" } }
  if not @frame.has_stratum(name) {
    fail BadStratum { problem: "{name} isn't a stratum of the plan" }
  }

  @stratum = name
}

// Whether the totals are about this household. That can't depend on where it was interviewed, or
// they'd be too low on average, since its weight allows for being reached at any of its camps.
pub fn Survey.covers(self, household: Str) -> Bool {
  claim result == match @stratum {
    none => true
    some(name) => any site, district in @frame.district_by_site {
      @camps.has(household, site) and @frame.districts[district].stratum.name == name
    }
  }

  stratum = @stratum else return true
  @camps.has_in_stratum(household, stratum, @frame)
}

// Whether the interview has a row in the table of weights.
pub fn Survey.shows(self, at: Size) -> Bool {
  require at < @interviews.all.size
  claim if @stratum is none { result }

  // The totals add up just the counted rows.
  claim if @outcomes[at] is :counted(_) { result == @covers(@interviews.all[at].household) }

  // No interview that was held in the stratum is hidden, and any other row is a counted one.
  claim if @stratum is some(name) {
    if @frame.district_of(@interviews.all[at].site)?.stratum.name == name {
      result
    } else {
      not result or @outcomes[at] is :counted(_)
    }
  }

  // A household isn't lost to the stratum because it was met elsewhere first.
  claim if result and @outcomes[at] is :repeat(_) { @covers(@interviews.all[at].household) }

  stratum = @stratum else return true
  interview = @interviews.all[at]
  @frame.is_in_stratum(interview.site, stratum)
    or (@outcomes[at] is :counted(_) and @covers(interview.household))
}
