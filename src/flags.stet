// Finds the interviews that the plan could never have produced, or that its real sample didn't.
part flag_rule, proofs/flags

import ./camps { Camps }
import ./drawn { Drawn }
import ./frame { District, Frame }
import ./interviews { Interview }
import ./places { Place, chosen_in, set_counts_chosen }

// The interviews come from `visited` places in a district or a stratum, but the plan draws fewer.
pub data Excess { area: Text, visited: Size, drawn: Size }

pub type Flag =
  | unlisted_site
  | not_a_camp
  | no_districts_drawn(stratum: Text)
  | no_sites_drawn(district: Text)
  | not_drawn
  | too_many_districts(Excess)
  | too_many_sites(Excess)

pub fn Flag.reason(self) -> Text {
  match self {
    :unlisted_site => "the site isn't on the list of sites"
    :not_a_camp => "the site isn't one of the household's camps"
    :no_districts_drawn(stratum) => "the plan draws no districts in {stratum}"
    :no_sites_drawn(district) => "the plan draws no sites in {district}"
    :not_drawn => "the site wasn't drawn"
    :too_many_districts(excess) => excess.reason("districts")
    :too_many_sites(excess) => excess.reason("sites")
  }
}

fn Excess.reason(self, places: Str) -> Text {
  "{@visited} {places} in {@area} have interviews but the plan draws {@drawn}"
}

// Returns each interview's flag, if it has one. One sample could have produced all the rest.
pub fn flag_interviews(frame: Frame, camps: Camps, interviews: [Interview]) -> List<Flag?> {
  claim result.size == interviews.size
  claim every at, flag in result {
    (flag is none) == fits_plan(frame, camps, interviews, interviews[at])
  }

  var flags = interviews.map(interview => flag_alone(frame, camps, interview))
  visits = Visits(frame, camps, interviews, flags)
  for at, interview in interviews {
    invariant every done in 0..at {
      (flags[done] is none) == fits_plan(frame, camps, interviews, interviews[done])
    }

    invariant every later in at..flags.size {
      (flags[later] is none) == is_possible_alone(frame, camps, interviews[later])
    }

    if flags[at] is none {
      district = listed_district(frame, interview)
      proof visits_are_counted(visits, frame, camps, interviews, district)
      flags[at] = visits.flag_excess(district)
    }
  }

  flags
}

// Returns the interview's flag when the drawn sites are known. No other interview bears on it.
pub fn flag_given_drawn(frame: Frame, camps: Camps, drawn: Drawn, interview: Interview) -> Flag? {
  claim (result is none)
    == (is_possible_alone(frame, camps, interview) and drawn.sites.has(interview.site))

  if flag_alone(frame, camps, interview) is some(flag) { return flag }
  if drawn.sites.has(interview.site) { none } else { :not_drawn }
}

// Flags an interview that no sample could produce, whatever the other interviews are.
fn flag_alone(frame: Frame, camps: Camps, interview: Interview) -> Flag? {
  claim (result is none) == is_possible_alone(frame, camps, interview)

  district = frame.district_of(interview.site) else return :unlisted_site
  if not camps.has(interview.household, interview.site) { return :not_a_camp }
  if district.stratum.districts.drawn == 0 { return :no_districts_drawn(district.stratum.name) }
  if district.sites.drawn == 0 { return :no_sites_drawn(district.name) }
  none
}

fn listed_district(frame: Frame, interview: Interview) -> District {
  frame.district_of(interview.site) else panic("an interview at an unlisted site is flagged")
}

// The places that must have been drawn, since somebody was interviewed there.
type Visits {
  districts_by_stratum: Map<Text, Set<Text>> = Map(),
  sites_by_district: Map<Text, Set<Text>> = Map(),
}

// An interview that's impossible by itself is no evidence against the others.
fn Visits.new(frame: Frame, camps: Camps, interviews: [Interview], flags: [Flag?]) -> Visits {
  require flags.size == interviews.size
  proved require every at, flag in flags {
    (flag is none) == is_possible_alone(frame, camps, interviews[at])
  }

  claim result.are_of(frame, camps, interviews)

  var visits = Visits {}
  for at, interview in interviews {
    // The visits are those of the interviews so far.
    invariant visits.are_of(frame, camps, interviews[..at])

    spec before = visits
    if flags[at] is none {
      visits.add(listed_district(frame, interview), interview.site)
    }

    proof adding_an_interview(before, visits, frame, camps, interviews, at)
  }

  visits
}

fn Visits.add(edit self, district: District, site: Text) {
  claim adds(old @districts_by_stratum, @districts_by_stratum, Place {
    name: district.name,
    area: district.stratum.name,
  })

  claim adds(old @sites_by_district, @sites_by_district, Place { name: site, area: district.name })

  _ = @districts_by_stratum.get_or_insert(district.stratum.name, Set()).add(district.name)
  _ = @sites_by_district.get_or_insert(district.name, Set()).add(site)
}

// Nothing says which of too many places are the strays, so the flag goes to all of them.
fn Visits.flag_excess(self, district: District) -> Flag? {
  stratum = district.stratum
  if excess(@districts_by_stratum, stratum.name, stratum.districts.drawn) is some(districts) {
    return :too_many_districts(districts)
  }

  :too_many_sites(try excess(@sites_by_district, district.name, district.sites.drawn))
}

fn excess(visited_by_area: Map<Text, Set<Text>>, area: Str, drawn: Size) -> Excess? {
  visited = visited_by_area[area].size
  if visited > drawn { Excess { area, visited, drawn } } else { none }
}
