// Places that a survey misses altogether, so that its totals leave out everyone who stays there.
import ./flags { has_room }
import ./frame { Frame }
import ./interviews { Interview }
import ./places { two_chosen }
import ./samples { Sample, sample_around_follows }

// Returns the strata where the plan can draw a site, but no interview was held.
pub fn strata_with_no_interview(frame: Frame, interviews: [Interview]) -> List<Text> {
  claim every name: Text {
    result.has(name)
      == (any _, district in frame.districts {
        district.stratum.name == name
          and district.stratum.districts.drawn > 0
          and district.sites.drawn > 0
      }
        and every interview in interviews {
          frame.district_of(interview.site)?.stratum.name != name
        })
  }

  visited =
    Set.of(interviews.filter_map(interview => frame.district_of(interview.site)?.stratum.name))

  prove every name: Text {
    visited.has(name)
      == any interview in interviews { frame.district_of(interview.site)?.stratum.name == name }
  }

  frame
    .strata_having(
      at_least: 1,
      district => district.stratum.districts.drawn > 0 and district.sites.drawn > 0,
    )
    .filter(stratum => not visited.has(stratum))
}

// Returns the strata that have sites and draw no districts.
pub fn undrawn_strata(frame: Frame) -> List<Text> {
  claim every name: Text {
    result.has(name) == any _, district in frame.districts {
      district.stratum.name == name
        and district.stratum.districts.drawn == 0
        and district.sites.size > 0
    }
  }

  frame.strata_having(
    at_least: 1,
    district => district.sites.size > 0 and district.stratum.districts.drawn == 0,
  )
}

// Returns the districts of the other strata that have sites and draw none.
pub fn undrawn_districts(frame: Frame) -> List<Text> {
  claim every name: Text {
    result.has(name)
      == (frame.districts.get(name) is some(district)
        and district.stratum.districts.drawn > 0
        and district.sites.size > 0
        and district.sites.drawn == 0)
  }

  frame.districts.values()
    .filter(district => {
      district.stratum.districts.drawn > 0 and district.sites.size > 0 and district.sites.drawn == 0
    })
    .map(district => district.name)
}

// The warning misses no site: unless its stratum or its district is named, some sample has it.
pub proof fn no_site_is_out_of_reach_unnoticed(frame: Frame, site: Text) {
  require frame.district_by_site.has(site)

  spec home = frame.districts[frame.district_by_site[site]]
  claim if not undrawn_strata(frame).has(home.stratum.name)
      and not undrawn_districts(frame).has(home.name) {
    any sample: Sample { sample.follows(frame) and sample.sites.has(site) }
  } by {
    prove home.stratum.districts.drawn > 0 and home.sites.drawn > 0
    prove every _, district in frame.districts {
      has_room(frame, district, [home.name], [site])
    } by {
      two_chosen(frame.site_places(), district.name, site, site)
      two_chosen(frame.district_places(), district.stratum.name, home.name, home.name)
    }

    sample_around_follows(frame, [home.name], [site])
  }
}
