// The sites that were really drawn.
part proofs/drawn

import ./camps { one_for_each_site }
import ./counting { count_each }
import ./frame { Frame }
import ./places { Place, chosen_in, topped_up, topping_up_meets_quotas }
import ./samples { Sample, is_sample }
import ./sheet { Sheet }

pub const drawn_headings: [Text; 1] = ["site"]

pub type Drawn { pub readonly sites: Set<Text> }

// Fails unless the plan could draw just these sites.
pub fn Drawn.read(sheet: Sheet, frame: Frame) -> Drawn {
  claim if succeeds {
    result.matches(sheet)
      and is_sample(frame, result.sites.keys())
      and every site in result.sites { frame.district_by_site.has(site) }
  }

  [column] = sheet.columns(drawn_headings)
  var sites = Set<Text>()
  for row in sheet.rows {
    site = sheet.name(row, column)
    if not frame.district_by_site.has(site) {
      fail sheet.error(row.line, "site {site} isn't on the list of sites")
    }

    if not sites.add(site) { fail sheet.error(row.line, "site {site} is listed twice") }
  }

  if problem_with(sites, frame) is some(problem) { fail sheet.error(sheet.header_line, problem) }
  Drawn { sites }
}

// Whether there's one site for each row, as that row says.
pub spec fn Drawn.matches(self, sheet: Sheet) -> Bool {
  @sites.size == sheet.rows.size
    and every at, site in @sites.keys() { sheet.says(sheet.rows[at], "site", site) }
}

fn problem_with(sites: Set<Text>, frame: Frame) -> Text? {
  claim (result is none) == is_sample(frame, sites.keys())

  proof samples_have_planned_counts(frame, sites.keys())
  site_counts = count_each(sites.keys().filter_map(site => frame.district_name(site)))
  prove every name: Text {
    (site_counts.get(name) else 0) == chosen_in(frame.site_places(), name, sites.keys())
  } by {
    sites_are_counted(frame, sites.keys(), name)
  }

  for name, district in frame.districts {
    count = site_counts.get(name) else 0
    if count > 0 and count != district.sites.drawn {
      found = count.with_noun("site", "sites")
      return "{found} drawn in {name}, but the plan draws {district.sites.drawn}"
    }
  }

  // A district that draws no sites may have been drawn, though nothing shows it.
  shown = frame.count_by_stratum(district => (site_counts.get(district.name) else 0) > 0)
  hidden = frame.count_by_stratum(district => district.sites.drawn == 0)
  prove every stratum: Text {
    (shown.get(stratum) else 0) == shown_in(frame, sites.keys(), stratum)
  }

  prove every stratum: Text { (hidden.get(stratum) else 0) == hidden_in(frame, stratum) }
  for _, district in frame.districts {
    (stratum, wanted) = (district.stratum.name, district.stratum.districts.drawn)
    count = shown.get(stratum) else 0
    if count > wanted or count + (hidden.get(stratum) else 0) < wanted {
      found = count.with_noun("district", "districts")
      return "{found} with drawn sites in {stratum}, but the plan draws {wanted}"
    }
  }

  none
}
