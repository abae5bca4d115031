// The sites that were really drawn.
import ./counting { count_each }
import ./frame { District, Frame }
import ./sheet { Sheet }

pub type Drawn { pub readonly sites: Set<Text> }

// Fails unless the plan could draw just these sites.
pub fn Drawn.read(sheet: Sheet, frame: Frame) -> Drawn {
  column = sheet.column("site")
  var sites = Set<Text>()
  for row in sheet.rows {
    site = sheet.name(row, column)
    if not frame.district_by_site.has(site) {
      fail sheet.error(row.line, "site {site} isn't on the list of sites")
    }

    if not sites.add(site) { fail sheet.error(row.line, "site {site} is listed twice") }
  }

  if problem_with(sites, frame) is some(problem) { fail sheet.error(sheet.header_line, problem) }
  Drawn { sites }
}

fn problem_with(sites: Set<Text>, frame: Frame) -> Text? {
  site_counts = count_each(sites.keys().filter_map(site => frame.district_name(site)))
  for name, district in frame.districts {
    if site_counts.get(name) is some(count) and count != district.sites.drawn {
      found = count.with_noun("site", "sites")
      return "{found} drawn in {name}, but the plan draws {district.sites.drawn}"
    }
  }

  // A district that draws no sites may have been drawn, though nothing shows it.
  districts = frame.districts.values()
  shown = count_by_stratum(districts.filter(district => site_counts.has(district.name)))
  hidden = count_by_stratum(districts.filter(district => district.sites.drawn == 0))
  for district in districts {
    (stratum, wanted) = (district.stratum.name, district.stratum.districts.drawn)
    count = shown.get(stratum) else 0
    if count > wanted or count + (hidden.get(stratum) else 0) < wanted {
      found = count.with_noun("district", "districts")
      return "{found} with drawn sites in {stratum}, but the plan draws {wanted}"
    }
  }

  none
}

fn count_by_stratum(districts: [District]) -> Map<Text, Size> {
  count_each(districts.map(district => district.stratum.name))
}
