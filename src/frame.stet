// The sampling frame: every site that could be drawn, and what the plan draws around it.
import ./chance { Draw }
import ./sheet { Sheet }

pub data Stratum { name: Text, districts: Draw }
pub data District { name: Text, sites: Draw, stratum: Stratum }

pub type Frame { districts: Map<Text, District>, district_by_site: Map<Text, Text> }

// What the plan says of one district.
data PlanRow { line: Size, stratum: Text, districts_drawn: Size, sites_drawn: Size }

// Fails unless the plan and the list of sites agree, and the plan can be carried out.
pub fn Frame.read(plan: Sheet, sites: Sheet) -> Frame {
  planned = read_plan(plan)
  district_by_site = read_sites(sites, planned)
  var stratum_sizes = Map<Text, Size>(), district_sizes = Map<Text, Size>()
  for _, row in planned { stratum_sizes.get_or_insert(row.stratum, 0) += 1 }
  for _, district in district_by_site { district_sizes.get_or_insert(district, 0) += 1 }

  var districts = Map<Text, District>()
  for name, row in planned {
    district_count = stratum_sizes[row.stratum]
    if row.districts_drawn > district_count {
      wanted = row.districts_drawn.with_noun("district", "districts")
      fail plan.error(row.line, "can't draw {wanted} from the {district_count} in {row.stratum}")
    }

    site_count = district_sizes.get(name) else 0  // A district may have no sites.
    if row.sites_drawn > site_count {
      wanted = row.sites_drawn.with_noun("site", "sites")
      fail plan.error(row.line, "can't draw {wanted} from the {site_count} listed in {name}")
    }

    districts[name] = District {
      name,
      sites: Draw { size: site_count, drawn: row.sites_drawn },
      stratum: Stratum {
        name: row.stratum,
        districts: Draw { size: district_count, drawn: row.districts_drawn },
      },
    }
  }

  Frame { districts, district_by_site }
}

// Returns none if the site isn't on the list.
pub fn Frame.district_of(self, site: Str) -> read District? {
  name = try @district_by_site.get(site)
  @districts.get(name) else panic("a site's district is in the plan")
}

// Returns the plan's rows by district.
fn read_plan(plan: Sheet) -> Map<Text, PlanRow> {
  (stratum, districts_drawn) = (plan.column("stratum"), plan.column("districts_drawn"))
  (district, sites_drawn) = (plan.column("district"), plan.column("sites_drawn"))
  var planned = Map<Text, PlanRow>(), first_in_stratum = Map<Text, PlanRow>()
  for row in plan.rows {
    name = plan.name(row, district)
    if planned.get(name) is some(earlier) {
      fail plan.error(row.line, "district {name} is already on line {earlier.line}")
    }

    entry = PlanRow {
      line: row.line,
      stratum: plan.name(row, stratum),
      districts_drawn: plan.count(row, districts_drawn),
      sites_drawn: plan.count(row, sites_drawn),
    }

    first = first_in_stratum.get_or_insert(entry.stratum, entry)
    if entry.districts_drawn != first.districts_drawn {
      fail plan.error(
        row.line,
        "districts_drawn for {first.stratum} differs from line {first.line}",
      )
    }

    planned[name] = entry
  }

  planned
}

// Returns each site's district.
fn read_sites(sites: Sheet, planned: Map<Text, PlanRow>) -> Map<Text, Text> {
  (site_column, district_column) = (sites.column("site"), sites.column("district"))
  var district_by_site = Map<Text, Text>()
  for row in sites.rows {
    (site, district) = (sites.name(row, site_column), sites.name(row, district_column))
    if district_by_site.has(site) { fail sites.error(row.line, "site {site} is listed twice") }
    if not planned.has(district) {
      fail sites.error(row.line, "district {district} isn't in the plan")
    }

    district_by_site[site] = district
  }

  district_by_site
}
