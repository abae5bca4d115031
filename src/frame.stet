// The sampling frame: every site that could be drawn, and what the plan draws around it.
import ./chance { Draw }
import ./counting { count_each }
import ./places { Place }
import ./sheet { Row, Sheet }

pub const plan_headings: [Text; 4] = ["stratum", "districts_drawn", "district", "sites_drawn"]
pub const site_headings: [Text; 2] = ["site", "district"]

pub data Stratum { name: Text, districts: Draw }
pub data District { name: Text, sites: Draw, stratum: Stratum }

pub type Frame {
  pub readonly districts: Map<Text, District>,
  pub readonly district_by_site: Map<Text, Text>,
}
  claim every _, name in @district_by_site { @districts.has(name) }
  claim every name, district in @districts { district.name == name }
  // Each draw is from all the places that there are.
  claim every name, district in @districts {
    district.sites.size == @district_by_site.entry_list().count(site => site.value == name)
  }
  claim every _, district in @districts {
    district.stratum.districts.size
      == @districts.entry_list().count(other => other.value.stratum.name == district.stratum.name)
  }
  // A stratum's districts agree on what it draws.
  claim every _, a in @districts {
    every _, b in @districts {
      if a.stratum.name == b.stratum.name { a.stratum == b.stratum }
    }
  }

// What the plan says of one district.
data PlanRow { line: Size, stratum: Text, districts_drawn: Size, sites_drawn: Size }

// Fails unless the plan and the list of sites agree, and the plan can be carried out.
pub fn Frame.read(plan: Sheet, sites: Sheet) -> Frame {
  claim if succeeds { result.matches(plan, sites) }

  planned = read_plan(plan)
  district_by_site = read_sites(sites, planned)
  stratum_sizes = count_each(planned.values().map(row => row.stratum))
  district_sizes = count_each(district_by_site.values())

  var districts = Map<Text, District>()
  for name, row in planned {
    invariant districts.size + _rest.size() == planned.size
    invariant every at, done in districts.entry_list() {
      done.key == planned.entry_list()[at].key
        and done.value.stratum.name == planned.entry_list()[at].value.stratum
    }

    invariant every done, district in districts {
      district.sites.size == district_by_site.entry_list().count(site => site.value == done)
    }

    invariant every _, district in districts {
      district.stratum.districts.size
        == planned.entry_list().count(other => other.value.stratum == district.stratum.name)
    }

    invariant every done, district in districts {
      planned.get(done) is some(source)
        and district.stratum.name == source.stratum
        and district.stratum.districts.drawn == source.districts_drawn
        and district.sites.drawn == source.sites_drawn
    }

    district_count = stratum_sizes[row.stratum]
    if row.districts_drawn > district_count {
      wanted = row.districts_drawn.with_noun("district", "districts")
      fail plan.error(row.line, "can't draw {wanted} from the {district_count} in {row.stratum}")
    }

    site_count = district_sizes.get(name) else 0  // A district may have no sites.
    if row.sites_drawn > site_count {
      wanted = row.sites_drawn.with_noun("site", "sites")
      fail plan.error(row.line, "can't draw {wanted} from the {site_count} listed in {name}")
    }

    districts[name] = District {
      name,
      sites: Draw { size: site_count, drawn: row.sites_drawn },
      stratum: Stratum {
        name: row.stratum,
        districts: Draw { size: district_count, drawn: row.districts_drawn },
      },
    }
  }

  Frame { districts, district_by_site }
}

// Whether there's one site or district for each row, and it's as that row says.
pub spec fn Frame.matches(self, plan: Sheet, sites: Sheet) -> Bool {
  are_listed(sites, @district_by_site)
    and @districts.size == plan.rows.size
    and every at, district in @districts.values() {
      plans(
        plan,
        plan.rows[at],
        district.name,
        district.stratum.name,
        district.stratum.districts.drawn,
        district.sites.drawn,
      )
    }
}

spec fn are_listed(sites: Sheet, district_by_site: Map<Text, Text>) -> Bool {
  district_by_site.size == sites.rows.size and every at, site in district_by_site.entry_list() {
    sites.says(sites.rows[at], "site", site.key)
      and sites.says(sites.rows[at], "district", site.value)
  }
}

spec fn plans(
  plan: Sheet,
  row: Row,
  district: Str,
  stratum: Str,
  districts: Int,
  sites: Int,
) -> Bool {
  opaque
  plan.says(row, "district", district)
    and plan.says(row, "stratum", stratum)
    and plan.says_number(row, "districts_drawn", districts)
    and plan.says_number(row, "sites_drawn", sites)
}

// Returns none if the site isn't on the list.
pub fn Frame.district_of(self, site: Str) -> read District? {
  claim never panics
  claim (result is none) == not @district_by_site.has(site)
  claim if result is some(district) { district == @districts[@district_by_site[site]] }

  name = try @district_by_site.get(site)
  @districts.get(name) else panic("a site's district is in the plan")
}

pub fn Frame.district_name(self, site: Str) -> Text? {
  claim result == @district_of(site)?.name

  @district_by_site.get(site)
}

// Returns the strata's names, in the order of their first rows in the plan.
pub fn Frame.strata(self) -> List<Text> {
  claim every _, district in @districts { result.has(district.stratum.name) }

  Set.of(@districts.values().map(district => district.stratum.name)).keys()
}

// Returns how many such districts each stratum has, if it has any.
pub fn Frame.count_by_stratum(self, is_wanted: pure fn(District) -> Bool) -> Map<Text, Size> {
  claim every stratum: Text {
    (result.get(stratum) else 0) == @districts.values()
      .count(district => district.stratum.name == stratum and is_wanted(district))
  }

  count_each(
    @districts.values()
      .filter(district => is_wanted(district))
      .map(district => district.stratum.name)
  )
}

// Returns the strata that have `at_least` such districts, in the plan's order.
pub fn Frame.strata_having(
  self,
  at_least: Size,
  is_wanted: pure fn(District) -> Bool,
) -> List<Text> {
  require at_least > 0
  claim every stratum: Text {
    result.has(stratum)
      == (@districts.values()
          .count(district => district.stratum.name == stratum and is_wanted(district))
        >= at_least)
  }

  counts = @count_by_stratum(is_wanted)
  @strata().filter(stratum => (counts.get(stratum) else 0) >= at_least)
}

pub fn Frame.has_stratum(self, name: Str) -> Bool {
  @districts.any((_, district) => district.stratum.name == name)
}

// A site that isn't on the list is in no stratum.
pub fn Frame.is_in_stratum(self, site: Str, stratum: Str) -> Bool {
  @district_of(site) is some(district) and district.stratum.name == stratum
}

// Every site, with its district.
pub spec fn Frame.site_places(self) -> [Place] {
  claim result.all_distinct(place => place.name)
  claim every name, area in @district_by_site { result.has(Place { name, area }) }
  claim every place in result { @district_name(place.name) == place.area }

  @district_by_site.entry_list().map(site => Place { name: site.key, area: site.value })
}

// Every district, with its stratum.
pub spec fn Frame.district_places(self) -> [Place] {
  claim result.all_distinct(place => place.name)
  claim every name, district in @districts {
    result.has(Place { name, area: district.stratum.name })
  }

  claim every place in result {
    @districts.get(place.name) is some(district) and district.stratum.name == place.area
  }

  @districts.entry_list()
    .map(district => Place { name: district.key, area: district.value.stratum.name })
}

// Returns the plan's rows by district.
fn read_plan(plan: Sheet) -> Map<Text, PlanRow> {
  claim if succeeds {
    result.size == plan.rows.size and every at, each in result.entry_list() {
      plans(
        plan,
        plan.rows[at],
        each.key,
        each.value.stratum,
        each.value.districts_drawn,
        each.value.sites_drawn,
      )
    }
  }

  claim if succeeds {
    every _, a in result {
      every _, b in result {
        if a.stratum == b.stratum { a.districts_drawn == b.districts_drawn }
      }
    }
  }

  [stratum, districts_drawn, district, sites_drawn] = plan.columns(plan_headings)
  var planned = Map<Text, PlanRow>(), first_in_stratum = Map<Text, PlanRow>()
  for done, row in plan.rows {
    invariant planned.size == done
    invariant every at, each in planned.entry_list() {
      plans(
        plan,
        plan.rows[at],
        each.key,
        each.value.stratum,
        each.value.districts_drawn,
        each.value.sites_drawn,
      )
    }

    invariant every _, earlier in planned {
      first_in_stratum.get(earlier.stratum)?.districts_drawn == earlier.districts_drawn
    }

    name = plan.name(row, district)
    if planned.get(name) is some(earlier) {
      fail plan.error(row.line, "district {name} is already on line {earlier.line}")
    }

    entry = PlanRow {
      line: row.line,
      stratum: plan.name(row, stratum),
      districts_drawn: plan.count(row, districts_drawn),
      sites_drawn: plan.count(row, sites_drawn),
    }

    first = first_in_stratum.get_or_insert(entry.stratum, entry)
    if entry.districts_drawn != first.districts_drawn {
      fail plan.error(
        row.line,
        "districts_drawn for {first.stratum} differs from line {first.line}",
      )
    }

    planned[name] = entry
  }

  planned
}

// Returns each site's district.
fn read_sites(sites: Sheet, planned: Map<Text, PlanRow>) -> Map<Text, Text> {
  claim if succeeds { are_listed(sites, result) }
  claim if succeeds {
    every _, district in result { planned.has(district) }
  }

  [site_column, district_column] = sites.columns(site_headings)
  var district_by_site = Map<Text, Text>()
  for row in sites.rows {
    (site, district) = (sites.name(row, site_column), sites.name(row, district_column))
    if district_by_site.has(site) { fail sites.error(row.line, "site {site} is listed twice") }
    if not planned.has(district) {
      fail sites.error(row.line, "district {district} isn't in the plan")
    }

    district_by_site[site] = district
  }

  district_by_site
}
