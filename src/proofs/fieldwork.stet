part of fieldwork

// A site that's drawn is in a district that's drawn, and so neither draw is of nothing.
proof fn drawn_site_is_possible(frame: Frame, sample: Sample, site: Text) {
  require sample.follows(frame), sample.sites.has(site), frame.district_by_site.has(site)
  claim frame.district_of(site) is some(district)
    and sample.districts.has(district.name)
    and district.sites.drawn > 0
    and district.stratum.districts.drawn > 0

  if frame.district_of(site) is some(district) {
    prove chosen_in(frame.site_places(), district.name, sample.sites) > 0
    prove sample.districts.has(district.name)
    prove chosen_in(frame.district_places(), district.stratum.name, sample.districts) > 0
  }
}
