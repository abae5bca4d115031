part of camps

// A district comes up once for each of the sites that's listed in it.
proof fn one_for_each_site(frame: Frame, sites: [Text], district: Text) {
  claim sites.filter_map(site => frame.district_name(site)).count(each => each == district)
    == sites.count(site => frame.district_name(site) == district)
  decreases sites.size

  if sites.size > 0 { one_for_each_site(frame, sites[..sites.size - 1], district) }
}
