// Two sites, and their districts, fit the plan unless a single draw has to choose between them.
part of single_draws

proof fn two_sites_fit(frame: Frame, a: Text, b: Text, district: District) {
  require can_be_drawn(frame, a), can_be_drawn(frame, b)
  require frame.districts.get(district.name) == district
  require not (district.stratum.districts.drawn > 0
    and district.sites.drawn == 1
    and district.sites.size > 1)
  claim chosen_in(frame.site_places(), district.name, [a, b]) <= district.sites.drawn

  places = frame.site_places()
  two_chosen(places, district.name, a, b)
  prove places.count(place => place.area == district.name) == district.sites.size
  prove chosen_in(places, district.name, [a, b]) <= district.sites.size
}

proof fn two_districts_fit(frame: Frame, a: Text, b: Text, district: District) {
  require every name in [a, b] {
    frame.districts.get(name) is some(home)
      and home.stratum.districts.drawn > 0
      and home.sites.drawn > 0
  }

  require frame.districts.get(district.name) == district
  require rivals_in(frame, district.stratum.name) < 2
  claim chosen_in(frame.district_places(), district.stratum.name, [a, b])
    <= district.stratum.districts.drawn

  two_chosen(frame.district_places(), district.stratum.name, a, b)
  prove if district.stratum.districts.drawn == 1 {
    chosen_in(frame.district_places(), district.stratum.name, [a, b])
      <= rivals_in(frame, district.stratum.name)
  }
}
