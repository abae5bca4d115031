part of places

// A set of just the places that were chosen in an area has as many members as were chosen.
pub proof fn set_counts_chosen(places: [Place], area: Text, chosen: [Text], names: Set<Text>) {
  require places.all_distinct(place => place.name)
  require every name in names { chosen.has(name) and places.has(Place { name, area }) }
  require every place in places {
    if place.area == area and chosen.has(place.name) { names.has(place.name) }
  }

  claim names.size == chosen_in(places, area, chosen)

  here = places.filter(place => place.area == area and chosen.has(place.name))
  filter_is(places, place => place.area == area and chosen.has(place.name))
  pigeonhole(here, place => place.name, names.keys())
  pigeonhole(names.keys(), name => Place { name, area }, here)
}

pub proof fn fewer_chosen(places: [Place], area: Text, fewer: [Text], more: [Text]) {
  require every name in fewer { more.has(name) }
  claim chosen_in(places, area, fewer) <= chosen_in(places, area, more)
}
