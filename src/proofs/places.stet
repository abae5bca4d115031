part of places

// A set of just the places that were chosen in an area has as many members as were chosen.
pub proof fn set_counts_chosen(places: [Place], area: Text, chosen: [Text], names: Set<Text>) {
  require places.all_distinct(place => place.name)
  require every name in names { chosen.has(name) and places.has(Place { name, area }) }
  require every place in places {
    if place.area == area and chosen.has(place.name) { names.has(place.name) }
  }

  claim names.size == chosen_in(places, area, chosen)

  here = places.filter(place => place.area == area and chosen.has(place.name))
  filter_is(places, place => place.area == area and chosen.has(place.name))
  pigeonhole(here, place => place.name, names.keys())
  pigeonhole(names.keys(), name => Place { name, area }, here)
}

pub proof fn fewer_chosen(places: [Place], area: Text, fewer: [Text], more: [Text]) {
  require every name in fewer { more.has(name) }
  claim chosen_in(places, area, fewer) <= chosen_in(places, area, more)
}

// The two names may be the same.
pub proof fn two_chosen(places: [Place], area: Text, a: Text, b: Text) {
  require places.all_distinct(place => place.name)
  claim chosen_in(places, area, [a, b])
    == (if places.has(Place { name: a, area }) { 1 } else { 0 })
      + (if a != b and places.has(Place { name: b, area }) { 1 } else { 0 })
  decreases places.size

  if places.size > 0 { two_chosen(places[..places.size - 1], area, a, b) }
}

// Adds places to those chosen until each area has its quota, which `quotas` gives for each place.
pub spec fn topped_up(places: [Place], quotas: [Int], chosen: [Text]) -> [Text] {
  opaque
  topped_up_from_first(places, quotas, chosen, places.size)
}

spec fn topped_up_from_first(places: [Place], quotas: [Int], chosen: [Text], count: Int) -> [Text] {
  decreases count

  if not (0 < count <= min(places.size, quotas.size)) { return chosen }
  so_far = topped_up_from_first(places, quotas, chosen, count - 1)
  place = places[count - 1]
  if chosen_in(places, place.area, so_far) < quotas[count - 1] {
    so_far + [place.name]
  } else {
    so_far
  }
}

// Whether each area has one quota, which the chosen places don't exceed.
pub spec fn is_within_quotas(places: [Place], quotas: [Int], chosen: [Text]) -> Bool {
  quotas.size == places.size
    and every a in 0..places.size {
      every b in 0..places.size {
        if places[a].area == places[b].area { quotas[a] == quotas[b] }
      }
    }
    and every at, place in places { chosen_in(places, place.area, chosen) <= quotas[at] }
}

// A place is only passed over if its area is full.
proof fn topping_up_in_turn(places: [Place], quotas: [Int], chosen: [Text], count: Int) {
  require places.all_distinct(place => place.name), is_within_quotas(places, quotas, chosen)
  require 0 <= count <= places.size

  spec drawn = topped_up_from_first(places, quotas, chosen, count)
  claim every name in chosen { drawn.has(name) }
  claim every name in drawn {
    chosen.has(name) or any place in places { place.name == name }
  }

  claim every at, place in places { chosen_in(places, place.area, drawn) <= quotas[at] }
  claim every at in 0..count {
    drawn.has(places[at].name) or chosen_in(places, places[at].area, drawn) == quotas[at]
  }

  decreases count

  if count > 0 { topping_up_in_turn(places, quotas, chosen, count - 1) }
}

pub proof fn topping_up_meets_quotas(places: [Place], quotas: [Int], chosen: [Text]) {
  require places.all_distinct(place => place.name), is_within_quotas(places, quotas, chosen)
  require every at, place in places {
    quotas[at] <= places.count(other => other.area == place.area)
  }

  spec drawn = topped_up(places, quotas, chosen)
  claim every name in chosen { drawn.has(name) }
  claim every name in drawn {
    chosen.has(name) or any place in places { place.name == name }
  }

  claim every at, place in places { chosen_in(places, place.area, drawn) == quotas[at] }

  topping_up_in_turn(places, quotas, chosen, places.size)
}
