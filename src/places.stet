// Both stages of the plan choose places from areas: districts from strata, and sites from
// districts. These terms let claims treat the two alike. None of this runs.
part proofs/places

pub spec data Place { name: Text, area: Text }

// The number of the area's places that are among the `chosen`.
pub spec fn chosen_in(places: [Place], area: Text, chosen: [Text]) -> Int {
  places.count(place => place.area == area and chosen.has(place.name))
}
