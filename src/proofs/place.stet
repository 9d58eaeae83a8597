// The lemmas about places that the claims in blend.stet rest on.
part of place

pub proof fn places_rise<T: Decimal>(headings: [T], low: T, high: T) {
  require are_headings(headings) and low.units <= high.units

  claim Place.among(headings, low).is_no_further_than(Place.among(headings, high))
}

// Rounding keeps the order of two mixes, and can't close up a difference that both their ends have.
pub proof fn faster_ends_mix_faster(
  place: Place,
  here: Rate,
  next: Rate,
  new_here: Rate,
  new_next: Rate,
) {
  require here <= new_here and next <= new_next

  claim place.mix(here, next) <= place.mix(new_here, new_next)
  claim if here < new_here and (place.past == 0 or next < new_next) {
    place.mix(here, next) < place.mix(new_here, new_next)
  }
}

pub proof fn further_places_mix_faster(near: Place, far: Place, here: Rate, next: Rate) {
  require near.index == far.index and near.is_no_further_than(far) and here <= next

  claim near.mix(here, next) <= far.mix(here, next)
}
