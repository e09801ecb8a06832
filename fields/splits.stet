// What a text means in a field that expects a split.

import ../reading { Reading, Rival }
import ../refusal { Refusal }
import ../syntax/listings { Listing }
import ../syntax/quantities { Unit }
import ../values/fraction { Fraction }
import ../values/split { Split }

// Slashes separate the parts if they can, as in "60/30/rest". Otherwise they divide, as in
// "1/2, 1/3, rest". If they could do either, as in "1/3/rest", the fraction is a rival.
pub fn read(text: Str) -> Reading<Split> fails Refusal {
  separated = listings.parse(text, :separates) catch _ {
    return interpret(listings.parse(text, :divides))
  }

  var reading = interpret(separated)
  divided = listings.parse(text, :divides) catch _ { return reading }
  if divided == separated { return reading }

  other = interpret(divided) catch _ { return reading }
  reading.rivals.push(Rival { value: other.value, meaning: :as_fraction })
  reading
}

pub fn interpret(listing: Listing) -> Reading<Split> fails Refusal {
  units = listing.stated.filter_map(part => part.unit)
  if listing.is_ratio and listing.remainder_at is none and units.all(unit => unit == :wholes) {
    weights = listing.stated.map(part => part.number)
    return Reading { value: Split.by_weights(weights), meaning: :part_to_part }
  }

  bare = listing.stated.filter(part => part.unit is none)
  if bare.is_empty() {
    return Reading { value: split_of(listing, :wholes), meaning: :in_its_unit }
  }

  // Nobody who writes 0.6/0.3/rest is likely to mean 0.6%.
  if units.all(unit => unit == :wholes) and bare.all(part => part.number.compare(Fraction(1)) < 0) {
    value = split_of(listing, :wholes)
    in_percent = split_of(listing, :percent) catch _ {
      return Reading { value, meaning: :as_fraction }
    }

    rivals: List<Rival<Split>> = if in_percent == value {
      []
    } else {
      [Rival { value: in_percent, meaning: :as_percent }]
    }

    return Reading { value, meaning: :as_fraction, rivals }
  }

  // In "60/30/10%" the sign serves for all, but the 30 of "1/2, 30, rest" could be anything.
  if units.any(unit => unit != :percent) { fail :missing_unit }
  Reading { value: split_of(listing, :percent), meaning: :as_percent }
}

fn split_of(listing: Listing, bare_unit: Unit) -> Split fails Refusal {
  if listing.stated.any(part => part.unit == :percentage_points) { fail :wrong_kind }
  stated = listing.stated.map(part => (part.unit else bare_unit).times(part.number))
  if listing.remainder_at is some(at) { Split.with_remainder(stated, at) } else { Split.of(stated) }
}
