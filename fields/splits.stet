// What a text means in a field that expects a split.

import ../reading { Reading, Rival }
import ../refusal { Refusal }
import ../syntax/listings { Listing }
import ../syntax/named_listings { NamedListing }
import ../syntax/quantities { Unit }
import ../values/fraction { Fraction }
import ../values/split { Split, are_in_proportion, none_negative, total }

// Slashes separate the parts if they can, as in "60/30/rest". Otherwise they divide, as in
// "1/2, 1/3, rest". If they could do either, as in "1/3/rest", the fraction is a rival.
pub fn read(text: Str) -> Reading<Split> fails Refusal {
  separated = listings.parse(text, :separates) catch _ {
    // Names are looked for last, so that they change nothing for a text that has none.
    listing = listings.parse(text, :divides) catch refusal {
      // The "risk" of "a risk of 100%" isn't a name.
      if refusal == :wrong_kind { fail refusal }
      return interpret_named(named_listings.parse(text) else fail refusal)
    }

    return interpret(listing)
  }

  var reading = interpret(separated)
  divided = listings.parse(text, :divides) catch _ { return reading }
  if divided == separated { return reading }

  other = interpret(divided) catch _ { return reading }
  reading.rivals.push(Rival { value: other.value, meaning: :as_fraction })
  reading
}

pub fn interpret_named(named: NamedListing) -> Reading<Split> fails Refusal {
  // The names change no number, and each part has one of its own, in the order they were written.
  claim if succeeds {
    interpret(named.listing) returns plain and result.value == plain.value
  }

  claim if succeeds {
    result.names == named.names and result.names.size == result.value.parts.size
  }

  claim if succeeds { result.names.all_distinct(name => name) }
  claim if succeeds {
    every rival in result.rivals { rival.value.parts.size == result.names.size }
  }

  claim if interpret(named.listing) returns plain
      and named.names.size == plain.value.parts.size
      and named.names.all_distinct(name => name) {
    succeeds
  }

  var reading = interpret(named.listing)
  count = reading.value.parts.size
  if named.names.size != count { fail :unmatched_names }
  if Set.of(named.names).size != count { fail :contradictory }
  reading.rivals.retain(rival => rival.value.parts.size == count)
  reading.names = named.names
  reading
}

pub fn interpret(listing: Listing) -> Reading<Split> fails Refusal {
  spec written = worth_of(listing, usual_unit(listing))

  // The parts that were written come out in their order, with the rest in its place.
  claim if succeeds and listing.remainder_at is some(at) { has_rest_at(result.value, at, written) }

  claim if listing.remainder_at is not none
      and has_clear_units(listing)
      and none_negative(written) {
    if total(written).top <= total(written).bottom { succeeds } else { fails :overfull(_) }
  }

  // With no remainder, only weights are ever scaled to fit the whole.
  claim if succeeds and listing.remainder_at is none {
    if listing.separator is some(:colon | :to) and has_plain_numbers(listing) {
      are_in_proportion(result.value.parts, listing.stated.map(part => part.number))
    } else {
      result.value.parts == written
    }
  }

  units = listing.stated.filter_map(part => part.unit)
  prove units.all(unit => unit == :wholes) == has_plain_numbers(listing)
  if listing.is_ratio() and listing.remainder_at is none and units.all(unit => unit == :wholes) {
    weights = listing.stated.map(part => part.number)
    return Reading { value: Split.by_weights(weights), meaning: :part_to_part }
  }

  bare = listing.stated.filter(part => part.unit is none)
  if bare.is_empty() {
    prove every part in listing.stated { part.unit is not none }
    prove usual_unit(listing) == :wholes
    value = split_of(listing, :wholes)
    return Reading { value, meaning: :in_its_unit, rivals: rivals_as_percentages(listing) }
  }

  // Nobody who writes 0.6/0.3/rest is likely to mean 0.6%.
  if units.all(unit => unit == :wholes) and bare.all(part => part.number.compare(Fraction(1)) < 0) {
    prove usual_unit(listing) == :wholes
    value = split_of(listing, :wholes)
    return Reading { value, meaning: :as_fraction, rivals: rivals_in(:percent, listing, value) }
  }

  prove any part in listing.stated { part.unit is none }
  prove usual_unit(listing) == :percent

  // In "60/30/10%" the sign serves for all, but the 30 of "1/2, 30, rest" could be anything.
  if units.any(unit => unit != :percent) { fail :missing_unit }
  value = split_of(listing, :percent)

  // The 1.0 of "1.0/rest" may be the whole.
  rivals = if units.is_empty() { rivals_in(:wholes, listing, value) } else { [] }
  Reading { value, meaning: :as_percent, rivals }
}

// Returns the split that the bare numbers make in another unit, if they make a different one.
fn rivals_in(bare_unit: Unit, listing: Listing, value: Split) -> List<Rival<Split>> {
  other = split_of(listing, bare_unit) catch _ { return [] }
  if other == value { return [] }
  [Rival { value: other, meaning: if bare_unit == :wholes { :as_fraction } else { :as_percent } }]
}

// Returns the split that "33/34 and the rest" makes as 33% and 34%, if those fit in the whole.
fn rivals_as_percentages(listing: Listing) -> List<Rival<Split>> {
  [part] = listing.stated else return []
  at = listing.remainder_at else return []
  if not part.has_two_numerals or part.unit != :wholes { return [] }

  // A split's only fraction is written in its lowest terms, so these are the two numerals.
  first = part.number.numerator.to_int() else return []
  second = part.number.denominator.to_int() else return []
  if not (10 <= first <= 99 and 10 <= second <= 99) { return [] }

  stated = [Fraction(first, 100), Fraction(second, 100)]
  value = Split.with_remainder(stated, if at == 0 { 0 } else { stated.size }) catch _ { return [] }
  [Rival { value, meaning: :as_percent }]
}

fn split_of(listing: Listing, bare_unit: Unit) -> Split fails Refusal {
  if listing.stated.any(part => part.unit == :percentage_points) { fail :wrong_kind }
  stated = worth_of(listing, bare_unit)
  if listing.remainder_at is some(at) { Split.with_remainder(stated, at) } else { Split.of(stated) }
}

// Returns each stated part as a fraction of one.
pub fn worth_of(listing: Listing, bare_unit: Unit) -> List<Fraction> {
  claim result.size == listing.stated.size
  claim every at, part in listing.stated {
    (part.unit else bare_unit).makes(part.number, result[at])
  }

  listing.stated.map(part => (part.unit else bare_unit).times(part.number))
}

// Says that the split is the written parts and one more. That's the rest, since a split totals one.
pub spec fn has_rest_at(split: Split, at: Int, written: [Fraction]) -> Bool {
  0 <= at < split.parts.size and split.parts.without(at) == written
}

// Bare numbers are in percent, unless they're all below one and nothing has a sign such as %.
pub spec fn usual_unit(listing: Listing) -> Unit {
  are_below_one = every part in listing.stated {
    part.unit is not none or part.number.top() < part.number.bottom()
  }

  none_is_bare = every part in listing.stated { part.unit is not none }
  if none_is_bare or has_plain_numbers(listing) and are_below_one { :wholes } else { :percent }
}

spec fn has_plain_numbers(listing: Listing) -> Bool {
  every part in listing.stated { part.unit is none | some(:wholes) }
}

// Says that no part is in points, and that no bare number stands beside a unit other than its own.
pub spec fn has_clear_units(listing: Listing) -> Bool {
  (every part in listing.stated { part.unit is not none | some(:percentage_points) })
    or every part in listing.stated { part.unit is none or part.unit == usual_unit(listing) }
}
