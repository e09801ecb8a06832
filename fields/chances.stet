// What a text means in a field that expects odds.

import ../reading { Meaning, Reading }
import ../refusal { Refusal }
import ../syntax/phrases { Phrase, Terms }
import ../values/odds { Odds }
import ./choices { Options, choose }
import ./shares

// Which way a field's odds run. Bookmakers quote them against, and statisticians in favor.
pub table Direction | meaning: Meaning {
  against           | :odds_against
  in_favor          | :odds_in_favor
}

pub fn read(text: Str, direction: Direction?) -> Reading<Odds> fails Refusal {
  interpret(phrases.parse(text), direction)
}

pub fn interpret(phrase: Phrase, direction: Direction?) -> Reading<Odds> fails Refusal {
  // A long shot is never turned into a favorite, whichever way the field's odds run.
  claim if phrase is :terms(terms) and terms.is_pair() and terms.wording == :says(:odds_against) {
    succeeds and result.value.chance.fraction.equals(terms.second(), terms.first() + terms.second())
  }

  claim if phrase is :terms(terms)
      and terms.is_pair()
      and way_they_run(terms, direction) is some(way) {
    ways_to_win = if way == :against { terms.second() } else { terms.first() }
    succeeds and result.value.chance.fraction.equals(ways_to_win, terms.first() + terms.second())
  }

  // Odds on are a favorite's, whichever number comes first.
  claim if phrase is :terms(terms) and terms.is_pair() and terms.wording == :says(:odds_on) {
    larger = max(terms.first(), terms.second())
    succeeds and result.value.chance.fraction.equals(larger, terms.first() + terms.second())
  }

  // A risk or a mix is never turned around, whichever way the field's odds run.
  claim if succeeds and phrase is :terms(terms) and terms.is_pair() {
    if terms.wording is :risk | :says(:part_to_part) {
      result.value.chance.fraction.equals(terms.first(), terms.first() + terms.second())
    }
  }

  // A chance, such as "one in four" or "25%", is never turned around by the field's direction.
  claim if succeeds and phrase is :terms(terms) and terms.wording == :says(:part_to_whole) {
    result.value.chance.fraction.equals(terms.first(), terms.second())
  }

  claim if succeeds and phrase is :quantity(quantity, _) {
    quantity.is_worth(result.value.chance.fraction)
  }

  chance = match phrase {
    // A bare 0.25 may be a probability or odds, and a bare 4 may be decimal odds.
    :quantity(quantity, _) if quantity.unit is none => fail :missing_unit
    :quantity(quantity, _) => shares.of_quantity(quantity)
    :terms(terms) => choose(terms, options(terms, direction))
  }

  chance.map(share => share.odds())
}

// The wording comes before the caller.
spec fn way_they_run(terms: Terms, direction: Direction?) -> Direction? {
  match terms.wording {
    :says(:odds_against) => :against
    :says(:odds_in_favor) => :in_favor
    :silent | :risk if terms.is_risk() and direction == :against and not terms.is_even() => none
    :silent | :odds | :risk => direction
    else => none
  }
}

fn options(terms: Terms, direction: Direction?) -> Options {
  if terms.wording is :says(meaning) { return Options.as_worded(meaning, terms) }
  if terms.wording == :doubtful { return Options.up_to_caller(none) }

  // Lotteries print "odds 1:4" for a chance of one in four.
  var possible: List<Meaning> = [:odds_against, :odds_in_favor]
  if terms.joiner is :colon | :overruled | :slash { possible.push(:part_to_whole) }

  // Whoever writes "a 1 to 250 risk" means a small one, even where bets run against.
  usual = if direction == :against and terms.is_risk() { none } else { direction }
  picked = usual else if terms.is_even() { some(Direction.against) } else { none }
  Options { picked: picked?.meaning, possible }
}
