// Why a text wasn't read, or an amount wasn't shared out. Each message is meant for the person who
// wrote it.

import ./reading { Rival }
import ./values/fraction { Fraction }
import ./values/percentage { Percentage }
import ./values/share { Share }

pub type Refusal =
  | empty
  | incomplete
  | unexpected(found: Text, at: Size)  // `at` counts bytes from the start of the text.
  | unclear_number(Text)
  | divides_by_zero
  | wrong_kind
  | missing_unit
  | out_of_range
  | ambiguous(List<Rival<Share>>)  // Holds the readings to choose from.
  | contradictory
  | overfull(excess: Fraction)
  | underfull(missing: Fraction)
  | several_remainders
  | unmatched_names
  | not_whole_steps(amount: Fraction, step: Fraction)
  | too_few_steps
  | no_step_to_spare

pub Refusal is Shown {
  fn text(self) -> Text {
    match self {
      :empty => "there's nothing to read"
      :incomplete => "it ends too soon"
      :unexpected(found, _) => "didn't expect \"{found}\""
      :unclear_number(written) => "can't tell what number \"{written}\" means"
      :divides_by_zero => "it divides by zero"
      :wrong_kind => "that's another kind of proportion than the one that's expected here"
      :missing_unit => "it needs a unit, such as %"
      :out_of_range => "it's out of range for this kind of proportion"
      :ambiguous(readings) => {
        offers = readings.map(each => "{each.value} ({each.meaning.description})")
        ending = if offers.is_empty() { "" } else { ", and could mean {offers.join(" or ")}" }
        "it doesn't say what it compares{ending}"
      }
      :contradictory => "its words contradict each other"
      :overfull(excess) => "the parts are {Percentage { fraction: excess }} more than the whole"
      :underfull(missing) => "the parts leave {Percentage { fraction: missing }} of the whole over"
      :several_remainders => "only one part can be the rest"
      :unmatched_names => "it needs one name for each part, or no names"
      :not_whole_steps(amount, step) =>
        "{amount.to_plain()} isn't a whole number of steps of {step.to_plain()}"
      :too_few_steps => "there are fewer steps than parts that are due something"
      :no_step_to_spare =>
        "giving a step to every part that's due something would leave one a step or more short"
    }
  }
}
