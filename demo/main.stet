// Shows how a text is read in each kind of field. With no arguments it shows some samples, and
// otherwise it takes a field and any number of texts, as in: risk "1:4" "one in five"

import proportions { Reading, Refusal, Share }

type Field = share | risk | mix | scale | odds | bet | percentage | split | change

const samples: List<(Field, Text)> = [
  (:mix, "1:4"),
  (:scale, "1:4"),
  (:risk, "1:4"),
  (:share, "1:4"),
  (:share, "one in five"),
  (:odds, "3 to 1 against"),
  (:percentage, "40 basis points"),
  (:split, "60/30/rest"),
  (:split, "60/50/rest"),
  (:change, "up 5%"),
  (:change, "up 5 percentage points"),
]

fn describe(field: Field, text: Str) -> Text fails Refusal {
  match field {
    :share => report(proportions.read_share(text), all_forms)
    :risk => report(proportions.read_share(text, :part_to_whole), all_forms)
    :mix => report(proportions.read_ratio(text, :part_to_part), ratio => "{ratio.split}")
    :scale =>
      report(proportions.read_scale(text), scale => "{scale.percent().to_plain()}% of full size")
    :odds => report(proportions.read_odds(text), odds => "a chance of {odds.chance}")
    :bet => report(proportions.read_odds(text, :against), odds => "a chance of {odds.chance}")
    :percentage => report(proportions.read_percentage(text), rate => "{rate.fraction}")
    :split => report(proportions.read_split(text), split => "{split.ratio()}")
    :change => {
      base = proportions.read_percentage("20%").value
      report(proportions.read_change(text), change => "takes {base} to {change.apply(base)}")
    }
  }
}

fn all_forms(share: Share) -> Text {
  forms = share.forms()
  "{forms.percent}, {forms.part_to_part}, {forms.odds}"
}

fn report<T: Owned + Shown>(reading: Reading<T>, detail: fn(T) -> Text) -> Text {
  var lines = "{reading.value} ({detail(reading.value)})"
  for rival in reading.rivals {
    lines.add("\n  rival: {rival.value} ({rival.meaning.description})")
  }

  lines
}

fn show(field: Field, text: Str) {
  answer = describe(field, text) catch refusal { "refused: {refusal}" }
  Console.print("{field.name} \"{text}\"\n  {answer}")
}

fn main() -> u8 {
  arguments = Env.args().map(argument => argument.utf8_lossy())
  name = arguments.first() else {
    for (field, text) in samples { show(field, text) }
    return 0
  }

  field = Field.from_name(name) else {
    Log.line("the first argument is one of {Field.all}")
    return 2
  }

  for text in arguments[1..] { show(field, text) }
  0
}
