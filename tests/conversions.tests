import proportions {
  Change, Forms, Fraction, Measure, Percentage, Scale, Split, read_change, read_odds,
  read_percentage, read_ratio, read_scale, read_share, read_split,
}

test "a share in all of its forms" {
  expect read_share("one in five").value.forms() == Forms {
    fraction: "1/5",
    decimal: "0.2",
    percent: "20%",
    basis_points: "2000 basis points",
    part_to_whole: "1 in 5",
    part_to_part: "1 to 4",
    odds: "4 to 1 against",
  }
}

test "no form is rounded" {
  forms = read_share("two thirds").value.forms()
  expect forms.decimal is none
  expect forms.percent == "66 2/3%"
  expect forms.basis_points == "6666 2/3 basis points"
}

fn check_round_trips(part: Int, whole: Int) {
  share = read_share("{part} in {whole}").value
  forms = share.forms()
  for text in [
    forms.percent,
    forms.basis_points,
    forms.part_to_whole,
    forms.part_to_part,
    forms.odds,
  ] {
    expect read_share(text).value == share
  }

  if forms.decimal is some(text) { expect read_share(text).value == share }

  // A fraction such as 49/51 looks like a split, so it's read only where the field says.
  expect read_share(forms.fraction, :part_to_whole).value == share

  expect read_odds(forms.odds).value == share.odds()
  expect read_percentage(forms.percent).value.share() == share
  expect read_ratio("{share.ratio()}", :part_to_part).value.shares() == [share, share.rest()]
  expect read_split("{share.ratio().split}").value.ratio() == share.ratio()
}

test "each form of every small share is read back as that share" {
  whole = each(1..=60)
  for part in 0..=whole { check_round_trips(part, whole) }
}

test "each form of a large share is read back as that share" (part: u32, others: u32) {
  check_round_trips(part, Int(part) + others + 1)
}

test "a percentage is a share only if it fits the whole" {
  expect read_percentage(each("101%", "-1%")).value.share() is none
}

test "a scale can be given in percent" {
  expect read_scale("1:8").value.percent() == Fraction(25, 2)
}

test "odds convert to decimal odds" {
  expect read_odds("6/4 against").value.decimal_odds() == Fraction(5, 2)
  expect read_odds("0%").value.decimal_odds() is none
}

test "a split converts to a ratio" { expect "{read_split("60/30/rest").value.ratio()}" == "6:3:1" }

// Its numerator and denominator may each be far beyond the range of an Int.
data Large { top: (Int, Int), bottom: (u32, u32, u32) }

fn Large.fraction(self) -> Fraction {
  Fraction(@top.0, Int(@bottom.0) + 1)
    .mul(Fraction(@top.1, Int(@bottom.1) + 1))
    .add(Fraction(1, Int(@bottom.2) + 1))
}

test "any percentage or change is read back as it's written" (large: Large, usual: Measure) {
  rate = Percentage { fraction: large.fraction() }
  expect read_percentage("{rate}").value == rate
  for change in [Change.relative(rate), Change.points(rate)] {
    expect read_change("{change}", usual).value == change
  }
}

test "any scale is read back as it's written, and its lengths convert back" (
  model: u32,
  real: u32,
  length: Large,
) {
  scale =
    Scale.of(Fraction(Int(model) + 1), Fraction(Int(real) + 1)) else panic("both are above zero")
  expect read_scale("{scale}").value == scale
  expect scale.to_real(scale.to_model(length.fraction())) == length.fraction()
}

test "any split is read back as it's written, and so is its ratio" (first: u32, more: List<u32>) {
  split = Split.by_weights([Fraction(first), Fraction(1, 3)] + more.map(weight => Fraction(weight)))
  expect read_split("{split}").value == split
  expect read_split("{split.ratio()}").value == split
  expect read_ratio("{split.ratio()}", :part_to_part).value == split.ratio()
}
