import proportions { Fraction, Percentage, read_percentage }
import ./helpers { summary }

fn percentage(text: Str) -> Text { summary(read_percentage(text)) }

test "each unit has its exact value" {
  expect read_percentage("12.5%").value.fraction == Fraction(1, 8)
  expect read_percentage("40 basis points").value.fraction == Fraction(1, 250)
  expect percentage(each("12.5 %", "12½ per cent", "twelve and a half percent", "125‰")) == "12.5%"
  expect percentage(each("40bp", "40 BPS", "40‱", "forty-basis-point", "4,000 ppm")) == "0.4%"
  expect percentage("5 ppb") == "0.0000005%"
}

test "a percentage can be negative, or above the whole" {
  expect percentage(each("-0.25%", "−25 bps")) == "-0.25%"
  expect percentage(each("+150%", "three halves", "3/2")) == "150%"
}

test "a fraction is of the unit that follows it, or else of the whole" {
  expect percentage(each("1/2%", "half a percent", "half of one percent", "½ of 1%")) == "0.5%"
  expect percentage(each("1/2", "half")) == "50%"
  expect read_percentage("33 1/3%").value.fraction == Fraction(1, 3)
  expect read_percentage("33.33%").value.fraction == Fraction(3333, 10_000)
}

test "a bare number is in percent, and has a rival if it could be a share" {
  expect percentage("12.5") == "12.5%"
  expect percentage("0.5") == "0.5%, or 50% (as a fraction of one)"
  expect percentage("1") == "1%, or 100% (as a fraction of one)"
  expect percentage("0") == "0%"
}

test "what isn't one exact percentage is refused" {
  expect percentage(each("5 percentage points", "5pp", "5% points")) fails :wrong_kind
  expect percentage("about 5%") fails :unexpected("about", 0)
  expect percentage(
    each("5% or more", "10-20%", "10 to 20%", "<5%", "5%%", "1e3%")
  ) fails :unexpected(_, _)
  expect percentage("-") fails :incomplete
  expect percentage("") fails :empty
}

test "every small fraction of a percent is read back as it's written" {
  bottom = each(1..=100)
  for top in -bottom..=bottom {
    rate = Percentage { fraction: Fraction(top, 100 * bottom) }
    expect read_percentage("{rate}").value == rate
  }
}
