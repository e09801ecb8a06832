import proportions { Fraction, Measure, Percentage, read_change, read_percentage }
import ./helpers { summary }

fn change(text: Str, percent_means: Measure = :relative) -> Text {
  summary(read_change(text, percent_means))
}

test "5% and 5 points are different changes" {
  base = read_percentage("20%").value
  expect "{read_change("up 5%").value.apply(base)}" == "21%"
  expect "{read_change("up 5 percentage points").value.apply(base)}" == "25%"
  expect "{read_change("up 5%").value.to_points(base)}" == "+1 percentage point"
  expect read_change("up 5 points").value.to_relative(base) == read_change("up 25%").value
}

test "points are points, whatever the field says of percent" {
  text = each(
    "down 0.25 percentage points",
    "-0.25pp",
    "-0.25 p.p.",
    "a 25-basis-point cut",
    "fell by a quarter of a point",
    "a quarter-point cut",
    "25 bps lower",
    "an absolute decrease of 0.25%",
    "0.25% points less",
  )
  expect change(text, each(Measure.all)) == "-0.25 percentage points"
}

test "a change in plain percent has the other measure as its rival" {
  text = each("up 5%", "+5%", "5%", "a five percent increase", "rose by 5 per cent")
  expect change(text) == "+5% relative, or +5 percentage points (a change in points)"
  expect change(text, :points) == "+5 percentage points, or +5% relative (a relative change)"
}

test "wording that leaves no doubt has no rival" {
  expect change("a 30% relative reduction", each(Measure.all)) == "-30% relative"
  expect change("down by half") == "-50% relative"
  expect change(each("no change", "0%")) == "0% relative"
}

test "a sign may repeat the trend, but not oppose it" {
  expect change("down -5 points") == "-5 percentage points"
  expect change(each("down +5%", "a -5% increase", "fell from 4% to 5%")) fails :contradictory
}

test "two rates give the change in both measures" {
  expect change(each("from 4% to 5%", "up from 4 to 5 percent"))
    == "+25% relative, or +1 percentage point (a change in points)"
  expect change("from 5% to 4%", :points)
    == "-1 percentage point, or -20% relative (a relative change)"
  expect change(each("from 0% to 2%", "from -3% to -1%")) == "+2 percentage points"
}

test "every reading of two rates leads from the one to the other" (
  before: i16,
  after: i16,
  measure: Measure,
) {
  reading = read_change("from {before} bp to {after} bp", measure)
  base = Percentage { fraction: Fraction(before, 10_000) }
  for found in reading.rivals.map(rival => rival.value) + [reading.value] {
    expect found.apply(base).fraction == Fraction(after, 10_000)
    expect read_change("{found}", measure).value == found
  }
}

test "a first rate that may or may not share the second one's unit is refused" {
  expect change(each("from 1/4 to 1/2 percent", "from half to 60%")) fails :missing_unit
  expect change("from 1/4% to 1/2%", :points)
    == "+0.25 percentage points, or +100% relative (a relative change)"
  expect change("from 1/4 to 1/2", :points)
    == "+25 percentage points, or +100% relative (a relative change)"
}

test "a second rate that may or may not share the first one's unit is refused" {
  expect change(
    each("from half a percent to three quarters", "from 1/4% to 1/2")
  ) fails :missing_unit
}

test "up 2 ppm takes 420 ppm to 422 ppm, whatever the field says of percent" {
  base = read_percentage("420 ppm").value
  reading = read_change("up 2 ppm", each(Measure.all))
  expect reading.value.apply(base) == read_percentage("422 ppm").value
  expect reading.rivals.map(rival => rival.value.apply(base))
    == [read_percentage("420.00084 ppm").value]
}

test "down 5 per mille takes 12‰ to 7‰, however it's spelled" {
  text = "Down 5 {each("per mille", "permille", "per mil", "‰")}"
  base = read_percentage("12‰").value
  expect read_change(text, each(Measure.all)).value.apply(base) == read_percentage("7‰").value
}

test "wording settles a change in ppm, and two rates follow the field" {
  expect change("up 2 ppm relative", each(Measure.all)) == "+0.0002% relative"
  expect change("an absolute rise of 2 ppb", each(Measure.all)) == "+0.0000002 percentage points"
  expect change("from 400 ppm to 402 ppm")
    == "+0.5% relative, or +0.0002 percentage points (a change in points)"
}

test "what isn't a change is refused" {
  expect change(each("up 5", "from 4 to 5")) fails :missing_unit
  expect change("up a quarter", :points) fails :missing_unit
  expect change("5 points relative") fails :contradictory
  expect change(each("up to 5%", "rose to 5%", "up 5% down", "1:4")) fails :unexpected(_, _)
  expect change("up from 4%") fails :incomplete
}
