fn split(text: Str) -> Text { Tokens(text).all.map(token => token.text).join("|") }

expect split(" One IN five\n") == "one|in|five"
expect split("1-in-5") == "1|in|5"
expect split("60-30-rest") == "60|-|30|-|rest"
expect split("−.5％") == "-|.5|%"
expect split("40bps") == "40|bps"
expect split("1∶25\u{202f}000") == "1|:|25 000"
expect split("33 100/301") == "33|100|/|301"
expect split("12,5, 7. 8.") == "12,5|,|7|.|8"
expect split(" \u{a0}") fails :empty

test "a refusal points at the token's first byte" {
  var tokens = Tokens("½ per cent or so")
  expect not tokens.accept("½ per mille")
  expect tokens.accept("½ per cent")
  expect tokens.finish() fails :unexpected("or", 12)
}

test "going back forgets a fraction that was read on the way" {
  var tokens = Tokens("1/25.000")
  expect tokens.sees((edit ahead) => {
    ahead.skip(3)
    ahead.note_fraction(0)
    ahead.has_point_in_fraction
  })

  expect not tokens.has_point_in_fraction
}
