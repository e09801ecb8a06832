import proportions { Comparison, Fraction, read_ratio }
import ./helpers { summary }

fn ratio(text: Str, compares: Comparison = :part_to_part) -> Text {
  summary(read_ratio(text, compares))
}

test "a ratio is in its lowest whole terms" {
  expect ratio(each("3:2", "6 : 4", "1.5:1", "1 1/2:1", "1/2:1/3", "three to two", "60/40", "60%"))
    == "3:2"
  expect ratio(each("1:2:3", "0.5:1:1.5", "2/4/6", "1 to 2 to 3")) == "1:2:3"
  expect ratio("0:2:4") == "0:1:2"
}

test "a part-to-whole field gives a part-to-part ratio" {
  expect ratio("1:10", :part_to_whole) == "1:9, or 1:10 (part to part)"
  expect ratio("1:10", :part_to_part) == "1:10, or 1:9 (part to whole)"
  expect ratio(each("one in five", "one to four"), each(Comparison.all)) == "1:4"
}

test "three terms can only be part to part" {
  expect ratio("1:2:3", :part_to_whole) fails :wrong_kind
  expect ratio("mix 1:2:3", :part_to_whole) == "1:2:3"
}

test "each part's share is its term over the sum of the terms" (first: u16, more: List<u16>) {
  terms = more.map(term => Int(term)) + [Int(first), 6]
  found = read_ratio(terms.map(term => "{term}").join(":"), :part_to_part).value
  expect found.shares().map(share => share.fraction)
    == terms.map(term => Fraction(term, terms.sum()))

  var common = 0
  for term in terms { common = common.gcd(term) }
  expect "{found}" == terms.map(term => "{term / common}").join(":")
}

test "a hyphenated mixed number isn't taken for a ratio" {
  expect ratio("2-1/2") fails :unexpected("-", 1)
}

test "two fractions with a slash between them aren't four parts" {
  expect ratio("1/3 / 2/3") fails :unexpected("/", _)
}

test "what isn't a ratio is refused" {
  expect ratio(each("0:0", "0:0:0")) fails :out_of_range
  expect ratio("0.5") fails :missing_unit
  expect ratio("1 cup to 4 liters") fails :unexpected("cup", 2)
}
