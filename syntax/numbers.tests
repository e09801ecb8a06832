fn number(text: Str) -> Text {
  var tokens = Tokens(text)
  found = read_number(edit tokens)
  tokens.finish()
  "{found.value}"
}

test "decimals are exact, however long they are" {
  expect number("12.5") == "25/2"
  expect number(each("0.1", ".1", "00.100")) == "1/10"
  expect number("0.{"0".repeat(5999)}1") == "1/1{"0".repeat(6000)}"
}

test "commas or spaces group thousands" {
  expect number(each("1,250,000", "1 250 000", "1250000", "1,250,000.0")) == "1250000"
}

test "a numeral that isn't written the English way is refused" {
  text = each("12,5", "0,125", "1234,567", "1,2345", "1.000,5", "1.000.000", "1 000,500", "0.5 100")
  expect number(text) fails :unclear_number(_)
}

test "fractions and mixed numbers" {
  expect number(each("1/3", "2/6", "⅓", "1\u{2044}3")) == "1/3"
  expect number(each("33 1/3", "33⅓", "33 ⅓", "33 100/300")) == "100/3"
  expect number("1/0") fails :divides_by_zero
  expect number(each("1 3/2", "1.5 1/2", "1 1/0", "1 050/3000", "²", "⅟")) fails :unexpected(_, _)
}

test "any whole number is read back" (whole: u32) {
  expect number(Int(whole).with_commas()) == "{whole}"
}
