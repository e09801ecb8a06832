fn number(text: Str) -> Text {
  var tokens = Tokens(text)
  found = read_number(edit tokens)
  tokens.finish()
  "{found.value}"
}

test "decimals are exact, however long they are" {
  expect number("12.5") == "25/2"
  expect number(each("0.1", ".1", "00.100")) == "1/10"
  expect number("0.{"0".repeat(5999)}1") == "1/1{"0".repeat(6000)}"
  expect number("zero point {"one six ".repeat(500)}") == number("0.{"16".repeat(500)}")
}

test "commas or spaces group thousands" {
  expect number(each("1,250,000", "1 250 000", "1250000", "1,250,000.0")) == "1250000"
}

test "a numeral that isn't written the English way is refused" {
  text = each("12,5", "0,125", "1234,567", "1,2345", "1.000,5", "1.000.000", "1 000,500", "0.5 100")
  expect number(text) fails :unclear_number(_)
}

test "fractions and mixed numbers" {
  expect number(each("1/3", "2/6", "⅓", "1\u{2044}3")) == "1/3"
  expect number(each("33 1/3", "33⅓", "33 ⅓", "33 100/300")) == "100/3"
  expect number("1/0") fails :divides_by_zero
  expect number(each("1 3/2", "1.5 1/2", "1 1/0", "1 050/3000", "²", "⅟")) fails :unexpected(_, _)
}

test "any whole number is read back" (whole: u32) {
  expect number(Int(whole).with_commas()) == "{whole}"
}

test "whole numbers in words" {
  expect number("zero") == "0"
  expect number(each("twenty-five", "Twenty Five")) == "25"
  expect number(each("a hundred", "hundred", "one hundred")) == "100"
  expect number(each("two hundred and five", "two hundred five")) == "205"
  expect number(each("twenty-five hundred", "two thousand five hundred")) == "2500"
  expect number("a hundred thousand") == "100000"
  expect number("three million two hundred thousand and nineteen") == "3200019"
  expect number(each("1.5 million", "one and a half million", "one point five million"))
    == "1500000"
}

test "fractions in words" {
  expect number(each("half", "a half", "one-half", "two quarters", "zero point five")) == "1/2"
  expect number(each("two thirds", "two-thirds", "2 thirds")) == "2/3"
  expect number("an eighth") == "1/8"
  expect number("twelve point zero five") == "241/20"
  expect number(each("twelve and a half", "12 and a half", "twenty-five halves")) == "25/2"
  expect number("a hundred and two thirds") == "302/3"
}

test "words that don't make one number are refused" {
  text = each("five five", "twenty-fifth", "twenty twenty", "one million two million", "a", "third")
  expect number(text) fails :unexpected(_, _)
}

test "half a million more isn't taken for a half more" {
  text = each("a million and a half", "two thousand and a half", "one million point five")
  expect number(text) fails :unexpected(_, _)
}

fn spell(whole: Int) -> Text {
  small = "zero one two three four five six seven eight nine ten eleven twelve thirteen fourteen"
  names = "{small} fifteen sixteen seventeen eighteen nineteen"
  if whole < 20 { return names.words().list()[whole] }

  for (size, name) in [
    (1_000_000_000, "billion"),
    (1_000_000, "million"),
    (1000, "thousand"),
    (100, "hundred"),
  ] {
    if whole < size { continue }
    left = whole % size
    ending = if left == 0 {
      ""
    } else if left < 100 {
      " and {spell(left)}"
    } else {
      " {spell(left)}"
    }

    return "{spell(whole / size)} {name}{ending}"
  }

  ten = "twenty thirty forty fifty sixty seventy eighty ninety".words().list()[whole / 10 - 2]
  if whole % 10 == 0 { ten } else { "{ten}-{spell(whole % 10)}" }
}

test "any whole number is read back from words" (whole: u32) {
  expect number(spell(whole)) == "{whole}"
}
