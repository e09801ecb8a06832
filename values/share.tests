test "a share is made from a part and the whole, or from a part and the others" {
  fifth = Share.of(Fraction(1, 5))
  expect Share.part_to_whole(Fraction(1), Fraction(5)) == fifth
  expect Share.part_to_part(Fraction(1), Fraction(4)) == fifth
  expect fifth.map(share => "{share}, {share.rest()}, {share.percentage()}")
    == "1 in 5, 4 in 5, 20%"
}

test "a share is from nothing to the whole" {
  expect Share.of(Fraction(each(0, 1))) is not none
  expect Share.of(Fraction(each(-1, 1001), 1000)) is none
  expect Share.part_to_whole(Fraction(-1), Fraction(-2)) is none
  expect Share.part_to_whole(Fraction(0), Fraction(0)) is none
  expect Share.part_to_part(Fraction(0), Fraction(0)) is none
}
