part of change

proof fn adding_a_multiple(rate: Fraction, amount: Fraction, product: Fraction, sum: Fraction) {
  require product.equals(rate.top() * amount.top(), rate.bottom() * amount.bottom())
  require sum.equals(
    rate.top() * product.bottom() + product.top() * rate.bottom(),
    rate.bottom() * product.bottom(),
  )

  spec top = rate.top() * (amount.bottom() + amount.top())
  spec bottom = rate.bottom() * amount.bottom()

  claim sum.equals(top, bottom)

  prove sum.top() * bottom * product.bottom() == top * sum.bottom() * product.bottom()
}

proof fn adding_undoes_subtracting(before: Fraction, after: Fraction) {
  claim before.add(after.sub(before)) == after

  gap = after.sub(before)
  sum = before.add(gap)
  prove sum.top() * after.bottom() * (before.bottom() * gap.bottom())
    == after.top() * sum.bottom() * (before.bottom() * gap.bottom())
  equal_by_value(sum, after)
}
