fn is_worth(text: Str, top: Int, bottom: Positive) -> Bool {
  Question.read(text).right_value.equals(Value { top, bottom })
}

test "each sign is read, however it's typed" {
  expect is_worth(each("47 + 38", "47+38", " 47 + 38 = ", "47 + 38 = ?"), 85, 1)
  expect is_worth(each("52 - 38", "52 − 38", "52–38"), 14, 1)
  expect is_worth(each("47 × 6", "47x6", "47 X 6", "47*6"), 282, 1)
  expect is_worth(each("17 ÷ 5", "17 / 5"), 17, 5)
}

test "decimals, fractions and thousands are read" {
  expect is_worth("2.5 + 1.25", 15, 4) and is_worth("0.3 × 0.2", 6, 100)
  expect is_worth("1/2 + 1/3", 5, 6) and is_worth("3 × 2/5", 6, 5) and is_worth("1/2 / 1/4", 2, 1)
  expect is_worth("1,250 - 250", 1000, 1)
}

test "a question that can't be worked says why" {
  odd = each("", "47", "1/2", "1 + 2 + 3", "2 + 3 × 4", "-3 + 4", "1,5 + 2", "2 1/2 + 1", "1. + 2")
  expect Question.read(odd) fails :not_a_sum
  expect Question.read("Wanjiku has six mangoes") fails :not_a_sum
  expect Question.read("0.5 + 1/2") fails :decimal_and_fraction
  expect Question.read(each("4 ÷ 0", "1/0 + 1/2", "1/2 ÷ 0/3")) fails :divides_by_zero
  expect Question.read(each("38 - 52", "1/3 - 1/2")) fails :below_zero
}

test "nine columns are allowed, and no more" {
  expect is_worth("999999999 × 999999999", 999_999_998_000_000_001, 1)
  expect is_worth("9 + 0.00000001", 900_000_001, 100_000_000)
  long = each("1000000000 + 1", "10 + 0.00000001", "0.000000001 + 0", "99999999999999999999 + 1")
  expect Question.read(long) fails :too_long
}

test "only a division of whole numbers has a divisor" {
  expect Question.read("17 ÷ 5").divisor() == 5
  expect Question.read(each("17 × 5", "1.7 ÷ 5", "17 ÷ 1/5")).divisor() is none
}

test "any text is read or refused" (text: Text) {
  _ = Question.read(text) catch _ { return }
}
