test "answers are the same when their values are" {
  expect Answer.fraction(2, 6).equals(Answer.fraction(1, 3))
  expect Answer.decimal(250, 2).equals(Answer.fraction(5, 2))
  expect Answer.mixed(2, 1, 2)?.value == Value { top: 5, bottom: 2 }
}

test "nothing is rounded" {
  expect not Answer.decimal(333_333_333_333_333_333, 18).equals(Answer.fraction(1, 3))

  largest = Int.max_value()
  expect not Answer.fraction(largest, largest - 1).equals(Answer.fraction(largest - 1, largest - 2))
}

test "an answer may be too long for an Int, and is still compared exactly" {
  long = Answer.of_sides(10.pow(15), 100_000_000, 9)
  expect long.text == "1000000000000000.100000000"
  expect long.equals(Answer.decimal(10.pow(16) + 1, 1))
  expect not long.equals(each(Answer.whole(10.pow(15)), Answer.fraction(1, Int.max_value())))
}

test "a fraction over zero is the same only as itself" {
  expect Answer.fraction(2, 0).equals(Answer.fraction(2, 0))
  expect not Answer.fraction(2, 0).equals(each(Answer.fraction(3, 0), Answer.whole(2)))
  expect not Answer.fraction(0, 0).equals(Answer.whole(0))
}

test "a remainder has a value only below the divisor" {
  expect Answer.with_remainder(3, 2, 5)?.value == Value { top: 17, bottom: 5 }
  expect Answer.with_remainder(2, 5, each(5, none)) == Answer { text: "2 r 5", value: none }
  expect Answer.with_remainder(3, 0, 5) == Answer.whole(3)
}

expect Answer.decimal(5, 2).text == "0.05"
expect Answer.decimal(250, 2).text == "2.50"
expect Answer.mixed(Int.max_value(), 1, 2) is none
