fn is_worth(text: Str, top: Int, bottom: Positive) -> Bool {
  Sum.read(text).right_value.equals(Value { top, bottom })
}

test "each sign is read, however it's typed" {
  expect is_worth(each("47 + 38", "47+38", " 47 + 38 = ", "47 + 38 = ?"), 85, 1)
  expect is_worth(each("52 - 38", "52 − 38", "52–38"), 14, 1)
  expect is_worth(each("47 × 6", "47x6", "47 X 6", "47*6"), 282, 1)
  expect is_worth(each("17 ÷ 5", "17 / 5"), 17, 5)
}

test "decimals, fractions and thousands are read" {
  expect is_worth("2.5 + 1.25", 15, 4) and is_worth("0.3 × 0.2", 6, 100)
  expect is_worth("1/2 + 1/3", 5, 6) and is_worth("3 × 2/5", 6, 5) and is_worth("1/2 / 1/4", 2, 1)
  expect is_worth("1,250 - 250", 1000, 1)
}

test "it's the same sum however it's written, but not with other numbers, order or operation" {
  sum = Sum.read("1,250 × 2.5")
  expect Sum.read(each("1250x2.5", "1250  *  2.5 = ?", "01250 X 2.5")) == sum
  expect Sum.read(each("2.5 × 1250", "1250 + 2.5", "125 × 25", "1250 × 2.50")) != sum
  expect Sum.read("1/2 + 1/3") != Sum.read("2/4 + 1/3")
}

test "a question that can't be worked says why" {
  odd = each("", "47", "1/2", "1 + 2 + 3", "2 + 3 × 4", "-3 + 4", "1,5 + 2", "2 1/2 + 1", "1. + 2")
  expect Sum.read(odd) fails :not_a_sum
  expect Sum.read("Wanjiku has six mangoes") fails :not_a_sum
  expect Sum.read("0.5 + 1/2") fails :decimal_and_fraction
  expect Sum.read(each("4 ÷ 0", "1/0 + 1/2", "1/2 ÷ 0/3")) fails :divides_by_zero
  expect Sum.read(each("38 - 52", "1/3 - 1/2")) fails :below_zero
}

test "nine columns are allowed, and no more" {
  expect is_worth("999999999 × 999999999", 999_999_998_000_000_001, 1)
  expect is_worth("9 + 0.00000001", 900_000_001, 100_000_000)
  long = each("1000000000 + 1", "10 + 0.00000001", "0.000000001 + 0", "99999999999999999999 + 1")
  expect Sum.read(long) fails :too_long
}

test "only a division of whole numbers has a divisor" {
  expect Sum.read("17 ÷ 5").divisor() == 5
  expect Sum.read(each("17 × 5", "1.7 ÷ 5", "17 ÷ 1/5")).divisor() is none
}

test "any text is read or refused" (text: Text) {
  _ = Sum.read(text) catch _ { return }
}

// The tests below write a question out a digit at a time, and expect to get its numbers back.

table Sign   | text: Str | operation: Operation {
  plus       | "+"       | :add
  hyphen     | "-"       | :subtract
  minus      | "−"       | :subtract
  dash       | "–"       | :subtract
  times      | "×"       | :multiply
  small_x    | "x"       | :multiply
  capital_x  | "X"       | :multiply
  star       | "*"       | :multiply
  divided_by | "÷"       | :divide
  slash      | " / "     | :divide
}

table Ending | text: Str {
  nothing    | ""
  equals     | "="
  asks       | " = ?"
}

data Style { has_commas: Bool, has_spaces: Bool, ending: Ending }

fn Style.whole(self, number: Int) -> Text {
  if @has_commas { number.with_commas() } else { "{number}" }
}

fn Style.sum(self, left: Str, sign: Sign, right: Str) -> Text {
  gap = if @has_spaces { " " } else { "" }
  gap + left + gap + sign.text + gap + right + @ending.text + gap
}

// The question is read as just these numbers and this sign, or is refused for just the right
// reason. `left` and `right` are what the numbers are worth, as a top and a bottom.
fn check_reading(text: Str, sign: Sign, operands: Operands, left: (Int, Int), right: (Int, Int)) {
  ((a, b), (c, d)) = (left, right)
  (top, bottom) = match sign.operation {
    :add => (a * d + c * b, b * d)
    :subtract => (a * d - c * b, b * d)
    :multiply => (a * c, b * d)
    :divide => (a * d, b * c)
  }

  if bottom == 0 {
    expect Sum.read(text) fails :divides_by_zero
  } else if top < 0 {
    expect Sum.read(text) fails :below_zero
  } else {
    sum = Sum.read(text)
    expect sum.operation == sign.operation and sum.operands == operands
    expect sum.right_value.top * bottom == i128(top) * sum.right_value.bottom
  }
}

type Digit = Int where 0 <= it <= 9
type Decimals = List<Digit> where it.size <= 8

// A whole number, and the digits after its point if it has one.
data Written { whole: Digits, decimals: Decimals }

fn Written.text(self, style: Style) -> Text {
  point = if @decimals.is_empty() { "" } else { "." }
  style.whole(@whole) + point + @decimals.map(digit => "{digit}").join("")
}

fn Written.worth(self) -> (Int, Int) {
  var top: Int = @whole, bottom = 1
  for digit in @decimals { (top, bottom) = (top * 10 + digit, bottom * 10) }
  (top, bottom)
}

fn Written.numeral(self) -> Numeral { Numeral { digits: @worth().0, places: @decimals.size } }

fn check_numerals(left: Written, sign: Sign, right: Written, style: Style) {
  text = style.sum(left.text(style), sign, right.text(style))
  columns = "{max(left.whole, right.whole)}".size + max(left.decimals.size, right.decimals.size)
  if columns > 9 {
    expect Sum.read(text) fails :too_long
    return
  }

  check_reading(text, sign, :numerals(left.numeral(), right.numeral()), left.worth(), right.worth())
}

test "two whole numbers are read as they were written" (left: Digits, right: Digits, style: Style) {
  (first, second) = (Written { whole: left, decimals: [] }, Written { whole: right, decimals: [] })
  for sign in Sign.all { check_numerals(first, sign, second, style) }
}

test "two decimals are read as they were written" (left: Written, right: Written, style: Style) {
  for sign in Sign.all { check_numerals(left, sign, right, style) }
}

test "a decimal keeps its value at every number of places" {
  style = Style { has_commas: true, has_spaces: true, ending: :nothing }
  digits: Decimals = [0, 5, 0, 0, 1, 9, 7, 0]
  left = Written { whole: each(0, 7, 1_250), decimals: digits[..each(0..=8)] }
  right = Written { whole: 0, decimals: digits.last_items(each(0..=8)) }
  for sign in Sign.all { check_numerals(left, sign, right, style) }
}

test "fractions are read as they were written" (left: Fraction, right: Fraction, style: Style) {
  (first, second) = (
    "{style.whole(left.top)}/{style.whole(left.bottom)}",
    "{style.whole(right.top)}/{style.whole(right.bottom)}",
  )
  (left_whole, right_whole) = (Fraction { ..left, bottom: 1 }, Fraction { ..right, bottom: 1 })
  for sign in Sign.all {
    check_fractions(style.sum(first, sign, second), left, sign, right)
    check_fractions(style.sum(style.whole(left.top), sign, second), left_whole, sign, right)
    check_fractions(style.sum(first, sign, style.whole(right.top)), left, sign, right_whole)
  }
}

fn check_fractions(text: Str, left: Fraction, sign: Sign, right: Fraction) {
  operands: Operands = :fractions(left, right)
  check_reading(text, sign, operands, (left.top, left.bottom), (right.top, right.bottom))
}

test "a full stop in a word problem isn't taken for a decimal point" {
  expect Sum.read(each("Juma has 12 eggs. He sells 1/3 of the box.", "1/2 + 1/3.")) fails :not_a_sum
}

table Word | text: Str {
  box      | "box"
  stop     | "eggs."
  hyphen   | "half-full"
  rate     | "km/h"
  whole    | "12"
  decimal  | "0.5"
  fraction | "1/3"
  no_value | "1/0"
  long     | "1234567890"
  plus     | "+"
  slash    | "/"
}

test "a question with a word in it is refused for not being a sum, whatever else it has" (
  before: List<Word>,
  after: List<Word>,
) {
  words = before + [each(Word.box, Word.stop, Word.hyphen, Word.rate)] + after
  expect Sum.read(words.map(word => word.text).join(" ")) fails :not_a_sum
}
