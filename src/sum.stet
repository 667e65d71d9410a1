// A sum is what a question asks for: two numbers and any of the four signs, as in 47 + 38,
// 1/2 + 1/3 or 0.3 × 0.2.
import unicode
import ./answer { Answer, Positive, Value, is_same_value }

// Some slips double the length of a number, and twice nine digits is the most that an Int holds.
const largest = 999_999_999

pub type Digits = Int where 0 <= it <= largest
pub type Bottom = Int where 1 <= it <= largest
pub type Places = Int where 0 <= it <= 8

pub table Operation | sign: Str {
  add               | "+"
  subtract          | "−"
  multiply          | "×"
  divide            | "÷"
}

// A whole number or a decimal. 2.50 is 250 with 2 places.
pub data Numeral { digits: Digits, places: Places }

// A whole number beside a fraction has a bottom of 1.
pub data Fraction { top: Digits, bottom: Bottom }

pub type Operands = numerals(Numeral, Numeral) | fractions(Fraction, Fraction)

// Two questions can have equal sums, however they were written and whatever their ids.
pub type Sum {
  pub readonly operation: Operation,
  pub readonly operands: Operands,
  pub readonly right_value: Value,
}
  claim is_result(@right_value, @operation, @operands) and @right_value.top >= 0

// Why a question can't be worked.
pub table Unworkable   | reason: Str {
  not_a_sum            | "it isn't two whole numbers, decimals or fractions with a sign between them"
  decimal_and_fraction | "it has both a decimal and a fraction"
  too_long             | "it needs more than nine columns"
  divides_by_zero      | "it divides by zero"
  below_zero           | "its answer is below zero"
}

// The top and the bottom of what a sum comes to.
spec fn exact_result(operation: Operation, operands: Operands) -> (Int, Int) {
  (a, b, c, d): (Int, Int, Int, Int) = match operands {
    :numerals(left, right) =>
      (left.digits, 10.power(left.places), right.digits, 10.power(right.places))
    :fractions(left, right) => (left.top, left.bottom, right.top, right.bottom)
  }

  match operation {
    :add => (a * d + c * b, b * d)
    :subtract => (a * d - c * b, b * d)
    :multiply => (a * c, b * d)
    :divide => (a * d, b * c)
  }
}

pub spec fn is_result(value: Value, operation: Operation, operands: Operands) -> Bool {
  (top, bottom) = exact_result(operation, operands)
  bottom > 0 and value.top * bottom == top * value.bottom
}

pub spec fn is_answer_to(answer: Answer, operation: Operation, operands: Operands) -> Bool {
  answer.value is some(value) and is_result(value, operation, operands)
}

// Whatever answers the sum has the value that replies are marked against.
pub proof fn has_one_result(sum: Sum, value: Value) {
  require is_result(value, sum.operation, sum.operands)
  claim is_same_value(value, sum.right_value)
}

table scale(places: Places) -> Bottom {
  0 => 1
  1 => 10
  2 => 100
  3 => 1_000
  4 => 10_000
  5 => 100_000
  6 => 1_000_000
  7 => 10_000_000
  8 => 100_000_000
}

claim every places: Places { scale(places) == 10.power(places) }

fn Operands.values(self) -> (Fraction, Fraction) {
  match self {
    :numerals(left, right) => (left.as_fraction(), right.as_fraction())
    :fractions(left, right) => (left, right)
  }
}

fn Numeral.as_fraction(self) -> Fraction { Fraction { top: @digits, bottom: scale(@places) } }

// The digits before the point, and those after it.
pub fn Numeral.sides(self) -> (Digits, Digits) {
  (@digits / scale(@places), @digits % scale(@places))
}

// Writes both numbers to the same number of places, and returns their digits and that number.
pub fn line_up(left: Numeral, right: Numeral) -> (Int, Int, Places) {
  // Neither number changes its value.
  claim result.0 * 10.power(left.places) == left.digits * 10.power(result.2)
  claim result.1 * 10.power(right.places) == right.digits * 10.power(result.2)

  places = max(left.places, right.places)
  (left.digits * scale(places - left.places), right.digits * scale(places - right.places), places)
}

pub fn Sum.new(operation: Operation, operands: Operands) -> Sum {
  claim if succeeds {
    result.operation == operation and result.operands == operands
  }

  if operands is :numerals(left, right) {
    (upper, lower, _) = line_up(left, right)
    if max(upper, lower) > largest { fail Unworkable.too_long }
  }

  (Fraction { top: a, bottom: b }, Fraction { top: c, bottom: d }) = operands.values()
  if operation is :divide and c == 0 { fail Unworkable.divides_by_zero }

  right_value = match operation {
    :add => Value { top: a * d + c * b, bottom: b * d }
    :subtract => Value { top: a * d - c * b, bottom: b * d }
    :multiply => Value { top: a * c, bottom: b * d }
    :divide => Value { top: a * d, bottom: b * c }
  }

  if right_value.top < 0 { fail Unworkable.below_zero }
  Sum { operation, operands, right_value }
}

pub fn Sum.is_answered_by(self, answer: Answer) -> Bool {
  answer.value is some(value) and value.equals(@right_value)
}

// The number that a remainder is counted against, if this is a division of whole numbers.
pub fn Sum.divisor(self) -> Positive? {
  :numerals(left, right) = @operands else return none
  if @operation is :divide and left.places == 0 and right.places == 0 {
    return Positive.of(right.digits)
  }

  none
}

// A slash divides only between spaces, since otherwise it's part of a fraction.
const signs: List<(Text, Operation)> = [
  ("+", :add),
  ("-", :subtract),
  ("−", :subtract),
  ("–", :subtract),
  ("×", :multiply),
  ("x", :multiply),
  ("*", :multiply),
  ("÷", :divide),
  (" / ", :divide),
]

// Reads a sum, which may end in "=" or "= ?".
pub fn Sum.read(text: Str) -> Sum {
  bare = unicode.trim(unicode.trim(text).trim_suffix("?")).trim_suffix("=").lower_ascii()
  for (sign, operation) in signs {
    if bare.cut_text(sign) is (left, some(right)) {
      return Sum(operation, read_operands(unicode.trim(left), unicode.trim(right)))
    }
  }

  fail Unworkable.not_a_sum
}

// Both sides have to be numbers before anything else is said to be wrong with them.
fn read_operands(left: Str, right: Str) -> Operands {
  (some(first), some(second)) = (figures_of(left), figures_of(right)) else fail Unworkable.not_a_sum
  if first.bottom is none and second.bottom is none {
    return :numerals(first.numeral(), second.numeral())
  }

  :fractions(first.fraction(), second.fraction())
}

// A number of any length, without its commas and its point. A fraction's `digits` are its top.
data Figures { digits: Text, places: Size = 0, bottom: Text? = none }

fn figures_of(text: Str) -> Figures? {
  if text.cut('/') is (top, some(bottom)) {
    return Figures { digits: try without_commas(top), bottom: try without_commas(bottom) }
  }

  (whole, some(decimals)) = text.cut('.') else return Figures { digits: try without_commas(text) }
  if not is_digits(decimals) { return none }
  Figures { digits: (try without_commas(whole)) + decimals, places: decimals.size }
}

fn Figures.numeral(self) -> Numeral {
  Numeral { digits: read_digits(@digits), places: Places.of(@places) else fail Unworkable.too_long }
}

fn Figures.fraction(self) -> Fraction {
  if @places > 0 { fail Unworkable.decimal_and_fraction }
  Fraction {
    top: read_digits(@digits),
    bottom: Bottom.of(read_digits(@bottom else "1")) else fail Unworkable.divides_by_zero,
  }
}

fn read_digits(digits: Str) -> Digits {
  Digits.of(digits.parse_digits(10) else fail Unworkable.too_long) else fail Unworkable.too_long
}

// Returns the digits of a whole number such as 1250 or 1,250. A comma anywhere else, as in 1,5,
// could mean several things, so that isn't a number.
pub fn without_commas(text: Str) -> Text? {
  groups = text.split(',').list()
  if not groups.all(group => is_digits(group)) { return none }
  if groups.size > 1 {
    if groups[0].size > 3 or groups[0].starts_with("0") { return none }
    if groups[1..].any(group => group.size != 3) { return none }
  }

  groups.join("")
}

fn is_digits(text: Str) -> Bool {
  not text.is_empty() and text.bytes.all(byte => byte.is_digit())
}
