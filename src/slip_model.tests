// What each slip gives, worked out from its description with no steps, and by a formula where there
// is one. It's here to check src/methods/, so it must never share any code with that.
import ./slip { Slip }
import ./sum { Fraction, Numeral, Operands, Operation }

// A top and a bottom. The bottom may be 0.
pub type Worth = (i128, Int)

// Returns none if the slip is for another kind of question, its description doesn't say what to do
// with these numbers, or it would leave the pupil stuck. Having no chance to go wrong isn't a
// reason.
pub fn answer(slip: Slip, operation: Operation, operands: Operands) -> Worth? {
  ((a, b), (c, d)) = match operands {
    :numerals(left, right) =>
      (decimal(left.digits, left.places), decimal(right.digits, right.places))
    :fractions(left, right) => ((left.top, left.bottom), (right.top, right.bottom))
  }

  match (slip, operation) {
    (:adds_instead, :subtract | :multiply) => (a * d + c * b, b * d)
    (:subtracts_instead, :add | :divide) if a * d >= c * b => (a * d - c * b, b * d)
    (:multiplies_instead, :add) => (a * c, b * d)
    else => match operands {
      :fractions(left, right) => of_fractions(slip, left, operation, right)
      :numerals(left, right) if slip is :splits_at_point => split_at_point(left, operation, right)
      :numerals(left, right) => match operation {
        :add | :subtract => in_columns(slip, left, operation, right)
        :multiply => product(slip, left, right)
        :divide => quotient(slip, left, right)
      }
    }
  }
}

fn decimal(digits: Int, places: Int) -> (Int, Int) { (digits, 10.pow(places)) }

fn number(text: Str) -> Int { text.to_int() else panic("{text} isn't a number") }

// The digits from the left, with zeros in front to make up the width.
fn digits_of(whole: Int, width: Int = 1) -> List<Int> {
  whole.zero_pad(width).bytes.map(byte => Int(byte) - 48)
}

fn side_by_side(parts: [Int]) -> Int { number(parts.map(part => "{part}").join("")) }

fn plus_or_minus(left: Int, operation: Operation, right: Int) -> Int? {
  if operation is :add { return left + right }
  if left >= right { left - right } else { none }
}

fn in_columns(slip: Slip, left: Numeral, operation: Operation, right: Numeral) -> Worth? {
  places = max(left.places, right.places)
  upper = number("{left.digits}" + "0".repeat(places - left.places))
  lower = number("{right.digits}" + "0".repeat(places - right.places))
  width = max("{max(upper, lower)}".size, places + 1)
  (tops, bottoms) = (digits_of(upper, width), digits_of(lower, width))
  totals = List.filled_by(width, at => tops[at] + bottoms[at])
  gaps = List.filled_by(width, at => tops[at] - bottoms[at])

  digits = match (slip, operation) {
    (:lines_up_on_left, _) if places == 0 => {
      (first, second) = ("{upper}".pad_end(width, '0'), "{lower}".pad_end(width, '0'))
      try plus_or_minus(number(first), operation, number(second))
    }
    (:ignores_point, _) if places > 0 => try plus_or_minus(left.digits, operation, right.digits)
    (:forgets_carry, :add) => without_carries(totals)
    (:writes_whole_total, :add) => {
      after_point = totals.last_items(places).map(total => "{total}").join("")
      return decimal(side_by_side(totals), after_point.size)
    }
    (:carries_wrong_digit, :add) => carrying_ones(totals, 0)
    (:smaller_from_larger, :subtract) => side_by_side(gaps.map(gap => gap.abs()))
    (:zero_if_too_small, :subtract) => side_by_side(gaps.map(gap => max(gap, 0)))
    (:borrows_for_free, :subtract) => side_by_side(gaps.map(gap => gap.floor_mod(10)))
    (:zero_minus_digit | :borrows_past_zero | :borrows_from_zero, :subtract) =>
      try borrowing(slip, upper, lower)
    else => return none
  }

  decimal(digits, places)
}

// The leftmost column has nowhere to carry to, so it's written in full.
fn without_carries(totals: [Int]) -> Int {
  side_by_side(List.filled_by(totals.size, at => if at == 0 { totals[0] } else { totals[at] % 10 }))
}

fn carrying_ones(totals: [Int], carry: Int) -> Int {
  last = totals.size - 1
  total = totals[last] + carry
  if last == 0 { return total }
  figures = digits_of(total)
  carrying_ones(totals[..last], figures.get(1) else 0) * 10 + figures[0]
}

// Works the ones column, and then what's left of both numbers.
fn borrowing(slip: Slip, upper: Int, lower: Int) -> Int? {
  if lower == 0 { return upper }
  (top, bottom, tens) = (upper % 10, lower % 10, upper / 10)
  (ones, tens_left) = if top >= bottom {
    (top - bottom, tens)
  } else if top == 0 and slip is :zero_minus_digit {
    (bottom, tens)
  } else {
    (top + 10 - bottom, try after_lending(slip, tens))
  }

  (try borrowing(slip, tens_left, lower / 10)) * 10 + ones
}

// 500 should become 499. It becomes 400 if the zeros are jumped, and 599 if the 5 is spared.
fn after_lending(slip: Slip, tens: Int) -> Int? {
  if tens == 0 { return none }
  var lender = 1
  while tens % (lender * 10) == 0 { lender *= 10 }
  match slip {
    :borrows_past_zero => tens - lender
    :borrows_from_zero if lender > 1 => tens + lender - 1
    else => tens - 1
  }
}

fn product(slip: Slip, left: Numeral, right: Numeral) -> Worth? {
  (first, second) = (digits_of(left.digits), digits_of(right.digits))
  (upper, lower) = if second.size > first.size { (second, first) } else { (first, second) }
  digits = match slip {
    :product_forgets_carry =>
      in_columns_of_ten(lower.map(factor => without_carries(upper.map(digit => digit * factor))))
    :adds_carry_first => in_columns_of_ten(lower.map(factor => carrying_first(upper, factor, 0)))
    :writes_whole_products if lower.size == 1 => side_by_side(upper.map(digit => digit * lower[0]))
    :leaves_out_row_zeros => side_by_side(upper) * lower.sum()
    :multiplies_by_columns if lower.size == upper.size =>
      in_columns_of_ten(List.filled_by(upper.size, at => upper[at] * lower[at]))
    :keeps_decimal_places if max(left.places, right.places) > 0 =>
      return decimal(left.digits * right.digits, max(left.places, right.places))
    :ignores_point if max(left.places, right.places) > 0 =>
      return decimal(left.digits * right.digits, 0)
    else => return none
  }

  decimal(digits, left.places + right.places)
}

// Adds these up, with each worth ten times the next.
fn in_columns_of_ten(parts: [Int]) -> Int {
  var total = 0
  for part in parts { total = total * 10 + part }
  total
}

fn carrying_first(upper: [Int], factor: Int, carry: Int) -> Int {
  last = upper.size - 1
  total = (upper[last] + carry) * factor
  if last == 0 {
    total
  } else {
    carrying_first(upper[..last], factor, total / 10) * 10 + total % 10
  }
}

fn quotient(slip: Slip, left: Numeral, right: Numeral) -> Worth? {
  (dividend, divisor) = (left.digits, right.digits)
  if left.places > 0 or right.places > 0 {
    return if slip is :ignores_point { (dividend, divisor) } else { none }
  }

  (times, remainder) = (dividend / divisor, dividend % divisor)
  match slip {
    :skips_quotient_zero =>
      (number("0" + "{times}".replace("0", "")) * divisor + remainder, divisor)
    :drops_remainder => (times, 1)
    :remainder_as_decimal => decimal(number("{times}{remainder}"), "{remainder}".size)
    :never_carries_remainder if divisor < 10 => {
      // A first digit that the divisor doesn't go into is still taken with the second.
      var parts = digits_of(dividend)
      if parts.size > 1 and parts[0] < divisor { parts = [side_by_side(parts[..2])] + parts[2..] }
      (side_by_side(parts.map(part => part / divisor)), 1)
    }
    else => none
  }
}

fn split_at_point(left: Numeral, operation: Operation, right: Numeral) -> Worth? {
  if operation is :divide { return none }
  fewest_places = try [left.places, right.places].filter(places => places > 0).min()
  ((a, b), (c, d)) = (sides(left), sides(right))
  (whole, part) = match operation {
    :multiply if left.places == 0 => (a * c, a * d)
    :multiply if right.places == 0 => (a * c, b * c)
    :multiply => (a * c, b * d)
    else => (try plus_or_minus(a, operation, c), try plus_or_minus(b, operation, d))
  }

  after_point = part.zero_pad(fewest_places)
  digits = i128.parse("{whole}{after_point}") catch _ { panic("it's a number") }
  (digits, 10.pow(after_point.size))
}

fn sides(numeral: Numeral) -> (Int, Int) {
  if numeral.places == 0 { return (numeral.digits, 0) }
  digits = digits_of(numeral.digits, numeral.places + 1)
  point = digits.size - numeral.places
  (side_by_side(digits[..point]), side_by_side(digits[point..]))
}

fn of_fractions(slip: Slip, left: Fraction, operation: Operation, right: Fraction) -> Worth? {
  (a, b, c, d): (Int, Int, Int, Int) = (left.top, left.bottom, right.top, right.bottom)
  tops = if operation is :add { a + c } else { (a - c).abs() }
  match (slip, operation) {
    (:adds_bottoms, :add) => (tops, b + d)
    (:subtracts_bottoms, :subtract) => (tops, (b - d).abs())
    (:keeps_old_tops, :add | :subtract) => (tops, b * d / b.gcd(d))
    (:keeps_larger_bottom, :add | :subtract) => (tops, max(b, d))
    (:multiplies_bottoms_only, :add | :subtract) => (tops, b * d)
    (:keeps_shared_bottom, :multiply) => (a * c, if b == d { b } else { b * d })
    (:cross_multiplies, :multiply) if c > 0 => (a * d, b * c)
    (:scales_top_and_bottom, :multiply) if b == 1 => if a > 0 { (a * c, a * d) } else { none }
    (:scales_top_and_bottom, :multiply) if d == 1 => if c > 0 { (a * c, b * c) } else { none }
    (:scales_top_and_bottom, :multiply) => (a * c, b * d)
    (:forgets_to_flip, :divide) => (a * c, b * d)
    (:flips_first, :divide) if a > 0 => (b * c, a * d)
    (:flips_both, :divide) if a > 0 => (b * d, a * c)
    else => none
  }
}
