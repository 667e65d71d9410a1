import ./fixtures { filed }
import ./texting { read_answer }

fn diagnosed(asked: Str, message: Str) -> Diagnosis {
  sum = Sum.read(asked)
  diagnose(sum, read_answer(message, sum) else panic("it's not an answer"))
}

test "a wrong answer gets the slip that gives it" {
  expect diagnosed("47 + 38", "75").slips == [:forgets_carry]
}

test "an answer that's only near a slip's stays unexplained" {
  diagnosis =
    diagnosed("47 + 38", each("74", "76", "750", "7.5", "-75", "75.001", "75 r 1", "75/0"))
  expect diagnosis.slips.is_empty() and not diagnosis.is_right
}

test "a right answer gets no slip, though forgetting the carry would give it too" {
  diagnosis = diagnosed("41 + 38", each("79", "79.0", "158/2"))
  expect diagnosis.is_right and diagnosis.slips.is_empty()
}

test "when several slips fit, all are offered" {
  expect diagnosed("50 - 38", "28").slips == [:smaller_from_larger, :zero_minus_digit]
  expect diagnosed("50 - 35", "25").slips
    == [:smaller_from_larger, :zero_minus_digit, :borrows_for_free]
}

test "a slip still fits when the pupil has simplified its answer" {
  expect diagnosed("1/4 + 1/4", each("2/8", "1/4", "0.25")).slips == [:adds_bottoms]
}

test "a fraction over zero is explained only as it was written" {
  expect diagnosed("3/5 - 1/5", "2/0").slips == [:subtracts_bottoms]
  expect diagnosed("3/5 - 1/5", "4/0").slips.is_empty()
}

expect diagnosed("0.3 × 0.2", "0.6").slips == [:keeps_decimal_places, :splits_at_point]

test "a product with no point is under the slip that ignores it, but a sum isn't" {
  (asked, message) = each(("0.3 × 0.2", "6"), ("2.5 × 3", "75"), ("1.3 × 1.2", "156"))
  expect filed(asked, message) == (message, [:slip(:ignores_point)])
  expect filed("2.7 + 1.5", "42") == ("42", [:unexplained])
}

test "a decimal times a whole number is under the slip that works each side apart" {
  expect filed(each("2.5 × 3", "3 × 2.5"), "6.15") == ("6.15", [:slip(:splits_at_point)])
  expect filed("4 × 1.25", each("4.100", "4.1")).1 == [:slip(:splits_at_point)]
  expect filed("2.05 × 3", "6.15") == ("6.15", [:right])
}

test "a slip's answer that's too long to be texted still fits a shorter one of its value" {
  expect filed("50000000.5 × 20000000", "1000000000000000.1").1 == [:slip(:splits_at_point)]
  expect filed("99999999.9 × 99999999", each("7", "1/9223372036854775807")).1 == [:unexplained]
}

test "a miscounted remainder isn't blamed on a decimal that has the same value" {
  expect diagnosed("17 ÷ 5", each("3 r 1", "3 1/5")).slips.is_empty()
  expect diagnosed("17 ÷ 5", each("3.2", "3.20")).slips == [:remainder_as_decimal]
}

type Dividend = Int where 0 <= it <= 1_200
type Divisor = Int where 2 <= it <= 100

// A pupil who says what's left over, as a remainder or as a fraction, has shown how their division
// ended. So they can be blamed for just those slips whose working ends in the same way.
fn check_remainders(dividend: Dividend, divisor: Divisor) {
  asked = "{dividend} ÷ {divisor}"
  sum = Sum.read(asked)
  quotient = dividend / divisor
  for times in Set.of([quotient, quotient / 10, quotient / 100 * 10 + quotient % 10]) {
    for left in 1..divisor {
      ending = "{times} r {left}"
      slips = Slip.all.filter(
        slip => times * divisor + left != dividend and carry_out(slip, sum)?.answer.text == ending
      )
      for message in [ending, "{times} {left}/{divisor}", "{times * divisor + left}/{divisor}"] {
        expect (message, diagnosed(asked, message).slips) == (message, slips)
      }
    }
  }
}

test "a reply that says what's left over is blamed on just the slips that leave that" (
  dividend: Dividend,
  divisor: Divisor,
) {
  check_remainders(dividend, divisor)
}

test "what's left over is blamed rightly for every remainder of a divisor up to 25" {
  for divisor in 2..=25 {
    for left in 0..divisor { check_remainders(20 * divisor + left, divisor) }
  }
}
