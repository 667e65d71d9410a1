// The examples were worked by hand. Other questions are checked against src/slip_model.tests.
import ./answer { Answer }
import ./diagnosis { diagnose }
import ./replay
import ./slip_model { Worth }
import ./step_sums
import ./sum { Bottom, Digits, Fraction, Numeral, Operands }
import ./texting

fn written_under(slip: Slip, asked: Str) -> Text? { answer_under(slip, Sum.read(asked))?.text }

// The steps, with a ! before each mistake.
fn lines(working: Working) -> List<Text> {
  working.steps.map(step => if step.is_mistake { "! {step.text}" } else { step.text })
}

fn steps_under(slip: Slip, asked: Str) -> List<Text> {
  lines(carry_out(slip, Sum.read(asked)) else panic("the slip doesn't apply"))
}

test "slips in addition" {
  expect written_under(:forgets_carry, "47 + 38") == "75"
  expect written_under(:forgets_carry, "75 + 48") == "113"
  expect written_under(:forgets_carry, "0.7 + 0.5") == "0.2"
  expect written_under(:writes_whole_total, "47 + 38") == "715"
  expect written_under(:writes_whole_total, "999999999 + 999999999") == "18".repeat(9)
  expect written_under(:carries_wrong_digit, "47 + 38") == "121"
  expect written_under(:lines_up_on_left, "345 + 27") == "615"
  expect written_under(:lines_up_on_left, "3.5 + 2.75") is none
}

test "whole totals have the point between those of the ones and the tenths" {
  expect written_under(:writes_whole_total, "2.7 + 1.5") == "3.12"
  expect written_under(:writes_whole_total, "27.5 + 15.2") == "312.7"
  expect written_under(:writes_whole_total, "3.5 + 2.75") == "5.125"
  expect written_under(:writes_whole_total, "0.05 + 0.07") == "0.012"
  expect written_under(:writes_whole_total, "17 + 5.5") == "112.5"
  expect written_under(:writes_whole_total, "9.99999999 + 9.99999999") == "18." + "18".repeat(8)
  expect steps_under(:writes_whole_total, "2.7 + 1.5")
    == ["Line up the points: 2.7 + 1.5", "! Tenths: 7 + 5 = 12, write all of it", "Ones: 2 + 1 = 3"]
}

test "a slip that gets no chance changes nothing" {
  expect written_under(each(:forgets_carry, :lines_up_on_left), "41 + 38") == "79"
  for (slip, asked) in [
    (Slip.leaves_out_row_zeros, "47 × 6"),
    (Slip.multiplies_by_columns, "7 × 6"),
    (Slip.keeps_decimal_places, "0.3 × 2"),
    (Slip.ignores_point, "4.5 ÷ 1.5"),
    (Slip.keeps_old_tops, "1/5 + 2/5"),
    (Slip.keeps_larger_bottom, "3/4 - 1/4"),
    (Slip.keeps_shared_bottom, "2/5 × 3/7"),
    (Slip.scales_top_and_bottom, "2/5 × 3/7"),
  ] {
    expect steps_under(slip, asked) == correct_steps(asked)
  }
}

test "a forgotten carry is marked where it happens" {
  expect steps_under(:forgets_carry, "47 + 38")
    == ["Line up the ones: 47 + 38", "! Ones: 7 + 8 = 15, write 5, drop 1", "Tens: 4 + 3 = 7"]
}

test "slips in subtraction" {
  expect written_under(:smaller_from_larger, "52 - 38") == "26"
  expect written_under(:smaller_from_larger, "5 - 1.25") == "4.25"
  expect written_under(:zero_if_too_small, "52 - 38") == "20"
  expect written_under(:zero_minus_digit, "620 - 158") == "478"
  expect written_under(:zero_minus_digit, "52 - 38") == "14"
  expect written_under(:borrows_for_free, "503 - 127") == "486"
  expect written_under(:borrows_past_zero, "503 - 127") == "286"
  expect written_under(:borrows_from_zero, "503 - 127") == "476"
  expect written_under(:lines_up_on_left, "345 - 27") == "75"
}

test "a slip that leaves the pupil stuck gives no answer" {
  expect written_under(:borrows_past_zero, "100 - 11") is none
  expect written_under(:lines_up_on_left, "345 - 87") is none
}

test "a borrow says which digits change" {
  expect steps_under(:borrows_past_zero, "503 - 127")[1..] == [
    "! Ones: 13 − 7 = 6, the 50 becomes 40",
    "Tens: 10 − 2 = 8, the 4 becomes 3",
    "Hundreds: 3 − 1 = 2",
  ]
}

test "slips in multiplication" {
  expect written_under(:product_forgets_carry, each("47 × 6", "6 × 47")) == "242"
  expect written_under(:adds_carry_first, "47 × 6") == "482"
  expect written_under(:writes_whole_products, "47 × 6") == "2442"
  expect written_under(:leaves_out_row_zeros, "23 × 14") == "115"
  expect written_under(:leaves_out_row_zeros, "47 × 20") == "94"
  expect written_under(:multiplies_by_columns, "23 × 14") == "32"
  expect written_under(:multiplies_by_columns, "123 × 14") is none
  expect written_under(:keeps_decimal_places, "0.3 × 0.2") == "0.6"
  expect written_under(:keeps_decimal_places, "0.3 × 2") == "0.6"
  expect written_under(:keeps_decimal_places, "3 × 2") is none
}

test "long multiplication shows each row" {
  expect steps_under(:leaves_out_row_zeros, "23 × 14") == [
    "3 × 4 = 12, write 2, carry 1",
    "2 × 4 + 1 = 9",
    "The row for 4 is 92",
    "3 × 1 = 3",
    "2 × 1 = 2",
    "! The row for 10 is 23, with no 0 put on",
    "Add the rows: 92 + 23 = 115",
  ]
}

test "slips in division" {
  expect written_under(:skips_quotient_zero, "612 ÷ 3") == "24"
  expect written_under(:skips_quotient_zero, "841 ÷ 4") == "21 r 1"
  expect written_under(:skips_quotient_zero, "3 ÷ 4") == "0 r 3"
  expect written_under(:never_carries_remainder, "72 ÷ 3") == "20"
  expect written_under(:never_carries_remainder, "138 ÷ 4") == "32"
  expect written_under(:drops_remainder, "138 ÷ 4") == "34"
  expect written_under(:remainder_as_decimal, "17 ÷ 5") == "3.2"
  expect written_under(:remainder_as_decimal, "87 ÷ 25") == "3.12"
}

test "a missed zero still passes its remainder on" {
  expect steps_under(:skips_quotient_zero, "612 ÷ 3")
    == ["6 ÷ 3 = 2, write 2", "! 1 ÷ 3 = 0 r 1, write nothing", "12 ÷ 3 = 4, write 4"]
}

test "slips in adding and subtracting fractions" {
  expect written_under(:adds_bottoms, "1/2 + 1/3") == "2/5"
  expect written_under(:adds_bottoms, "1/2 - 1/3") is none
  expect written_under(:subtracts_bottoms, "5/6 - 1/4") == "4/2"
  expect written_under(:subtracts_bottoms, "1/2 - 2/5") == "1/3"
  expect written_under(:subtracts_bottoms, "3/5 - 1/5") == "2/0"
  expect written_under(:keeps_old_tops, "1/4 + 1/6") == "2/12"
  expect written_under(:keeps_larger_bottom, "1/4 + 1/6") == "2/6"
  expect written_under(:multiplies_bottoms_only, "1/4 + 1/6") == "2/24"
  expect steps_under(:adds_bottoms, "1/2 + 1/3") == ["! Bottoms: 2 + 3 = 5", "Tops: 1 + 1 = 2"]
}

test "slips in multiplying and dividing fractions" {
  expect written_under(:keeps_shared_bottom, "2/5 × 3/5") == "6/5"
  expect written_under(:keeps_shared_bottom, "2/5 × 3/7") == "6/35"
  expect written_under(:cross_multiplies, "2/5 × 3/7") == "14/15"
  expect written_under(:scales_top_and_bottom, each("3 × 2/5", "2/5 × 3")) == "6/15"
  expect written_under(:forgets_to_flip, "2/5 ÷ 3/7") == "6/35"
  expect written_under(:flips_first, "2/5 ÷ 3/7") == "15/14"
  expect written_under(:flips_both, "2/5 ÷ 3/7") == "35/6"
  expect written_under(each(:flips_first, :flips_both), "0/5 ÷ 3/7") is none
}

test "slips with a decimal point" {
  expect written_under(:ignores_point, "2.5 + 1.25") == "1.50"
  expect written_under(:ignores_point, "4.75 - 2") == "4.73"
  expect written_under(:ignores_point, "4.5 ÷ 2") == "22.5"
  expect written_under(:ignores_point, each("25 + 125", "5 - 1.25")) is none
  expect written_under(:splits_at_point, "2.7 + 1.5") == "3.12"
  expect written_under(:splits_at_point, "2.5 + 1.25") == "3.30"
  expect written_under(:splits_at_point, "2.05 + 1.03") == "3.08"
  expect written_under(:splits_at_point, "4.75 - 1.5") == "3.70"
  expect written_under(:splits_at_point, "2.3 × 1.2") == "2.6"
  expect written_under(:splits_at_point, "4.2 - 1.5") is none
}

test "each side of the point is worked apart beside a whole number" {
  expect written_under(:splits_at_point, each("2.5 × 3", "3 × 2.5")) == "6.15"
  expect written_under(:splits_at_point, "4 × 1.25") == "4.100"
  expect written_under(:splits_at_point, "2.05 × 3") == "6.15"
  expect written_under(:splits_at_point, "3 × 2.01") == "6.03"
  expect written_under(:splits_at_point, each("2.5 + 3", "3 + 2.5")) == "5.5"
  expect written_under(:splits_at_point, "5.03 - 2") == "3.03"
  expect written_under(:splits_at_point, "5 - 2.00") == "3.00"
  expect written_under(:splits_at_point, each("5 - 2.3", "4.5 ÷ 2", "9 ÷ 1.5", "25 × 3")) is none
  expect written_under(:splits_at_point, "99999999.9 × 99999999") == "9999999800000001.899999991"
  expect steps_under(:splits_at_point, "2.5 × 3") == [
    "! Treat each side of the point as its own sum",
    "After the point: 5 × 3 = 15",
    "Before the point: 2 × 3 = 6",
  ]
}

test "an ignored point is never put back in a product" {
  expect written_under(:ignores_point, "0.3 × 0.2") == "6"
  expect written_under(:ignores_point, each("2.5 × 3", "3 × 2.5")) == "75"
  expect written_under(:ignores_point, "25 × 3") is none
  expect steps_under(:ignores_point, "0.3 × 0.2")
    == ["Leave out the points: 3 × 2", "3 × 2 = 6", "! Put no point back"]
}

test "slips with the sign" {
  expect written_under(:adds_instead, each("52 - 38", "52 × 38")) == "90"
  expect written_under(:subtracts_instead, each("12 + 4", "12 ÷ 4")) == "8"
  expect written_under(:subtracts_instead, "4 + 12") is none
  expect written_under(:multiplies_instead, "1/2 + 1/3") == "1/6"
}

fn correct_steps(asked: Str) -> List<Text> { lines(correct_working(Sum.read(asked))) }

test "the correct working reads as it's taught" {
  expect correct_steps("2.5 + 1.75") == [
    "Line up the points: 2.50 + 1.75",
    "Hundredths: 0 + 5 = 5",
    "Tenths: 5 + 7 = 12, write 2, carry 1",
    "Ones: 2 + 1 + 1 = 4",
  ]
  expect correct_steps("503 - 127")[1] == "Ones: 13 − 7 = 6, the 50 becomes 49"
  expect correct_steps("3/4 + 5/6") == [
    "The common bottom is 12",
    "3/4 = 9/12 and 5/6 = 10/12",
    "Tops: 9 + 10 = 19",
    "Simplify: 19/12 = 1 7/12",
  ]
  expect correct_steps("4.5 ÷ 2") == ["Move both points 1 place: 45 ÷ 20", "45 ÷ 20 = 2.25"]
}

fn has_worth(answer: Answer, worth: Worth) -> Bool {
  (top, bottom) = worth
  value = answer.value else return bottom == 0 and answer.text == "{top}/0"
  bottom > 0 and value.top * bottom == top * value.bottom
}

// What has to hold of every question's working, whether it's correct or has a slip.
fn check_workings(operands: Operands) {
  for operation in Operation.all {
    sum = Sum(operation, operands) catch _ { continue }
    correct = correct_working(sum)
    expect sum.is_answered_by(correct.answer)
    expect correct.steps.all(step => not step.is_mistake and step_sums.are_true(step.text))
    expect replay.answer(operation, operands, correct.steps) == correct.answer.text

    for slip in Slip.all {
      (worked, modeled) = (carry_out(slip, sum), slip_model.answer(slip, operation, operands))
      expect (slip, worked is none) == (slip, modeled is none)
      (some(working), some(worth)) = (worked, modeled) else continue
      expect has_worth(working.answer, worth)
      expect working.steps.all(step => step_sums.are_true(step.text))
      expect replay.answer(operation, operands, working.steps) == working.answer.text

      // A wrong answer has a step to blame, and is recognized when a pupil texts it.
      expect sum.is_answered_by(working.answer) or working.steps.any(step => step.is_mistake)
      found = texting.read_answer(working.answer.text, sum)
      is_too_long_to_text = slip is :splits_at_point and worth.0 > Int.max_value()
      expect (found is none) == is_too_long_to_text
      texted = found else continue
      expect texted.equals(working.answer)
      expect sum.is_answered_by(texted) or diagnose(sum, texted).slips.has(slip)
    }
  }
}

fn whole(digits: Digits) -> Numeral { Numeral { digits, places: 0 } }

test "the working holds for any question" (operands: Operands) { check_workings(operands) }

test "the working holds for any whole numbers" (left: Digits, right: Digits) {
  check_workings(:numerals(whole(left), whole(right)))
}

type FewPlaces = Int where 0 <= it <= 3

test "the working holds for everyday decimals" (left: (u16, FewPlaces), right: (u16, FewPlaces)) {
  check_workings(
    :numerals(
      Numeral { digits: left.0, places: left.1 },
      Numeral { digits: right.0, places: right.1 },
    )
  )
}

test "the working holds for every two small whole numbers" {
  for left in 0..=120 {
    for right in 0..=25 { check_workings(:numerals(whole(left), whole(right))) }
  }
}

// Zeros, runs of carries and borrows, and numbers of unequal length are where a slip can go astray.
fn awkward_numbers(longest: Size) -> List<Digits> {
  var numbers: List<Digits> = [0]
  for _ in 0..longest {
    numbers = numbers.flat_map(front => [0, 1, 9].map(last => Digits(front * 10 + last)))
  }

  numbers
}

test "the working holds for every two short numbers of zeros, ones and nines" {
  for left in awkward_numbers(4) {
    for right in awkward_numbers(3) { check_workings(:numerals(whole(left), whole(right))) }
  }
}

test "the working holds for short decimals of zeros, ones and nines" {
  (upper, lower) = (each(0..=3), each(1..=2))
  for first in awkward_numbers(3) {
    for second in awkward_numbers(2) {
      (left, right) =
        (Numeral { digits: first, places: upper }, Numeral { digits: second, places: lower })
      check_workings(:numerals(left, right))
      check_workings(:numerals(right, left))
    }
  }
}

type Digit = Int where 0 <= it <= 9
type Figures = List<Digit> where it.size <= 9

fn spelled(figures: Figures) -> Numeral {
  var digits = 0
  for figure in figures { digits = digits * 10 + figure }
  whole(digits)
}

test "the working holds for numbers that are drawn a digit at a time" (
  left: Figures,
  right: Figures,
) {
  check_workings(:numerals(spelled(left), spelled(right)))
}

test "the working holds for every two small fractions" {
  fractions = List.filled_by(36, at => Fraction { top: at % 6, bottom: at / 6 + 1 })
  for left in fractions {
    for right in fractions { check_workings(:fractions(left, right)) }
  }
}

test "the working holds for the longest decimal beside the longest whole number" {
  places = each(1..=8)
  long = Numeral { digits: 999_999_999, places }
  check_workings(:numerals(long, whole(10.pow(9 - places) - 1)))
  check_workings(:numerals(whole(10.pow(9 - places) - 1), long))
}

test "the working holds for the longest numbers" {
  edges: List<Bottom> = [1, 9, 100_000_000, 536_870_912, 999_999_998, 999_999_999]
  for left in edges {
    for right in edges {
      check_workings(
        :fractions(
          Fraction { top: left, bottom: right },
          Fraction { top: 999_999_999, bottom: left },
        )
      )
      for (upper, lower) in [(0, 0), (1, 1), (8, 8), (0, 8), (8, 0)] {
        check_workings(
          :numerals(
            Numeral { digits: left, places: upper },
            Numeral { digits: right, places: lower },
          )
        )
      }
    }
  }
}
