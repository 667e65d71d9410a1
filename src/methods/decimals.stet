// What's particular to decimals: dividing them, and treating the two sides of a point as two sums.
import /src/answer { Answer, Natural, Positive, is_worth }
import /src/slip { Slip }
import /src/sum { Numeral, Operation, is_answer_to, line_up }
import /src/working { Working, is_faultless, mistake, step }
import ./columns { length }
import ./fractions

pub fn correct_quotient(left: Numeral, right: Numeral) -> Working {
  claim is_faultless(result.steps) and is_answer_to(result.answer, :divide, :numerals(left, right))

  (dividend, divisor, places) = line_up(left, right)
  move = "Move both points {places.with_noun("place", "places")}: {dividend} ÷ {divisor}"
  divide_exactly(dividend, divisor).after(step(move))
}

pub fn mistaken_quotient(slip: Slip, left: Numeral, right: Numeral) -> Working? {
  if slip is not :ignores_point { return none }
  if left.places == right.places { return correct_quotient(left, right) }
  divide_exactly(left.digits, right.digits)
    .after(mistake("Drop the points: {left.digits} ÷ {right.digits}"))
}

// The answer is a decimal if nine places hold it exactly, and otherwise a fraction.
fn divide_exactly(dividend: Natural, divisor: Positive) -> Working {
  claim is_faultless(result.steps) and is_worth(result.answer, dividend, divisor)

  var answer = fractions.lowest_terms(dividend, divisor)
  for places in 0..=9 {
    scaled = dividend * 10.pow(places)
    if scaled % divisor == 0 {
      answer = Answer.decimal(scaled / divisor, places)
      break
    }
  }

  Working { steps: [step("{dividend} ÷ {divisor} = {answer.text}")], answer }
}

pub fn each_side_apart(left: Numeral, operation: Operation, right: Numeral) -> Working? {
  if left.places == 0 and right.places == 0 { return none }
  (left_whole, left_part) = sides_in(left, operation)
  (right_whole, right_part) = sides_in(right, operation)
  whole = try apply(left_whole, operation, right_whole)
  part = try apply(left_part, operation, right_part)

  // Zeros straight after the point are kept, so 2.05 + 1.03 and 3 × 2.01 come out right.
  fewest = min(left.places, right.places)
  places = max(length(part), if fewest > 0 { fewest } else { max(left.places, right.places) })
  Working {
    steps: [
      mistake("Treat each side of the point as its own sum"),
      step("After the point: {left_part} {operation.sign} {right_part} = {part}"),
      step("Before the point: {left_whole} {operation.sign} {right_whole} = {whole}"),
    ],
    answer: Answer.of_sides(whole, part, places),
  }
}

// A whole number multiplies both sides of the point. Otherwise it has 0 after its own.
fn sides_in(number: Numeral, operation: Operation) -> (Natural, Natural) {
  if number.places == 0 and operation is :multiply { return (number.digits, number.digits) }
  number.sides()
}

fn apply(first: Natural, operation: Operation, second: Natural) -> Natural? {
  match operation {
    :add => first + second
    :subtract => Natural.of(first - second)
    :multiply => first * second
    :divide => none
  }
}
