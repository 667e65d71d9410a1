// Works a sum, correctly or with a slip, by the written method for its kind of numbers.
import ./answer { Answer }
import ./methods/addition
import ./methods/decimals
import ./methods/division
import ./methods/fractions
import ./methods/multiplication
import ./methods/subtraction
import ./slip { Slip }
import ./sum { Operation, Sum, is_answer_to }
import ./working { Working, is_faultless, mistake }

pub spec fn reaches_right_answer(working: Working, sum: Sum) -> Bool {
  is_answer_to(working.answer, sum.operation, sum.operands)
}

pub fn correct_working(sum: Sum) -> Working {
  claim is_faultless(result.steps) and reaches_right_answer(result, sum)

  match sum.operands {
    :fractions(left, right) => fractions.correct(left, sum.operation, right)
    :numerals(left, right) => match (sum.operation, sum.divisor()) {
      (:add, _) => addition.correct(left, right)
      (:subtract, _) => subtraction.correct(left, right)
      (:multiply, _) => multiplication.correct(left, right)
      (:divide, some(divisor)) => division.correct(left.digits, divisor)
      (:divide, none) => decimals.correct_quotient(left, right)
    }
  }
}

// Returns none if the slip can't be made on this kind of sum. If it can, but these numbers
// give it no chance, as when there's nothing to carry, the working is a correct one.
pub fn carry_out(slip: Slip, sum: Sum) -> Working? {
  // A slip changes the answer only by a step that's marked as its mistake.
  claim if result is some(working) and is_faultless(working.steps) {
    reaches_right_answer(working, sum)
  }

  if misread_sign(slip, sum.operation) is some(operation) {
    // Misreading 2 + 5 as 2 − 5 leaves a sum that the pupil can't work.
    misread = Sum(operation, sum.operands) catch _ { return none }
    return correct_working(misread).after(mistake("Read {sum.operation.sign} as {operation.sign}"))
  }

  match sum.operands {
    :fractions(left, right) => fractions.mistaken(slip, left, sum.operation, right)
    :numerals(left, right) if slip is :splits_at_point =>
      decimals.each_side_apart(left, sum.operation, right)
    :numerals(left, right) => match (sum.operation, sum.divisor()) {
      (:add, _) => addition.mistaken(slip, left, right)
      (:subtract, _) => subtraction.mistaken(slip, left, right)
      (:multiply, _) => multiplication.mistaken(slip, left, right)
      (:divide, some(divisor)) => division.mistaken(slip, left.digits, divisor)
      (:divide, none) => decimals.mistaken_quotient(slip, left, right)
    }
  }
}

// Returns none if the slip can't be made on this sum.
pub fn answer_under(slip: Slip, sum: Sum) -> Answer? { carry_out(slip, sum)?.answer }

table misread_sign(slip: Slip, asked: Operation) -> Operation? {
  :adds_instead       | :subtract or :multiply => :add
  :subtracts_instead  | :add or :divide        => :subtract
  :multiplies_instead | :add                   => :multiply
  _                   | _                      => none
}
