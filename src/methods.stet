// Works a question with a slip, by the written method for its kind of numbers.
import ./methods/addition
import ./methods/decimals
import ./methods/division
import ./methods/fractions
import ./methods/multiplication
import ./methods/subtraction
import ./question { Question }
import ./slip { Slip }
import ./working { Working }

// Returns none if the slip can't be made on this kind of question. If it can, but these numbers
// give it no chance, as when there's nothing to carry, the working is a correct one.
pub fn carry_out(slip: Slip, question: Question) -> Working? {
  match question.operands {
    :fractions(left, right) => fractions.mistaken(slip, left, question.operation, right)
    :numerals(left, right) if slip is :splits_at_point =>
      decimals.each_side_apart(left, question.operation, right)
    :numerals(left, right) => match (question.operation, question.divisor()) {
      (:add, _) => addition.mistaken(slip, left, right)
      (:subtract, _) => subtraction.mistaken(slip, left, right)
      (:multiply, _) => multiplication.mistaken(slip, left, right)
      (:divide, some(divisor)) => division.mistaken(slip, left.digits, divisor)
      (:divide, none) => decimals.mistaken_quotient(slip, left, right)
    }
  }
}
