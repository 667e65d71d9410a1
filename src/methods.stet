// Works a question with a slip, by the written method for its kind of numbers.
import ./methods/addition
import ./methods/division
import ./methods/fractions
import ./methods/multiplication
import ./methods/subtraction
import ./question { Question }
import ./slip { Slip }
import ./working { Working }

// Returns none if the slip can't be made on this kind of question. If it can, but these numbers
// give it no chance, as when there's nothing to carry, the working is a correct one.
pub fn carry_out(slip: Slip, question: Question) -> Working? {
  match (question.operands, question.operation) {
    (:numerals(left, right), :add) => addition.mistaken(slip, left, right)
    (:numerals(left, right), :subtract) => subtraction.mistaken(slip, left, right)
    (:numerals(left, right), :multiply) => multiplication.mistaken(slip, left, right)
    (:numerals(left, _), :divide) => division.mistaken(slip, left.digits, try question.divisor())
    (:fractions(left, right), operation) => fractions.mistaken(slip, left, operation, right)
  }
}
