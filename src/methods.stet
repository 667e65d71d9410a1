// Works a question, correctly or with a slip, by the written method for its kind of numbers.
import ./methods/addition
import ./methods/decimals
import ./methods/division
import ./methods/fractions
import ./methods/multiplication
import ./methods/subtraction
import ./question { Operation, Question, is_answer_to }
import ./slip { Slip }
import ./working { Working, is_faultless, mistake }

pub spec fn reaches_right_answer(working: Working, question: Question) -> Bool {
  is_answer_to(working.answer, question.operation, question.operands)
}

pub fn correct_working(question: Question) -> Working {
  claim is_faultless(result.steps) and reaches_right_answer(result, question)

  match question.operands {
    :fractions(left, right) => fractions.correct(left, question.operation, right)
    :numerals(left, right) => match (question.operation, question.divisor()) {
      (:add, _) => addition.correct(left, right)
      (:subtract, _) => subtraction.correct(left, right)
      (:multiply, _) => multiplication.correct(left, right)
      (:divide, some(divisor)) => division.correct(left.digits, divisor)
      (:divide, none) => decimals.correct_quotient(left, right)
    }
  }
}

// Returns none if the slip can't be made on this kind of question. If it can, but these numbers
// give it no chance, as when there's nothing to carry, the working is a correct one.
pub fn carry_out(slip: Slip, question: Question) -> Working? {
  // A slip changes the answer only by a step that's marked as its mistake.
  claim if result is some(working) and is_faultless(working.steps) {
    reaches_right_answer(working, question)
  }

  if misread_sign(slip, question.operation) is some(operation) {
    // Misreading 2 + 5 as 2 − 5 leaves a question that the pupil can't work.
    misread = Question(operation, question.operands) catch _ { return none }
    return correct_working(misread)
      .after(mistake("Read {question.operation.sign} as {operation.sign}"))
  }

  match question.operands {
    :fractions(left, right) => fractions.mistaken(slip, left, question.operation, right)
    :numerals(left, right) if slip is :splits_at_point =>
      decimals.each_side_apart(left, question.operation, right)
    :numerals(left, right) => match (question.operation, question.divisor()) {
      (:add, _) => addition.mistaken(slip, left, right)
      (:subtract, _) => subtraction.mistaken(slip, left, right)
      (:multiply, _) => multiplication.mistaken(slip, left, right)
      (:divide, some(divisor)) => division.mistaken(slip, left.digits, divisor)
      (:divide, none) => decimals.mistaken_quotient(slip, left, right)
    }
  }
}

table misread_sign(slip: Slip, asked: Operation) -> Operation? {
  :adds_instead       | :subtract or :multiply => :add
  :subtracts_instead  | :add or :divide        => :subtract
  :multiplies_instead | :add                   => :multiply
  _                   | _                      => none
}
