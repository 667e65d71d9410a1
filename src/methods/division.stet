// Short division of whole numbers, from the left.
import /src/answer { Answer, Natural, Positive, is_worth }
import /src/slip { Slip }
import /src/working { Step, Working, is_faultless, mistake, step }
import ./columns { digit, from_column, length }

pub fn correct(dividend: Natural, divisor: Positive) -> Working {
  claim is_faultless(result.steps) and is_worth(result.answer, dividend, divisor)

  divide(dividend, divisor, none)
}

pub fn mistaken(slip: Slip, dividend: Natural, divisor: Positive) -> Working? {
  claim if result is some(working) and is_faultless(working.steps) {
    is_worth(working.answer, dividend, divisor)
  }

  match slip {
    :skips_quotient_zero | :drops_remainder | :remainder_as_decimal =>
      divide(dividend, divisor, slip)
    :never_carries_remainder if divisor < 10 => divide(dividend, divisor, slip)
    else => none
  }
}

fn divide(dividend: Natural, divisor: Positive, slip: Slip?) -> Working {
  claim if slip is none { is_faultless(result.steps) }
  claim if is_faultless(result.steps) { is_worth(result.answer, dividend, divisor) }

  var steps = List<Step>(), quotient = 0, left_over = 0
  for column in reverse 0..length(dividend) {
    invariant quotient >= 0 and 0 <= left_over < divisor
    invariant if is_faultless(steps) {
      quotient * divisor + left_over == from_column(dividend, column)
    }

    part = left_over * 10 + digit(dividend, column)
    times = part / divisor
    left_over = part % divisor

    // Leading digits are gathered until the divisor goes into them.
    if quotient == 0 and times == 0 and column > 0 { continue }

    sum = "{part} ÷ {divisor} = {times}{if left_over > 0 { " r {left_over}" } else { "" }}"
    if slip == :skips_quotient_zero and times == 0 and quotient > 0 {
      steps.push(mistake("{sum}, write nothing"))
      continue
    }

    quotient = quotient * 10 + times
    if slip == :never_carries_remainder and left_over > 0 {
      steps.push(mistake("{sum}, write {times}, drop the {left_over}"))
      left_over = 0
    } else if left_over > 0 and column > 0 {
      steps.push(step("{sum}, write {times}, carry {left_over}"))
    } else {
      steps.push(step("{sum}, write {times}"))
    }
  }

  if left_over == 0 { return Working { steps, answer: Answer.whole(quotient) } }
  (answer, said) = write_remainder(quotient, left_over, divisor, slip)
  steps.push(said)
  Working { steps, answer }
}

fn write_remainder(
  quotient: Natural,
  remainder: Natural,
  divisor: Positive,
  slip: Slip?,
) -> (Answer, Step) {
  match slip {
    some(:drops_remainder) =>
      (Answer.whole(quotient), mistake("Leave out the remainder, {remainder}"))
    some(:remainder_as_decimal) => (
      Answer.decimal(columns.written_leftward([remainder, quotient]), length(remainder)),
      mistake("Put the remainder, {remainder}, after a point"),
    )
    else => (
      Answer.with_remainder(quotient, remainder, divisor) else panic("it's at most the dividend"),
      step("The remainder is {remainder}"),
    )
  }
}
