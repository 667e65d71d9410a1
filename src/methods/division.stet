// Short division of whole numbers, from the left.
import /src/answer { Answer, Natural, Positive }
import /src/slip { Slip }
import /src/working { Step, Working, mistake, step }
import ./columns { digit, length }

pub fn correct(dividend: Natural, divisor: Positive) -> Working { divide(dividend, divisor, none) }

pub fn mistaken(slip: Slip, dividend: Natural, divisor: Positive) -> Working? {
  match slip {
    :skips_quotient_zero | :drops_remainder | :remainder_as_decimal =>
      divide(dividend, divisor, slip)
    :never_carries_remainder if divisor < 10 => divide(dividend, divisor, slip)
    else => none
  }
}

fn divide(dividend: Natural, divisor: Positive, slip: Slip?) -> Working {
  var steps = List<Step>(), quotient = 0, left_over = 0
  for column in reverse 0..length(dividend) {
    part = left_over * 10 + digit(dividend, column)
    times = part / divisor
    left_over = part % divisor

    // Leading digits are gathered until the divisor goes into them.
    if quotient == 0 and times == 0 and column > 0 { continue }

    sum = "{part} ÷ {divisor} = {times}{if left_over > 0 { " r {left_over}" } else { "" }}"
    if slip == :skips_quotient_zero and times == 0 and quotient > 0 {
      steps.push(mistake("{sum}, write nothing"))
      continue
    }

    quotient = quotient * 10 + times
    if slip == :never_carries_remainder and left_over > 0 {
      steps.push(mistake("{sum}, write {times}, drop the {left_over}"))
      left_over = 0
    } else if left_over > 0 and column > 0 {
      steps.push(step("{sum}, write {times}, carry {left_over}"))
    } else {
      steps.push(step("{sum}, write {times}"))
    }
  }

  if left_over == 0 { return Working { steps, answer: Answer.whole(quotient) } }
  (answer, said) = write_remainder(quotient, left_over, divisor, slip)
  steps.push(said)
  Working { steps, answer }
}

fn write_remainder(
  quotient: Natural,
  remainder: Natural,
  divisor: Positive,
  slip: Slip?,
) -> (Answer, Step) {
  match slip {
    some(:drops_remainder) =>
      (Answer.whole(quotient), mistake("Leave out the remainder, {remainder}"))
    some(:remainder_as_decimal) => (
      Answer.decimal(columns.written_leftward([remainder, quotient]), length(remainder)),
      mistake("Put the remainder, {remainder}, after a point"),
    )
    else => (
      Answer.with_remainder(quotient, remainder, divisor) else panic("it's at most the dividend"),
      step("The remainder is {remainder}"),
    )
  }
}
