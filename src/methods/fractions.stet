// The four operations on fractions. Only the correct working goes on to simplify its answer.
import /src/answer { Answer, Natural, Positive, Value, is_worth }
import /src/slip { Slip }
import /src/sum { Bottom, Fraction, Operation, is_answer_to, is_result }
import /src/working { Step, Working, is_faultless, mistake, step }

pub fn correct(left: Fraction, operation: Operation, right: Fraction) -> Working {
  proved require operation is not :subtract or left.top * right.bottom >= right.top * left.bottom
  claim is_faultless(result.steps)
    and is_answer_to(result.answer, operation, :fractions(left, right))

  simplified(match operation {
    :add | :subtract => over_common_bottom(left, operation, right)
    :multiply => multiply_across(left, right)
    :divide => {
      turned = flipped(right) else panic("a question never divides by zero")
      multiply_across(left, turned).after(step("Flip the second: {product_text(left, turned)}"))
    }
  })
}

pub fn mistaken(slip: Slip, left: Fraction, operation: Operation, right: Fraction) -> Working? {
  proved require operation is not :subtract or left.top * right.bottom >= right.top * left.bottom
  claim if result is some(working) and is_faultless(working.steps) {
    is_answer_to(working.answer, operation, :fractions(left, right))
  }

  if has_no_chance(slip, left, operation, right) { return correct(left, operation, right) }
  match operation {
    :add | :subtract => mistaken_sum(slip, left, operation, right)
    :multiply => mistaken_product(slip, left, right)
    :divide => mistaken_quotient(slip, left, right)
  }
}

// The slip is for this operation, but these numbers don't have what it goes wrong on.
fn has_no_chance(slip: Slip, left: Fraction, operation: Operation, right: Fraction) -> Bool {
  match (slip, operation) {
    (:keeps_larger_bottom | :keeps_old_tops, :add | :subtract) => left.bottom == right.bottom
    (:keeps_shared_bottom, :multiply) => left.bottom != right.bottom
    (:scales_top_and_bottom, :multiply) => left.bottom != 1 and right.bottom != 1
    else => false
  }
}

fn over_common_bottom(left: Fraction, operation: Operation, right: Fraction) -> Working {
  proved require operation is :add
    or operation is :subtract and left.top * right.bottom >= right.top * left.bottom
  claim is_faultless(result.steps)
    and is_answer_to(result.answer, operation, :fractions(left, right))

  bottom = common_bottom(left, right)
  (first, second) = (left.top * (bottom / left.bottom), right.top * (bottom / right.bottom))

  // Rewriting the two fractions changes neither their sum nor their difference.
  proof rewritten_alike(left, right, first, second, bottom)

  var steps: List<Step> = [step("The common bottom is {bottom}")]
  if left.bottom != right.bottom {
    steps.push(step("{text(left)} = {first}/{bottom} and {text(right)} = {second}/{bottom}"))
  }

  (top, sum) = combine(first, operation, second)
  prove top == if operation is :add { first + second } else { first - second }
  steps.push(step("Tops: {sum}"))
  Working { steps, answer: Answer.fraction(top, bottom) }
}

// Over a common bottom, two fractions keep their sum, their difference and their order.
proof fn rewritten_alike(left: Fraction, right: Fraction, first: Int, second: Int, bottom: Int) {
  require bottom > 0,
    first * left.bottom == left.top * bottom,
    second * right.bottom == right.top * bottom

  spec (one, other, both) =
    (left.top * right.bottom, right.top * left.bottom, left.bottom * right.bottom)
  claim (first + second) * both == (one + other) * bottom
  claim (first - second) * both == (one - other) * bottom
  claim if one >= other { first >= second }
}

// Each of these slips finds a bottom in its own way, and then uses the tops as they stand.
fn mistaken_sum(slip: Slip, left: Fraction, operation: Operation, right: Fraction) -> Working? {
  (first, second) = (left.bottom, right.bottom)
  (bottom, lead_up): (Natural, List<Step>) = match (slip, operation) {
    (:adds_bottoms, :add) | (:subtracts_bottoms, :subtract) => {
      (combined, sum) = combine(first, operation, second)
      (combined, [mistake("Bottoms: {sum}")])
    }
    (:multiplies_bottoms_only, _) =>
      (first * second, [mistake("Bottoms: {first} × {second} = {first * second}")])
    (:keeps_larger_bottom, _) =>
      (max(first, second), [mistake("Keep the larger bottom, {max(first, second)}")])
    (:keeps_old_tops, _) => {
      common = common_bottom(left, right)
      (
        common,
        [
          step("The common bottom is {common}"),
          mistake("Leave the tops as {left.top} and {right.top}"),
        ],
      )
    }
    else => return none
  }

  (top, tops) = combine(left.top, operation, right.top)
  Working { steps: lead_up + [step("Tops: {tops}")], answer: Answer.fraction(top, bottom) }
}

// Pupils at this stage know no negative numbers, so they take the smaller from the larger.
fn combine(first: Natural, operation: Operation, second: Natural) -> (Natural, Text) {
  if operation is :add {
    return (first + second, "{first} + {second} = {first + second}")
  }

  (larger, smaller) = (max(first, second), min(first, second))
  (larger - smaller, "{larger} − {smaller} = {larger - smaller}")
}

fn common_bottom(left: Fraction, right: Fraction) -> Positive {
  claim result % left.bottom == 0 and result % right.bottom == 0

  left.bottom / left.bottom.gcd(right.bottom) * right.bottom
}

fn multiply_across(left: Fraction, right: Fraction) -> Working {
  (top, bottom) = (left.top * right.top, left.bottom * right.bottom)
  Working {
    steps: [
      step("Tops: {left.top} × {right.top} = {top}"),
      step("Bottoms: {left.bottom} × {right.bottom} = {bottom}"),
    ],
    answer: Answer.fraction(top, bottom),
  }
}

fn mistaken_product(slip: Slip, left: Fraction, right: Fraction) -> Working? {
  match slip {
    :keeps_shared_bottom => {
      top = left.top * right.top
      Working {
        steps: [
          step("Tops: {left.top} × {right.top} = {top}"),
          mistake("Keep the bottom, {left.bottom}"),
        ],
        answer: Answer.fraction(top, left.bottom),
      }
    }
    :cross_multiplies => multiply_as("Multiply crosswise", left, try flipped(right))
    :scales_top_and_bottom if left.bottom == 1 =>
      multiply_as("Use it above and below", try over_itself(left), right)
    :scales_top_and_bottom => multiply_as("Use it above and below", left, try over_itself(right))
    else => none
  }
}

fn mistaken_quotient(slip: Slip, left: Fraction, right: Fraction) -> Working? {
  match slip {
    :forgets_to_flip => multiply_as("Flip nothing", left, right)
    :flips_first => multiply_as("Flip the first", try flipped(left), right)
    :flips_both => multiply_as("Flip both", try flipped(left), try flipped(right))
    else => none
  }
}

// The working of a slip that comes down to multiplying the wrong two fractions.
fn multiply_as(wrong_move: Str, left: Fraction, right: Fraction) -> Working {
  multiply_across(left, right).after(mistake("{wrong_move}: {product_text(left, right)}"))
}

fn flipped(fraction: Fraction) -> Fraction? {
  Fraction { top: fraction.bottom, bottom: try Bottom.of(fraction.top) }
}

fn over_itself(whole: Fraction) -> Fraction? {
  Fraction { ..whole, bottom: try Bottom.of(whole.top) }
}

fn simplified(take working: Working) -> Working {
  claim if is_faultless((old working).steps) { is_faultless(result.steps) }
  claim (old working).answer.value is some(before)
    and is_worth(result.answer, before.top, before.bottom)

  value = working.answer.value else panic("the correct method never gives a bottom of 0")
  simplest = lowest_terms(Natural(value.top), value.bottom)
  if simplest != working.answer {
    working.steps.push(step("Simplify: {working.answer.text} = {simplest.text}"))
    working.answer = simplest
  }

  working
}

pub fn lowest_terms(top: Natural, bottom: Positive) -> Answer {
  claim is_worth(result, top, bottom)

  if top % bottom == 0 { return Answer.whole(top / bottom) }
  factor = top.gcd(bottom)
  if top < bottom { return Answer.fraction(top / factor, bottom / factor) }
  Answer.mixed(top / bottom, top % bottom / factor, bottom / factor)
    else panic("it's at most the top")
}

fn text(fraction: Fraction) -> Text { "{fraction.top}/{fraction.bottom}" }

fn product_text(left: Fraction, right: Fraction) -> Text { "{text(left)} × {text(right)}" }
