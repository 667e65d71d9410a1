// Long multiplication. Decimals are multiplied as whole numbers, and the point is put in last.
import /src/answer { Answer, Natural }
import /src/slip { Slip }
import /src/sum { Numeral, is_answer_to }
import /src/working { Step, Working, is_faultless, mistake, step }
import ./columns { digit, from_column, length }

pub fn correct(left: Numeral, right: Numeral) -> Working {
  claim is_faultless(result.steps)
    and is_answer_to(result.answer, :multiply, :numerals(left, right))

  multiply(left, right, none)
}

pub fn mistaken(slip: Slip, left: Numeral, right: Numeral) -> Working? {
  claim if result is some(working) and is_faultless(working.steps) {
    is_answer_to(working.answer, :multiply, :numerals(left, right))
  }

  (upper, lower) = longer_first(left, right)
  applies = match slip {
    :product_forgets_carry | :adds_carry_first | :leaves_out_row_zeros => true
    :writes_whole_products => length(lower) == 1
    :multiplies_by_columns => length(lower) == length(upper)
    :keeps_decimal_places | :ignores_point => left.places > 0 or right.places > 0
    else => false
  }

  if applies { multiply(left, right, slip) } else { none }
}

// The longer number goes on top.
fn longer_first(left: Numeral, right: Numeral) -> (Natural, Natural) {
  if length(left.digits) >= length(right.digits) { return (left.digits, right.digits) }
  (right.digits, left.digits)
}

fn multiply(left: Numeral, right: Numeral, slip: Slip?) -> Working {
  claim if slip is none { is_faultless(result.steps) }
  claim if is_faultless(result.steps) {
    is_answer_to(result.answer, :multiply, :numerals(left, right))
  }

  proof power_of_sum(10, left.places, right.places)
  (upper, lower) = longer_first(left, right)
  var steps = List<Step>(), places = left.places + right.places
  if places > 0 { steps.push(step("Leave out the points: {upper} × {lower}")) }

  product = if slip == :multiplies_by_columns and lower >= 10 {
    steps.push(mistake("Multiply each digit only by the one below it"))
    multiply_row(edit steps, upper, List.filled_by(length(upper), at => digit(lower, at)), slip)
  } else {
    add_rows(edit steps, upper, lower, slip)
  }

  if slip == :keeps_decimal_places and left.places > 0 and right.places > 0 {
    places = max(left.places, right.places)
    steps.push(mistake("Keep {places.with_noun("decimal place", "decimal places")}, as in adding"))
  } else if slip == :ignores_point {
    places = 0
    steps.push(mistake("Put no point back"))
  } else if places > 0 {
    steps.push(step("Count the decimal places: {left.places} + {right.places} = {places}"))
  }

  Working { steps, answer: Answer.decimal(product, places) }
}

// There's a row for each digit of the lower number, apart from its zeros.
fn add_rows(edit steps: List<Step>, upper: Natural, lower: Natural, slip: Slip?) -> Natural {
  claim if slip is none and is_faultless(old steps) { is_faultless(steps) }
  claim if is_faultless(steps) { is_faultless(old steps) and result == upper * lower }

  if lower < 10 {
    return multiply_row(edit steps, upper, List.filled(length(upper), lower), slip)
  }

  var rows = List<Natural>()
  for column in 0..length(lower) {
    invariant if slip is none and is_faultless(old steps) { is_faultless(steps) }
    invariant if is_faultless(steps) {
      is_faultless(old steps)
        and rows.sum() + upper * 10.power(column) * from_column(lower, column) == upper * lower
    }

    factor = digit(lower, column)
    if factor == 0 { continue }

    row = multiply_row(edit steps, upper, List.filled(length(upper), factor), slip)
    worth = 10.pow(column)
    if slip == :leaves_out_row_zeros and column > 0 {
      rows.push(row)
      steps.push(mistake("The row for {factor * worth} is {row}, with no 0 put on"))
    } else {
      rows.push(row * worth)
      steps.push(step("The row for {factor * worth} is {row * worth}"))
    }
  }

  total = rows.sum()
  if rows.size > 1 {
    steps.push(step("Add the rows: {rows.map(row => "{row}").join(" + ")} = {total}"))
  }

  total
}

// Multiplies each digit of `upper` by its column's factor, from the right.
fn multiply_row(
  edit steps: List<Step>,
  upper: Natural,
  factors: [Natural],
  slip: Slip?,
) -> Natural {
  spec has_one_factor = factors.size > 0
    and upper < 10.power(factors.size)
    and every each in factors { each == factors[0] }
  claim if slip is none and is_faultless(old steps) { is_faultless(steps) }
  claim if is_faultless(steps) { is_faultless(old steps) }
  claim if is_faultless(steps) and has_one_factor { result == upper * factors[0] }

  var written = List<Natural>(), carry = 0
  for column, factor in factors {
    invariant written.size == column and carry >= 0
    invariant if column == factors.size { carry == 0 }

    // What's written, the carry and the digits still to multiply always make up the product.
    invariant if is_faultless(steps) and has_one_factor {
      (every at in 0..min(column, factors.size - 1) { written[at] <= 9 })
        and columns.worth(written)
            + 10.power(column) * (carry + factors[0] * from_column(upper, column))
          == upper * factors[0]
    }

    (total, sum) = multiply_digit(digit(upper, column), factor, carry, slip)
    (writes, carries, said) = if total < 10 or column == factors.size - 1 {
      (total, 0, sum)
    } else {
      split_product(total, sum, slip)
    }

    proof columns.one_more_column(written, writes)
    written.push(writes)
    carry = carries
    steps.push(said)
  }

  columns.written_leftward(written)
}

fn multiply_digit(upper: Natural, factor: Natural, carry: Natural, slip: Slip?) -> (Natural, Step) {
  if carry > 0 and slip == :adds_carry_first {
    early = (upper + carry) * factor
    return (early, mistake("({upper} + {carry}) × {factor} = {early}"))
  }

  total = upper * factor + carry
  (total, step("{upper} × {factor}{if carry > 0 { " + {carry}" } else { "" }} = {total}"))
}

// Returns what's written and what's carried for a product above 9, and the step that says so.
fn split_product(total: Natural, sum: Step, slip: Slip?) -> (Natural, Natural, Step) {
  (tens, ones) = (total / 10, total % 10)
  match slip {
    some(:product_forgets_carry) => (ones, 0, mistake("{sum.text}, write {ones}, drop {tens}"))
    some(:writes_whole_products) => (total, 0, mistake("{sum.text}, write all of it"))
    else => (ones, tens, Step { ..sum, text: "{sum.text}, write {ones}, carry {tens}" })
  }
}
