// Subtracting in columns, from the right, by borrowing from the next column that has something.
import /src/answer { Answer, Natural }
import /src/question { Numeral }
import /src/slip { Slip }
import /src/working { Step, Working, mistake, step }
import ./columns { Layout, digit }

pub fn correct(left: Numeral, right: Numeral) -> Working {
  subtract_columns(columns.set_out(left, :subtract, right), none)
    else panic("a question's answer is never below zero")
}

pub fn mistaken(slip: Slip, left: Numeral, right: Numeral) -> Working? {
  match slip {
    :smaller_from_larger | :zero_if_too_small | :zero_minus_digit | :borrows_for_free
        | :borrows_past_zero | :borrows_from_zero | :lines_up_on_left | :ignores_point => {
      subtract_columns(try columns.set_out_with(slip, left, :subtract, right), slip)
    }
    else => none
  }
}

// Returns none if the pupil would be stuck, with nothing left to borrow.
fn subtract_columns(layout: Layout, slip: Slip?) -> Working? {
  var steps: List<Step> = [layout.step], written = List<Natural>()
  var uppers = List.filled_by(layout.width(), column => digit(layout.upper, column))
  for column in 0..layout.width() {
    (writes, said) = try subtract_digit(edit uppers[column..], digit(layout.lower, column), slip)
    written.push(writes)
    steps.push(Step { ..said, text: "{layout.name(column)}: {said.text}" })
  }

  Working { steps, answer: Answer.decimal(columns.written_leftward(written), layout.places) }
}

// `uppers` has this column's upper digit, and then those to its left, which it may borrow from.
fn subtract_digit(edit uppers: [Natural], lower: Natural, slip: Slip?) -> (Natural, Step)? {
  upper = uppers[0]
  if upper >= lower {
    return (upper - lower, step("{upper} − {lower} = {upper - lower}"))
  }

  borrowed = upper + 10 - lower
  sum = "{upper + 10} − {lower} = {borrowed}"
  match slip {
    some(:smaller_from_larger) =>
      (lower - upper, mistake("turn it round, {lower} − {upper} = {lower - upper}"))
    some(:zero_if_too_small) => (0, mistake("{upper} is less than {lower}, write 0"))
    some(:zero_minus_digit) if upper == 0 => (lower, mistake("0 take away {lower}, write {lower}"))
    some(:borrows_for_free) => (borrowed, mistake("{sum}, but the {uppers[1]} stays {uppers[1]}"))
    else => {
      loan = try borrow(edit uppers[1..], slip)
      (borrowed, Step { ..loan, text: "{sum}, {loan.text}" })
    }
  }
}

// Takes one from the digits to the left, of which the nearest is first, and says what changed.
fn borrow(edit digits: [Natural], slip: Slip?) -> Step? {
  zeros = try digits.find_where(each => each > 0)
  skips_zeros = zeros > 0 and slip == :borrows_past_zero
  spares_lender = zeros > 0 and slip == :borrows_from_zero

  before = read_leftward(digits[..=zeros])
  if not spares_lender { digits[zeros] -= 1 }
  if not skips_zeros {
    for edit zero in digits[..zeros] { zero = 9 }
  }

  Step {
    text: "the {before} becomes {read_leftward(digits[..=zeros])}",
    is_mistake: skips_zeros or spares_lender,
  }
}

fn read_leftward(digits: [Natural]) -> Text { digits.reversed().map(each => "{each}").join("") }
