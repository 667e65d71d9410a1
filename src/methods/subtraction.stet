// Subtracting in columns, from the right, by borrowing from the next column that has something.
import /src/answer { Answer, Natural, is_worth }
import /src/slip { Slip }
import /src/sum { Numeral, is_answer_to }
import /src/working { Step, Working, is_faultless, mistake, step }
import ./columns { Layout, digit, from_column, worth }

pub fn correct(left: Numeral, right: Numeral) -> Working {
  claim is_faultless(result.steps)
    and is_answer_to(result.answer, :subtract, :numerals(left, right))

  subtract_columns(columns.set_out(left, :subtract, right), none)
    else panic("a question's answer is never below zero")
}

pub fn mistaken(slip: Slip, left: Numeral, right: Numeral) -> Working? {
  claim if result is some(working) and is_faultless(working.steps) {
    is_answer_to(working.answer, :subtract, :numerals(left, right))
  }

  match slip {
    :smaller_from_larger | :zero_if_too_small | :zero_minus_digit | :borrows_for_free
        | :borrows_past_zero | :borrows_from_zero | :lines_up_on_left | :ignores_point => {
      subtract_columns(try columns.set_out_with(slip, left, :subtract, right), slip)
    }
    else => none
  }
}

// Returns none if the pupil would be stuck, with nothing left to borrow.
fn subtract_columns(layout: Layout, slip: Slip?) -> Working? {
  claim if result is some(working) and slip is none and not layout.step.is_mistake {
    is_faultless(working.steps)
  }

  claim if result is some(working) and is_faultless(working.steps) {
    not layout.step.is_mistake
      and is_worth(working.answer, layout.upper - layout.lower, 10.power(layout.places))
  }

  var steps: List<Step> = [layout.step], written = List<Natural>()
  var uppers = List.filled_by(layout.width(), column => digit(layout.upper, column))
  proof digits_make_the_number(uppers, layout.upper, 0)
  for column in 0..layout.width() {
    invariant written.size == column and uppers.size == layout.width()
    invariant are_digits(uppers) and are_digits(written)
    invariant if slip is none and not layout.step.is_mistake { is_faultless(steps) }

    // What's written and the columns still to do, after any loans, always make up the difference.
    invariant if is_faultless(steps) {
      not layout.step.is_mistake
        and worth(written)
            + 10.power(column) * (worth(uppers[column..]) - from_column(layout.lower, column))
          == layout.upper - layout.lower
    }

    (writes, said) = try subtract_digit(edit uppers[column..], digit(layout.lower, column), slip)
    proof columns.one_more_column(written, writes)
    written.push(writes)
    steps.push(Step { ..said, text: "{layout.name(column)}: {said.text}" })
  }

  Working { steps, answer: Answer.decimal(columns.written_leftward(written), layout.places) }
}

// `uppers` has this column's upper digit, and then those to its left, which it may borrow from.
fn subtract_digit(edit uppers: [Natural], lower: Natural, slip: Slip?) -> (Natural, Step)? {
  proved require are_digits(uppers) and lower <= 9
  claim are_digits(uppers)
  claim if result is some((writes, said)) {
    writes <= 9
      and (slip is not none or not said.is_mistake)
      and (said.is_mistake or writes + 10 * worth(uppers[1..]) == worth(old uppers) - lower)
  }

  upper = uppers[0]
  if upper >= lower {
    return (upper - lower, step("{upper} − {lower} = {upper - lower}"))
  }

  borrowed = upper + 10 - lower
  sum = "{upper + 10} − {lower} = {borrowed}"
  match slip {
    some(:smaller_from_larger) =>
      (lower - upper, mistake("turn it round, {lower} − {upper} = {lower - upper}"))
    some(:zero_if_too_small) => (0, mistake("{upper} is less than {lower}, write 0"))
    some(:zero_minus_digit) if upper == 0 => (lower, mistake("0 take away {lower}, write {lower}"))
    some(:borrows_for_free) => (borrowed, mistake("{sum}, but the {uppers[1]} stays {uppers[1]}"))
    else => {
      loan = try borrow(edit uppers[1..], slip)
      (borrowed, Step { ..loan, text: "{sum}, {loan.text}" })
    }
  }
}

// Takes one from the digits to the left, of which the nearest is first, and says what changed.
fn borrow(edit digits: [Natural], slip: Slip?) -> Step? {
  proved require are_digits(digits)
  claim are_digits(digits)
  claim if result is some(said) {
    (slip is not none or not said.is_mistake)
      and (said.is_mistake or worth(digits) == worth(old digits) - 1)
  }

  zeros = try digits.find_where(each => each > 0)
  skips_zeros = zeros > 0 and slip == :borrows_past_zero
  spares_lender = zeros > 0 and slip == :borrows_from_zero

  before = read_leftward(digits[..=zeros])
  if not spares_lender { digits[zeros] -= 1 }
  if not skips_zeros {
    for edit zero in digits[..zeros] { zero = 9 }
  }

  prove if not skips_zeros and not spares_lender { worth(digits) == worth(old digits) - 1 } by {
    loan_is_one(old digits, digits, zeros)
  }

  Step {
    text: "the {before} becomes {read_leftward(digits[..=zeros])}",
    is_mistake: skips_zeros or spares_lender,
  }
}

fn read_leftward(digits: [Natural]) -> Text { digits.reversed().map(each => "{each}").join("") }

spec fn are_digits(digits: [Int]) -> Bool {
  every each in digits { 0 <= each <= 9 }
}

// `digits` has the number's digits from `first` leftward.
proof fn digits_make_the_number(digits: [Int], number: Int, first: Int) {
  require number >= 0, first >= 0, from_column(number, first + digits.size) == 0
  require every at, each in digits {
    from_column(number, first + at) == 10 * from_column(number, first + at + 1) + each
  }

  claim worth(digits) == from_column(number, first)

  if digits.size > 0 { digits_make_the_number(digits[1..], number, first + 1) }
}

// 500 becomes 499, however many zeros there are.
proof fn loan_is_one(before: [Int], after: [Int], zeros: Int) {
  require 0 <= zeros < before.size, after.size == before.size
  require every at in 0..zeros { before[at] == 0 and after[at] == 9 }
  require after[zeros] == before[zeros] - 1, after[zeros + 1..] == before[zeros + 1..]
  claim worth(after) == worth(before) - 1

  if zeros > 0 { loan_is_one(before[1..], after[1..], zeros - 1) }
}
