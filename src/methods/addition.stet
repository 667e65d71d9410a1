// Adding in columns, from the right.
import /src/answer { Answer, Natural, is_worth }
import /src/slip { Slip }
import /src/sum { Numeral, is_answer_to }
import /src/working { Step, Working, is_faultless, mistake, step }
import ./columns { Layout, digit, from_column, worth }

pub fn correct(left: Numeral, right: Numeral) -> Working {
  claim is_faultless(result.steps) and is_answer_to(result.answer, :add, :numerals(left, right))

  add_columns(columns.set_out(left, :add, right), none)
}

pub fn mistaken(slip: Slip, left: Numeral, right: Numeral) -> Working? {
  claim if result is some(working) and is_faultless(working.steps) {
    is_answer_to(working.answer, :add, :numerals(left, right))
  }

  layout = try columns.set_out_with(slip, left, :add, right)
  match slip {
    :forgets_carry | :writes_whole_total | :carries_wrong_digit | :lines_up_on_left
      | :ignores_point => add_columns(layout, slip)
    else => none
  }
}

fn add_columns(layout: Layout, slip: Slip?) -> Working {
  claim if slip is none and not layout.step.is_mistake { is_faultless(result.steps) }
  claim if is_faultless(result.steps) {
    not layout.step.is_mistake
      and is_worth(result.answer, layout.upper + layout.lower, 10.power(layout.places))
  }

  var steps: List<Step> = [layout.step], written = List<Natural>(), carry = 0
  for column in 0..layout.width() {
    invariant written.size == column and carry >= 0
    invariant if column == layout.width() { carry == 0 }

    // What's written, the carry and the columns still to do always make up the sum.
    invariant if is_faultless(steps) {
      not layout.step.is_mistake
        and (every at in 0..min(column, layout.width() - 1) { written[at] <= 9 })
        and worth(written) + 10.power(column) * (
          carry + from_column(layout.upper, column) + from_column(layout.lower, column)
        ) == layout.upper + layout.lower
    }

    (upper, lower) = (digit(layout.upper, column), digit(layout.lower, column))
    total = upper + lower + carry
    carried = if carry > 0 { " + {carry}" } else { "" }
    sum = "{layout.name(column)}: {upper} + {lower}{carried} = {total}"

    // The last column has nowhere to carry to, so its total is written in full.
    (writes, carries, said) = if total < 10 or column == layout.width() - 1 {
      (total, 0, step(sum))
    } else {
      split_total(total, sum, slip)
    }

    proof columns.one_more_column(written, writes)
    written.push(writes)
    carry = carries
    steps.push(said)
  }

  // The point goes after the ones, even if a total to the right of it was written in full.
  places = layout.places + written[..layout.places].count(each => each > 9)
  Working { steps, answer: Answer.decimal(columns.written_leftward(written), places) }
}

// Returns what's written and what's carried for a total of two digits, and the step that says so.
fn split_total(total: Natural, sum: Str, slip: Slip?) -> (Natural, Natural, Step) {
  (tens, ones) = (total / 10, total % 10)
  match slip {
    some(:forgets_carry) => (ones, 0, mistake("{sum}, write {ones}, drop {tens}"))
    some(:writes_whole_total) => (total, 0, mistake("{sum}, write all of it"))
    some(:carries_wrong_digit) if tens != ones =>
      (tens, ones, mistake("{sum}, write {tens}, carry {ones}"))
    else => (ones, tens, step("{sum}, write {ones}, carry {tens}"))
  }
}
