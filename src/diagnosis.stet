// Which slips explain an answer.
import ./answer { Answer, is_same, is_same_value }
import ./methods { carry_out }
import ./slip { Slip }
import ./sum { Sum, has_one_result }
import ./working { is_faultless }

pub type Diagnosis {
  pub readonly sum: Sum,
  pub readonly answer: Answer,
  pub readonly is_right: Bool,
  pub readonly slips: List<Slip>,
}
  claim @is_right == (@answer.value is some(value) and is_same_value(value, @sum.right_value))

  // A slip is offered only if carrying it out gives exactly the pupil's answer.
  claim every slip in @slips {
    carry_out(slip, @sum) is some(working) and is_same(working.answer, @answer)
  }

  // A pupil who wrote no decimal is never told that they did.
  claim if @slips.has(:remainder_as_decimal) { @answer.has_point() }

  // Every slip that fits a wrong answer is offered.
  claim every slip: Slip {
    if not @is_right
        and carry_out(slip, @sum) is some(working)
        and is_same(working.answer, @answer)
        and (slip is not :remainder_as_decimal or @answer.has_point()) {
      @slips.has(slip)
    }
  }

  // No slip is offered twice, so the number that fit is true.
  claim @slips.all_distinct(slip => slip)

  // A right answer is never blamed on a slip, even one that happens to give it.
  claim if @is_right { @slips.is_empty() }

// A pupil is never blamed for a slip whose working has no mistake to point at.
pub proof fn has_a_step_to_blame(diagnosis: Diagnosis, slip: Slip) {
  require diagnosis.slips.has(slip)
  claim carry_out(slip, diagnosis.sum) is some(working) and not is_faultless(working.steps)

  if carry_out(slip, diagnosis.sum) is some(working)
      and is_faultless(working.steps)
      and working.answer.value is some(value) {
    has_one_result(diagnosis.sum, value)
  }
}

pub fn diagnose(sum: Sum, answer: Answer) -> Diagnosis {
  claim result.sum == sum and result.answer == answer

  is_right = sum.is_answered_by(answer)
  slips = Slip.all.filter(slip => not is_right and fits(slip, sum, answer))
  proof filter_repeats_nothing(Slip.all, slip => not is_right and fits(slip, sum, answer))
  Diagnosis { sum, answer, is_right, slips }
}

fn fits(slip: Slip, sum: Sum, answer: Answer) -> Bool {
  // This slip is in how the answer is written. To 17 ÷ 5, 3 r 1 is worth 3.2 only by chance.
  if slip is :remainder_as_decimal and not answer.has_point() { return false }

  carry_out(slip, sum) is some(working) and working.answer.equals(answer)
}

proof fn filter_repeats_nothing(slips: [Slip], keeps: fn(Slip) -> Bool) {
  require slips.all_distinct(slip => slip)
  claim slips.filter(keeps).all_distinct(slip => slip)
}
