// Marks a reply against its question.
import ./bank { Bank, Entry }
import ./diagnosis { Diagnosis, diagnose }
import ./reply { Reply }
import ./slip { Slip }
import ./sum { Unworkable }
import ./texting { read_answer }

pub type Outcome = diagnosed(Diagnosis) | unreadable | unworkable(Unworkable) | not_in_bank

// `topic` is empty if the question has none, or isn't in the bank. `is_earlier_try` depends on the
// other replies, so tries.stet sets it.
pub data Marked { reply: Reply, topic: Text, outcome: Outcome, is_earlier_try: Bool = false }

// A screen may show the working of any slip that fits the reply, and shows none only if none does.
pub spec fn can_show(shown: Slip?, marked: Marked) -> Bool {
  if shown is some(slip) { marked.slips().has(slip) } else { marked.slips().size == 0 }
}

pub fn mark(reply: Reply, bank: Bank) -> Marked {
  claim result.reply == reply

  // A diagnosis is of this pupil's own message, and of the sum that it answers.
  claim if result.outcome is :diagnosed(diagnosis) {
    bank.entries.get(reply.question_id) is some(asked)
      and asked.content == :workable(diagnosis.sum)
      and read_answer(reply.answer, diagnosis.sum) == diagnosis.answer
  }

  // A reply has its question's topic, and is diagnosed whenever it can be.
  claim if bank.entries.get(reply.question_id) is some(asked) { result.topic == asked.topic }
  claim if bank.entries.get(reply.question_id) is some(asked)
      and asked.content is :workable(sum)
      and read_answer(reply.answer, sum) is not none {
    result.outcome is :diagnosed(_)
  }

  entry = bank.entries.get(reply.question_id)
    else return Marked { reply, topic: "", outcome: :not_in_bank }
  Marked { reply, topic: entry.topic, outcome: outcome_of(reply.answer, entry) }
}

fn outcome_of(message: Str, entry: Entry) -> Outcome {
  match entry.content {
    :workable(sum) => :diagnosed(diagnose(sum, read_answer(message, sum) else return :unreadable))
    :unworkable(why) => :unworkable(why)
  }
}

// The answer as it was understood, or else the whole message.
pub fn Marked.answer_text(self) -> Str {
  if @outcome is :diagnosed(diagnosis) { diagnosis.answer.text } else { @reply.answer }
}

pub fn Marked.slips(self) -> [Slip] {
  // A review's claims rest on this, so it can't leave a slip out unnoticed.
  claim if @outcome is :diagnosed(found) { result == found.slips } else { result.is_empty() }

  if @outcome is :diagnosed(diagnosis) { diagnosis.slips } else { [] }
}

// Moves on or back from one of the slips that fit, and goes round at the ends.
pub fn Marked.slip_after(self, shown: Slip, by: Int) -> Slip {
  claim @slips().has(result)

  slips = @slips()
  at = slips.find(shown) else panic("the slip that's shown fits the reply")
  slips[(at + by).floor_mod(slips.size)]
}
