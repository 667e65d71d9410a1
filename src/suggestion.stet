// Finds a question in the bank that would tell two slips apart.
import ./answer { Answer, is_same }
import ./bank { Bank, Entry }
import ./methods { carry_out }
import ./slip { Slip }
import ./sum { Sum }
import ./working { Working }

// What one slip would do with the suggested question.
pub data Prediction { slip: Slip, working: Working }

pub type Suggestion {
  pub readonly entry: Entry,
  pub readonly sum: Sum,
  pub readonly first: Prediction,
  pub readonly second: Prediction,
}
  claim @entry.content == :workable(@sum)
  claim carry_out(@first.slip, @sum) == @first.working
  claim carry_out(@second.slip, @sum) == @second.working

  // The question gives different answers under the two slips.
  claim not is_same(@first.working.answer, @second.working.answer)

// Whatever the pupil texts back, it can't fit both slips again.
pub proof fn settles_it(suggestion: Suggestion, reply: Answer) {
  claim not (is_same(suggestion.first.working.answer, reply)
    and is_same(suggestion.second.working.answer, reply))
}

// The pupils that the question is for: their topic, and the sums that any of them has answered.
pub data Audience { topic: Text, answered_sums: Set<Sum> }

pub fn suggest(bank: Bank, first: Slip, second: Slip, audience: Audience) -> Suggestion? {
  // A suggestion is from the bank, and is about these two slips.
  claim if result is some(found) {
    found.first.slip == first
      and found.second.slip == second
      and any _, entry in bank.entries { entry == found.entry }
  }

  // There's one whenever the bank has a question that would do.
  claim every _, entry in bank.entries {
    if entry.content is :workable(sum)
        and carry_out(first, sum) is some(one)
        and carry_out(second, sum) is some(other)
        and not is_same(one.answer, other.answer) {
      result is not none
    }
  }

  candidates = bank.entries.filter_map((_, entry) => separating(entry, first, second))
  candidates.min_by(candidate => candidate.drawbacks(audience))
}

fn separating(entry: Entry, first: Slip, second: Slip) -> Suggestion? {
  claim if result is some(found) {
    found.entry == entry and found.first.slip == first and found.second.slip == second
  }

  claim if entry.content is :workable(asked)
      and carry_out(first, asked) is some(a)
      and carry_out(second, asked) is some(b)
      and not is_same(a.answer, b.answer) {
    result is not none
  }

  :workable(sum) = entry.content else return none
  (one, other) = (try carry_out(first, sum), try carry_out(second, sum))
  if one.answer.equals(other.answer) { return none }
  Suggestion {
    entry,
    sum,
    first: Prediction { slip: first, working: one },
    second: Prediction { slip: second, working: other },
  }
}

// The worst drawback comes first. A right answer is weak evidence for a slip, since a pupil with no
// slip gives it too.
fn Suggestion.drawbacks(self, audience: Audience) -> (Bool, Bool, Bool, Size) {
  (
    audience.answered_sums.has(@sum),
    @entry.topic != audience.topic,
    @sum.is_answered_by(@first.working.answer) or @sum.is_answered_by(@second.working.answer),
    @entry.text.char_count(),
  )
}
