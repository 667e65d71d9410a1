// The pupils' replies, each marked against its question.
import ./bank { Bank, Entry }
import ./diagnosis { Diagnosis, diagnose }
import ./reply { Reply, Sender }
import ./slip { Slip }
import ./spelling { as_first_spelled, is_first_spelling }
import ./sum { Sum, Unworkable }
import ./texting { read_answer }

pub type Outcome = diagnosed(Diagnosis) | unreadable | unworkable(Unworkable) | not_in_bank

// `topic` is empty if the question has none, or isn't in the bank.
pub data Marked { reply: Reply, topic: Text, outcome: Outcome, is_earlier_try: Bool = false }

// Both are answers that one named pupil gave to one question.
pub spec fn are_tries_at_one_question(one: Marked, other: Marked) -> Bool {
  one.outcome is :diagnosed(_)
    and other.outcome is :diagnosed(_)
    and one.reply.sender.name.size > 0
    and one.reply.sender == other.reply.sender
    and one.reply.question_id == other.reply.question_id
}

// A reply is an earlier try just when another try at its question is further down the file.
pub spec fn has_earlier_tries_noted(replies: [Marked]) -> Bool {
  every at, marked in replies {
    marked.is_earlier_try
      == any later in at + 1..replies.size { are_tries_at_one_question(marked, replies[later]) }
  }
}

// So narrowing to a topic never parts a pupil's tries at a question.
pub spec fn has_one_topic_per_question(replies: [Marked]) -> Bool {
  every one in replies {
    every other in replies {
      if one.reply.question_id == other.reply.question_id { one.topic == other.topic }
    }
  }
}

pub fn mark_all(sent: [Reply], bank: Bank) -> List<Marked> {
  // No reply is lost or added, and none is changed except to respell its name and class.
  claim result.size == sent.size
  claim every at, marked in result {
    is_first_spelling(marked.reply, sent, at)
      and marked == Marked { ..mark(marked.reply, bank), is_earlier_try: marked.is_earlier_try }
  }

  claim has_earlier_tries_noted(result) and has_one_topic_per_question(result)

  replies = as_first_spelled(sent)
  var all = replies.map(reply => mark(reply, bank))
  var tried_later = Set<(read Sender, Str)>()
  for at, reply in reverse replies {
    invariant all.size == replies.size
    invariant every each, marked in all {
      marked == Marked { ..mark(replies[each], bank), is_earlier_try: marked.is_earlier_try }
    }

    invariant every key: (Sender, Text) {
      tried_later.has(key) == any later in at..all.size {
        all[later].is_try()
          and replies[later].sender == key.0
          and replies[later].question_id == key.1
      }
    }

    invariant every each in at..all.size {
      all[each].is_earlier_try
        == any later in each + 1..all.size { are_tries_at_one_question(all[each], all[later]) }
    }

    all[at].is_earlier_try =
      all[at].is_try() and not tried_later.add((reply.sender, reply.question_id))
  }

  all
}

fn mark(reply: Reply, bank: Bank) -> Marked {
  claim result.reply == reply

  // A diagnosis is of this pupil's own message, and of the sum that it answers.
  claim if result.outcome is :diagnosed(diagnosis) {
    bank.entries.get(reply.question_id) is some(asked)
      and asked.content == :workable(diagnosis.sum)
      and read_answer(reply.answer, diagnosis.sum) == diagnosis.answer
  }

  // A reply has its question's topic, and is diagnosed whenever it can be.
  claim if bank.entries.get(reply.question_id) is some(asked) { result.topic == asked.topic }
  claim if bank.entries.get(reply.question_id) is some(asked)
      and asked.content is :workable(sum)
      and read_answer(reply.answer, sum) is not none {
    result.outcome is :diagnosed(_)
  }

  entry = bank.entries.get(reply.question_id)
    else return Marked { reply, topic: "", outcome: :not_in_bank }
  Marked { reply, topic: entry.topic, outcome: outcome_of(reply.answer, entry) }
}

fn outcome_of(message: Str, entry: Entry) -> Outcome {
  match entry.content {
    :workable(sum) => :diagnosed(diagnose(sum, read_answer(message, sum) else return :unreadable))
    :unworkable(why) => :unworkable(why)
  }
}

// The answer as it was understood, or else the whole message.
pub fn Marked.answer_text(self) -> Str {
  if @outcome is :diagnosed(diagnosis) { diagnosis.answer.text } else { @reply.answer }
}

pub fn Marked.slips(self) -> [Slip] {
  // A review's claims rest on this, so it can't leave a slip out unnoticed.
  claim if @outcome is :diagnosed(found) { result == found.slips } else { result.is_empty() }

  if @outcome is :diagnosed(diagnosis) { diagnosis.slips } else { [] }
}

// A reply with a blank name may be from anyone, and one that wasn't marked puts nothing right.
fn Marked.is_try(self) -> Bool {
  not @reply.sender.name.is_empty() and @outcome is :diagnosed(_)
}

// The sum that this reply uses up, under all of its ids. A message with no answer uses up none.
pub fn Marked.answered_sum(self) -> Sum? {
  if @outcome is :diagnosed(diagnosis) { diagnosis.sum } else { none }
}
