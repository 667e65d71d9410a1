// Takes the replies that were read, and makes them ready for the rest of the program.
import ./bank { Bank }
import ./marking { Marked, mark }
import ./reply { Reply }
import ./spelling { as_first_spelled, is_first_spelling }
import ./tries { has_earlier_tries_noted, has_one_topic_per_question, note_earlier_tries }

pub fn mark_all(sent: [Reply], bank: Bank) -> List<Marked> {
  // No reply is lost or added, and none is changed except to respell its name and class.
  claim result.size == sent.size
  claim every at, marked in result {
    is_first_spelling(marked.reply, sent, at)
      and marked == Marked { ..mark(marked.reply, bank), is_earlier_try: marked.is_earlier_try }
  }

  claim has_earlier_tries_noted(result) and has_one_topic_per_question(result)

  var replies = as_first_spelled(sent).map(reply => mark(reply, bank))
  note_earlier_tries(edit replies)
  replies
}
