// A pupil's reply, as the replies file has it.
import ./sheet { BadSheet }

// Who sent a reply. Two classes may each have an Amina, so a name alone doesn't say.
pub data Sender { name: Text, class: Text }

// `answer` is the text message.
pub data Reply { sender: Sender, question_id: Text, answer: Text }

pub fn read_replies(text: Str) -> List<Reply> fails BadSheet {
  sheet.read_rows(text, ["pupil", "class", "question", "answer"]).map(row => {
    [name, class, question_id, answer] = row else panic("a row has a cell for each name")
    Reply { sender: Sender { name, class }, question_id, answer }
  })
}
