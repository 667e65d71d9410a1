import ./fixtures { rival_questions, sent_by }
import ./pupil { Register }
import ./pupil_model { Inbox, question_rows, receive, reply_rows }

// The id of the question to ask for each reply. One adviser serves them all.
fn asked(questions: Str, rows: Str) -> List<Text?> {
  (bank, replies) = fixtures.load(questions, rows)
  register = Register(bank, replies)
  var adviser = Adviser(Frozen.of(bank))
  replies.map(marked => {
    pupil = register.pupil(marked.reply.sender)
    bank.entries.value_at(try adviser.question_for(pupil, marked)).id
  })
}

fn asked_of_amina(answers: Str, questions: Str = rival_questions) -> Text? {
  asked(questions, sent_by("Amina", answers))[0]
}

test asked_of_amina {
  "S1,28"                     => "S4"
  "S1,28 S4,538"              => none
  "S1,28 S4,462"              => "S3"
  "S1,28 S4,538 S4,538 S3,14" => none
  "P1,3.12 A1,85"             => "P2"
  "S2,35"                     => "S4"
  "S2,35 S1,28"               => "S4"
  "S2,35 S3,24"               => none
}

test "a question is used up by an unexplained answer, but not by a message with none" {
  expect asked_of_amina("S1,28 S4,999") == "S3"
  expect asked_of_amina("S1,28 S4,999 S3,999") is none
  expect asked_of_amina("S1,28 S4,sijui") == "S4"
  expect asked_of_amina("S1,28 S4,sijui S4,999 S4,sijui") == "S3"
}

test "only the pupil's own replies rule a question out, and a blank name is asked nothing" {
  rows = "Amina,4 West,S4,462\n" + sent_by("", "S1,28") + sent_by("Amina", "S1,28")
  expect asked(rival_questions, rows) == [none, none, "S4"]
}

test "the best question tells the most pairs apart, even if it's worse in every other way" {
  // Three slips give 35 for S2. Two of them agree on Two, and one gets Three right.
  questions = "S2,Ours,70 - 45\nTwo,Ours,50 - 38\nThree,Theirs,552 - 138"
  expect asked_of_amina("S2,35", questions) == "Three"
  expect asked_of_amina("S2,35 Three,999", questions) == "Two"
}

test "a tie goes to the topic, then to one that no slip gets right, the shorter and the earlier" {
  questions = """
    S1,Ours,50 - 38
    Other,Theirs,820 - 158
    Weak,Ours,52 - 38
    Long,Ours,6620 - 158
    Z,Ours,620 - 158
    A,Ours,720 - 158
    Story,Ours,Two cows
    """
  var answers = "S1,28"
  for best in ["Z", "A", "Long", "Weak", "Other"] {
    expect asked_of_amina(answers, questions) == best
    answers += " {best},999"
  }

  expect asked_of_amina(answers, questions) is none
}

test "a slip that can't be made on a question isn't told from the others by it" {
  expect asked_of_amina("P1,3.12", "P1,,2.7 + 1.5\nA1,,47 + 38") is none
  expect asked_of_amina("P3,0.1", "P3,,0.5 + 0.5\nA1,,47 + 38") == "A1"
}

test "there's nothing to ask if no slip is in the running" {
  expect asked(fixtures.circle_questions, fixtures.circle_replies)[0] is none
}

test "the question to ask is that of the plain model" (inbox: Inbox) {
  all = receive(inbox)
  expect asked(question_rows(), reply_rows(all))
    == all.map(sent => pupil_model.to_ask(all, sent).map(each => Text(each.name)))
}
