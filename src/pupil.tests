import ./fixtures { rival_questions, sent_by }
import ./pupil_model { Inbox, Texted, question_rows, receive, reply_rows }
import ./weighing { Evidence, evidence_among }

const smaller = Slip.smaller_from_larger
const zero = Slip.zero_minus_digit
const borrows = Slip.borrows_for_free

// The slips in the running for each reply.
fn running(rows: Str, questions: Str = rival_questions) -> List<List<Slip>> {
  (bank, replies) = fixtures.load(questions, rows)
  register = Register(bank, replies)
  replies.map(marked => register.pupil(marked.reply.sender).in_the_running(marked.slips()))
}

fn running_for_first(answers: Str) -> List<Slip> { running(sent_by("Amina", answers))[0] }

test "a wrong answer favours the slips that fit it" {
  expect running_for_first("S1,28") == [smaller, zero]
  expect running_for_first("S1,28 S4,538") == [smaller]
  expect running_for_first("S2,35") == [smaller, zero, borrows]
  expect running_for_first("S2,35 S1,28") == [smaller, zero]
  expect running_for_first("S2,35 S3,24") == [borrows]
  expect running_for_first("P1,3.12 A1,715") == [:writes_whole_total]
}

test "a right answer favours a slip that gives it over one that gives a wrong answer" {
  expect running(sent_by("Amina", "S1,28 S3,14")) == [[zero], []]
  expect running_for_first("S1,28 S4,462") == [smaller, zero]
}

test "a right answer says nothing of a slip that can't be made on its question" {
  both: List<Slip> = [:writes_whole_total, :splits_at_point]
  expect running_for_first("P1,3.12 A1,85") == both
  expect running(sent_by("Juma", "P1,3.12 A2,79"), rival_questions + "\nA2,,41 + 38")[0] == both
}

test "a question counts once each way, however often it was answered" {
  expect running_for_first("S1,28 S4,538 S4,538 S3,14") == [smaller, zero]
  expect running_for_first("S1,28 S4,538 S4,Ans.538.0 S3,14") == [smaller, zero]
  expect running_for_first("S1,28 S4,538 S4,478") == [smaller, zero]
  expect running_for_first("S1,28 S4,538 S4,478 S3,26") == [smaller]
}

test "a namesake in another class, and a reply with a blank name, favour nothing" {
  rows = "Amina,4 East,S1,28\nAmina,4 West,S4,538\n" + sent_by("", "S1,28 S4,538")
  expect running(rows) == [[smaller, zero], [smaller], [smaller, zero], [smaller]]
}

test "slips that are behind each other in a circle leave none in the running" {
  (_, replies) = fixtures.load(fixtures.circle_questions, fixtures.circle_replies)
  expect replies[0].slips().size == 3
  expect running(fixtures.circle_replies, fixtures.circle_questions)[0].is_empty()
}

test "the slips in the running are those of the plain model" (inbox: Inbox) {
  all = receive(inbox)
  expect running(reply_rows(all), question_rows())
    == all.map(sent => pupil_model.running(all, sent))
}

test "other pupils, the order of the rows and repeated rows change nothing" (
  inbox: Inbox,
  repeats: Inbox,
) {
  theirs = inbox.filter(texted => texted.sender == inbox[0].sender)
  repeated = repeats.map(each => theirs[Int(each.asked) % theirs.size])
  others = repeats.filter(texted => texted.sender != inbox[0].sender)
  expect running_among(repeated + others + inbox.reversed()).last() == running_among(theirs)[0]
}

fn running_among(inbox: [Texted]) -> List<List<Slip>> {
  running(reply_rows(receive(inbox)), question_rows())
}

// What each pupil's answers say about every pair of slips.
fn all_evidence(questions: Str, rows: Str) -> List<List<Evidence>> {
  (bank, replies) = fixtures.load(questions, rows)
  Register(bank, replies).everyone().map(pupil => evidence_among(pupil.clues, Slip.all))
}

test "sending the same answers under new ids for their sums lists nothing more" (inbox: Inbox) {
  all = receive(inbox)
  (questions, rows) = (question_rows(), reply_rows(all))
  more_questions =
    pupil_model.Asked.all.map(asked => "\nnew {asked.name},,{asked.text.replace(" ", "")}")
  more_rows = all.map(
    sent => "\n{sent.sender.pupil},{sent.sender.class},new {sent.asked.name},{sent.message}"
  )
  expect all_evidence(questions + more_questions.join(""), rows + more_rows.join(""))
    == all_evidence(questions, rows)
}
