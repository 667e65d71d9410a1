import ./fixtures { sent_by }
import ./pupil_model { Inbox }

// Where the earlier tries are among these rows.
fn earlier_tries(rows: Str, questions: Str = fixtures.rival_questions) -> List<Int> {
  (_, replies) = fixtures.load(questions, rows)
  var found = List<Int>()
  for at, each in replies {
    if each.is_earlier_try { found.push(at) }
  }

  found
}

test "the last try is the one furthest down, whether it's right, explained or unexplained" {
  (first, second) = (each(85, 75, 99), each(85, 75, 99))
  expect earlier_tries(sent_by("Amina", "A1,{first} S1,28 A1,{second}")) == [0]
}

test "each try but the last is an earlier one, even if they're all the same" {
  expect earlier_tries(sent_by("Amina", "A1,75 A1,75 A1,75")) == [0, 1]
  expect earlier_tries("").is_empty()
}

test "a reply that isn't a try replaces nothing, and isn't replaced" {
  expect earlier_tries(sent_by("Amina", "A1,hello A1,75 A1,thanks")).is_empty()
  expect earlier_tries(sent_by("Amina", "A1,75 A1,thanks A1,85")) == [0]
  expect earlier_tries(sent_by("Amina", "Z9,5 Z9,6 W1,5 W1,6"), "W1,,Two cows").is_empty()
  expect earlier_tries(sent_by(each("", " "), "A1,75 A1,85")).is_empty()
}

test "a try is replaced only by the same pupil's, to the same id" {
  expect earlier_tries("Amina,4 East,A1,75\nAmina,4 West,A1,85\nJuma,4 East,A1,85").is_empty()
  expect earlier_tries(sent_by("Amina", "A1,75 A2,85"), "A1,,47 + 38\nA2,,47 + 38").is_empty()
  expect earlier_tries("Amina,4 East,A1,75\n Amina , 4 East , A1 ,85") == [0]
}

test "the earlier tries are those of the plain model" (inbox: Inbox) {
  all = pupil_model.receive(inbox)
  (_, replies) = fixtures.load(pupil_model.question_rows(), pupil_model.reply_rows(all))
  for at, each in replies {
    expect each.is_earlier_try == pupil_model.is_earlier_try(all, at)
  }
}
