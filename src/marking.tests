import ./intake { mark_all }
import ./reply { read_replies }

fn marked(row: Str) -> Marked {
  bank = Bank.read("id,topic,question\nA1,Addition,47 + 38\nW1,Stories,Two cows\n")
  mark_all(read_replies("pupil,class,question,answer\n{row}\n"), bank)[0]
}

test "a reply is diagnosed against its question" {
  result = marked("Amina,4 East,A1,Ans: 75")
  expect result.topic == "Addition" and result.reply.answer == "Ans: 75"
  expect result.outcome is :diagnosed(diagnosis) and diagnosis.slips == [:forgets_carry]
}

test "a reply that can't be diagnosed is kept, with the reason" {
  expect marked(each("Amina,4 East,A1,sijui", "Amina,4 East,A1,")).outcome == :unreadable
  expect marked("Amina,4 East,W1,2").outcome == :unworkable(:not_a_sum)
  expect marked("Amina,4 East,Z9,2").outcome == :not_in_bank
}

test "a message may have commas and line breaks, in quotes" {
  expect marked("Amina,4 East,A1,\"Ans:\n1,075\"").outcome is :diagnosed(diagnosis)
    and diagnosis.answer.text == "1075"
}
