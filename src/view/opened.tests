import system { FakeDisk }
import /src/fixtures {
  amina_asks_again, amina_sends, app_with, rival_questions, sent_by, whole_number_questions,
}
import ./screens { down, escape, right, screen_after, up }

with Fs, Disk, FileInfo, FileControl = FakeDisk.new()

// Opening a slip, and its lines.

test "Esc goes back to where the tutor was" {
  expect screen_after(down + "\r" + escape) == screen_after(down)
}

test "narrowing keeps a slip open that isn't the first" {
  expect screen_after(down + down + "\rc" + down + "\r").contains("A1 47 + 38 75 1 1")
}

test "narrowing keeps a slip open, unless it has no replies left" {
  expect screen_after("\rc" + down + "\r").contains("S1 50 - 38 28 1 2")
  expect screen_after("\rc" + down.repeat(3) + "\r").contains("3 replies, 1 explained")
}

test "l takes an open slip back to its first answer" {
  app = amina_sends("S3,26 S4,538", whole_number_questions)
  expect screen_after("\r" + down, app).contains("╭ 620 - 158, answered 538 ")

  screen = screen_after("\r" + down + "l", app)
  expect screen.contains("╭ Takes the smaller digit from the larger ")
  expect screen.contains("╭ 52 - 38, answered 26 ")
}

test "one answer is one line however it's punctuated, and each message is shown as it was sent" {
  messages = ["Ans.85", "Ans. 85", "Ans-85", "Ans - 85", "Ans:- 85", "ANS:-85"]
  app = app_with("A1,,47 + 38", messages.map(message => "Amina,4,A1,{message}").join("\n"))
  opened = screen_after("\r", app)
  expect opened.contains("Right answers") and opened.contains("A1 47 + 38 85 6")

  senders = screen_after("\rp", app)
  for message in messages { expect senders.contains("Amina 4 {message} ") }
}

test "an answer is one line whether or not a slash repeats the division before it" {
  messages = ["204", "612/3=204", "612/3 = 204", "612 /3=204"]
  app = app_with("D1,,612 ÷ 3", messages.map(message => "Amina,4,D1,{message}").join("\n"))
  opened = screen_after("\r", app)
  expect opened.contains("Right answers") and opened.contains("D1 612 ÷ 3 204 4")
}

test "the working and the senders follow the selected case, down and up again" {
  expect screen_after("\r" + down + "p").contains("Amina 4 West 26")
  expect not screen_after("\r" + down + "p").contains("Baraka")
  expect screen_after("\r" + down + up) == screen_after("\r")
}

// The working.

test "an opened slip has its steps beside the correct ones" {
  screen = screen_after(down + down + "\r")
  expect screen.contains("Forgets the carry │ Correct working")
  expect screen.contains("✗ Ones: 7 + 8 = 15, write 5, drop 1 │ Ones: 7 + 8 = 15, write 5, carry 1")
  expect screen.contains("Tens: 4 + 3 = 7 │ Tens: 4 + 3 + 1 = 8")
  expect screen.contains("→ 75 │ → 85")
}

test "every step is shown, whichever working is the longer" {
  shorter = screen_after("\r", app_with("F1,,3/4 + 5/6", "Amina,6,F1,8/10"))
  expect shorter.contains("│ │ Simplify: 19/12 = 1 7/12 │\n│ → 8/10 │ → 1 7/12 │")
  longer = screen_after("\r", app_with("S1,,52 - 31", "Amina,6,S1,83"))
  expect longer.contains("│ Tens: 5 + 3 = 8 │ │\n│ → 83 │ → 21 │")
}

test "a long working can be scrolled to its answer" {
  app = app_with("M1,,9876 × 5432", "Amina,6,M1,138264")
  expect not screen_after("\r", app).contains("→ 138264")
  expect screen_after("\r\t" + down.repeat(40), app).contains("→ 138264 │ → 53646432")
}

test "an answer that the pupil simplified is shown both ways" {
  expect screen_after(down.repeat(3) + "\r").contains("→ 2/8, sent as 1/4")
}

test "an unexplained answer gets no mistaken steps" {
  screen = screen_after(down.repeat(4) + "\r")
  expect screen.contains("No known slip gives this answer") and screen.contains("→ 99 │ → 85")
  expect not screen.contains("✗")
}

test "a reply that wasn't marked says why" {
  expect screen_after(down.repeat(5) + "\r").contains("“sijui”")
  expect screen_after(down.repeat(6) + "\r").contains("This question can't be worked here")
  expect screen_after(down.repeat(6) + "\r" + down).contains("no question with the id “Z9”")
}

test "every slip that fits is named, and each can be opened" {
  expect screen_after("\r")
    .contains("2 slips fit: Takes the smaller digit from the larger · Thinks 0 take")
  expect screen_after("\r").contains("✗ Ones: turn it round, 8 − 0 = 8")
  expect screen_after("\r" + right).contains("✗ Ones: 0 take away 8, write 8")
  expect screen_after("\r" + right + right) == screen_after("\r")
}

test "the next case goes back to the slip that was opened" {
  screen = screen_after("\r" + right + down)
  expect screen.contains("✗ Ones: turn it round, 8 − 2 = 6") and not screen.contains("slips fit")
}

// The questions that are suggested.

test "a question is suggested where two slips fit, and only there" {
  expect screen_after("\r")
    .contains("Ask S4 (620 - 158). This slip gives 538, but “Thinks 0 take away 7 is 7”")
  expect screen_after("\r" + right)
    .contains("Ask S4 (620 - 158). This slip gives 478, but “Takes the")
  expect not screen_after("\r" + down).contains("Ask")
}

test "a works the suggested question under both slips" {
  expect screen_after("\ra").contains("→ 538 │ → 478")
  expect screen_after("\ra" + escape) == screen_after("\r")
}

test "it says so if the bank can't tell two slips apart" {
  app = app_with("S1,,50 - 38", "Amina,4,S1,28")
  expect screen_after(each("\r", "\ra"), app)
    .contains("No question in the bank tells this slip from")
}

test "a question is passed over if these pupils have answered it, but not if others have" {
  questions = "S1,,50 - 38\nS2,,52 - 38\nS3,,520 - 138"
  expect screen_after("\r", app_with(questions, "Amina,4,S1,28\nAmina,5,S3,1")).contains("Ask S3")
  screen = screen_after("\r", app_with(questions, "Amina,4,S1,28\nAmina,4,S3,1"))
  expect screen.contains("Ask S2") and screen.contains("14 (right)")
}

test "with l on, a question is chosen for just the senders who are left" {
  rows = sent_by("Amina", "S1,28") + sent_by("Juma", "S1,28 S4,999 S1,12")
  app = app_with(whole_number_questions, rows)
  (all, last) = (screen_after("\r", app), screen_after("\rl", app))
  expect all.contains("│ S1 50 - 38 28 2 2 │") and all.contains("Ask S3 (52 - 38).")
  expect last.contains("│ S1 50 - 38 28 1 2 │") and last.contains("Ask S4 (620 - 158).")
}

test "a question is still suggested after a message with no answer, which is still listed" {
  expect screen_after("\r", amina_asks_again()).contains("Ask S3 (52 - 38).")

  unread = screen_after(down + down + "\r", amina_asks_again())
  expect unread.contains("╭ No answer found in the message ")
  expect unread.contains("S3 52 - 38 please resend 1 ")
}

test "a sum of decimals tells whole totals from working each side of the point apart" {
  app = app_with("P1,,2.7 + 1.5\nP2,,27.5 + 15.2\nP3,,2.75 + 1.58", "Amina,6,P1,3.12")
  screen = screen_after("\r", app, (120, 24))
  expect screen.contains(
    "2 slips fit: Writes a column's whole total · Works each side of the point apart"
  )
  expect screen.contains(
    "Ask P3 (2.75 + 1.58). This slip gives 3.1213, but “Works each side of the point apart” gives 3.133."
  )
}

test "a decimal times a whole number tells a kept point from a split one, and a sum doesn't" {
  (questions, reply) = ("P1,,0.3 × 0.2\nP2,,2.7 + 1.5", "Amina,6,P1,0.6")
  expect screen_after("\r", app_with(questions + "\nP3,,2.5 × 3", reply), (120, 24)).contains(
    "Ask P3 (2.5 × 3). This slip gives 7.5 (right), but “Works each side of the point apart” gives 6.15."
  )
  expect screen_after("\r", app_with(questions, reply))
    .contains("No question in the bank tells this slip from")
}

// The list that p opens.

test "p lists who sent the answer, and what they wrote" {
  expect screen_after("\rp").contains("Amina 4 East 28")
    and screen_after("\rp").contains("Baraka 4 West Ans: 28")
  expect not screen_after("\rc" + down + "\rp").contains("Baraka")
}

test "p shows the whole of a long name, class or message" {
  app = app_with(
    `A6,,"1,486 + 2,739"`,
    `Mary Wanjiku Njeri Kamau Otieno,Moi Avenue Primary 4 East,A6,"1,486 + 2,739 = The answer is 4,225"`,
  )
  expect screen_after("\rp", app, (each(40, 80), 24)).contains(each("Otieno", "East", "4,225"))
}

test "p gives the likeliest slip in each group that the answer is in" {
  app = amina_sends("S1,28 S4,538")
  expect screen_after("", app).contains("Takes the smaller digit from the larger 2 1 1 ")
  expect screen_after("", app).contains("Thinks 0 take away 7 is 7 1 1 1 ")
  expect screen_after(each("", down) + "\rp", app)
    .contains("Amina 4 East 28 Takes the smaller digit from the larger ")
}

test "p gives each pupil their own likeliest slip, where several slips fit" {
  rows = sent_by("Amina", "S1,28 S3,14 S1,28") + sent_by("", "S1,28 S4,538")
  app = app_with(rival_questions, rows + "Amina,4 West,S1,28")
  screen = screen_after("\rp", app)
  expect screen.count("Amina 4 East 28 Thinks 0 take away 7 is 7 ") == 2
  expect screen.contains("│ 4 East 28 Undecided ") and screen.contains("Amina 4 West 28 Undecided ")
  expect not screen_after("\r" + down + "p", app).contains("Likeliest")
}

test "p weighs answers on every topic, whatever the filter" {
  decimals = "t" + down + down + "\r"
  expect screen_after(decimals + "\rp", amina_sends("P1,3.12 A1,715"))
    .contains("Amina 4 East 3.12 Writes a column's whole total ")
}

test "the dialogs of p and a say once how to close them" {
  expect screen_after(each("\rp", "\ra")).count("escape close") == 1
}
