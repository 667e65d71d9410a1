import system { FakeDisk }
import /src/fixtures {
  amina_sends, app_with, revision_questions, rival_questions, sent_by, two_grades_app,
  whole_number_questions,
}
import /src/pupil_model
import ./screens { choose, down, escape, left_key, right, row_of, screen_after, up, whole_screen }

with Fs, Disk, FileInfo, FileControl = FakeDisk.new()

const smaller_title = "“Takes the smaller digit from the larger”"
const zero_title = "“Thinks 0 take away 7 is 7”"

// Opening a pupil, and their replies.

test "an opened pupil has each reply in the file's order, with its question, message and result" {
  app = amina_sends("S1,Ans.28 S4,538 S2,25 A1,99 P2,sijui Z9,5 P1,3.12")
  expect whole_screen("v\r", app).contains("""
    │ S1 50 - 38 Ans.28 Likeliest: Takes the smaller digit from the larger │
    │ S4 620 - 158 538 Takes the smaller digit from the larger │
    │ S2 70 - 45 25 Right │
    │ A1 47 + 38 99 Unexplained │
    │ P2 2.75 + 1.58 sijui No answer found in the message │
    │ Z9 Unknown question 5 Set aside │
    │ P1 2.7 + 1.5 3.12 Undecided │
    """)
  expect screen_after("v\r\t" + down, app).contains("The message was “Ans.28”.")
}

test "Esc goes back to the pupil's row, and v does nothing until then" {
  expect screen_after("v" + down + "\r" + escape) == screen_after("v" + down)
  expect screen_after("v\rv") == screen_after("v\r")
}

test "a narrowed pupil has just the chosen replies, but is weighed on them all" {
  (app, decimals) = (amina_sends("P1,3.12 A1,715"), "t" + down + down + "\r")
  screen = whole_screen(each("v\r" + decimals, decimals + "v\r"), app)
  expect screen.contains(
    "Result │\n│ P1 2.7 + 1.5 3.12 Likeliest: Writes a column's whole total │\n╰"
  )
  expect screen.contains("fit: Writes a column's whole total · Works each side of the point apart")
  expect screen.contains("A1 (47 + 38), answered 715.")
}

test "narrowing takes an open pupil back to their first reply" {
  app = amina_sends("S3,26 S4,538", whole_number_questions)
  expect screen_after("v\r" + down, app).contains("╭ 620 - 158, answered 538 ")

  screen = screen_after("v\r" + down + "c" + down + "\r", app)
  expect screen.contains("All topics · 4 East") and screen.contains("╭ Amina · 4 East ")
  expect screen.contains("╭ 52 - 38, answered 26 ")
}

test "narrowing closes a pupil who has no replies left" {
  grade_10 = "c" + down + down + "\r"
  expect screen_after("v\r" + grade_10, two_grades_app())
    == screen_after(grade_10 + "v", two_grades_app())
}

test "l keeps a pupil selected, and open, though their row moves" {
  app = app_with(
    rival_questions,
    sent_by("Otieno", "A1,75 S3,24 S3,14") + sent_by("Zawadi", "A1,75 S3,24"),
  )
  expect row_of(screen_after("v", app), "Otieno 4 East 1 2 0 Borrows without taking one off +1 ")
    == 0

  open = screen_after("v\rl", app)
  expect open.contains("╭ Otieno · 4 East ")
  expect open.contains("Result │\n│ A1 47 + 38 75 Forgets the carry │\n│ S3 52 - 38 14 Right │\n╰")

  list = screen_after("v\rl" + escape, app)
  expect row_of(list, "Otieno 4 East 1 1 0 Forgets the carry │") == 1
  expect list.contains("│ Otieno · 4 East ")
}

// The likeliest slip, and the questions that favour each.

test "the likeliest slip's working is first, and Left and Right show the others" {
  app = amina_sends("S1,28 S3,14")
  screen = screen_after("v\r", app)
  expect screen.contains("Likeliest: Thinks 0 take away 7 is 7.")
  expect screen.contains("✗ Ones: 0 take away 8, write 8")
  expect screen_after("v\r" + each(left_key, right), app).contains("✗ Ones: turn it round")
  expect screen_after("v\r" + right + right, app) == screen
  expect screen_after("v\r" + right + down + up, app) == screen

  right_answer = screen_after("v\r" + down, app)
  expect right_answer.contains("The answer is right") and not right_answer.contains("✗")
}

test "the questions that favour each slip are shown, with the pupil's answers" {
  app = amina_sends("S1,28 S4,538 S4,538 S3,14")
  expect whole_screen("v\r", app).contains("""
    │ 1 question favours {smaller_title} over {zero_title}: S4 (620 - 158), answered 538. │
    │ 1 question favours {zero_title} over {smaller_title}: S3 (52 - 38), answered 14. │
    """)
  expect screen_after("v\r\t" + down.repeat(9), app).contains("S3 (52 - 38), answered 14.")
}

test "a question that favours a slip has each way that its answer was written" {
  expect whole_screen("v\r", amina_sends("S1,28 S4,538 S4,538.0", whole_number_questions)).contains(
    "│ 1 question favours {smaller_title} over {zero_title}: S4 (620 - 158), answered 538 and 538.0. │"
  )
}

test "l doesn't change which slip is likeliest, or the questions that favour it" {
  app = app_with(rival_questions, sent_by("Amina", "S1,28 S4,538 S4,462"))
  expect screen_after("l\rp", app)
    .contains("Amina 4 East 28 Takes the smaller digit from the larger ")
  screen = whole_screen("lv\r", app)
  expect screen.contains("│ S1 50 - 38 28 Likeliest: Takes the smaller digit from the larger │")
  expect screen.contains("S4 (620 - 158), answered 538.")
}

test "a sum under two ids favours a slip once, though its replies are still counted by id" {
  (app, keys) = (
    amina_sends("S1,28 S3,26 S9,26 S4,478", revision_questions + "\nS4,Subtraction,620 - 158"),
    each("v", "lv"),
  )
  expect screen_after(keys, app)
    .contains("│ Amina 4 East 0 4 1 Takes the smaller digit from the larger │")

  opened = whole_screen(keys + "\r", app)
  expect opened.contains("Undecided, with no question to ask")
  expect opened.contains("""
    │ 1 question favours {smaller_title} over {zero_title}: S3 (52 - 38), answered 26. │
    │ 1 question favours {zero_title} over {smaller_title}: S4 (620 - 158), answered 478. │
    """)
  expect whole_screen(keys + "v\r", app).contains("│ S3 52 - 38 26 1 1 │\n│ S9 52−38 26 1 1 │")
}

test "a sum that's answered under two ids can favour each slip, under the id that did" {
  expect whole_screen("v\r", amina_sends("S1,28 S9,26 S3,14", revision_questions)).contains("""
    │ 1 question favours {smaller_title} over {zero_title}: S9 (52−38), answered 26. │
    │ 1 question favours {zero_title} over {smaller_title}: S3 (52 - 38), answered 14. │
    """)
}

// The question to ask.

test "an undecided answer has its question to ask, and what each slip in the running gives" {
  screen = screen_after("v\r", amina_sends("S2,35"))
  expect screen.contains("""
    │ Undecided. Ask S4 (620 - 158). │
    │ {smaller_title} gives 538. │
    │ {zero_title} gives 478. │
    │ “Borrows without taking one off” gives 572. │
    """)

  narrower = screen_after("v\r", amina_sends("S2,35 S1,28"))
  expect narrower.contains("gives 478.") and not narrower.contains("572")
  expect screen_after("v\r", amina_sends("S1,28 S4,462")).contains("{zero_title} gives 14 (right).")
  expect screen_after("v\r", app_with("P3,,0.5 + 0.5\nA1,,47 + 38", "Juma,4,P3,0.1"))
    .contains("“Works each side of the point apart” can't be made on it.")
}

test "it says why there's no question to ask" {
  nothing = "Undecided, with no question to ask: "
  expect screen_after("v\r", amina_sends("S1,28 S4,538 S4,538 S3,14"))
    .contains(nothing + "no new one in the bank")
  expect screen_after("v\r", app_with(fixtures.circle_questions, fixtures.circle_replies))
    .contains(nothing + "each slip is behind another.")
  expect screen_after("v\r", app_with(rival_questions, ",4,S1,28"))
    .contains(nothing + "the reply has no name.")
}

// All of those, on generated replies.

test "each pupil's screen agrees with the plain model" (
  inbox: pupil_model.Inbox,
  by_topic: Bool,
  last_tries: Bool,
) {
  all = pupil_model.receive(inbox)
  app = app_with(pupil_model.question_rows(), pupil_model.reply_rows(all))
  var keys = if by_topic { choose("t", all.map(sent => sent.asked.topic)) } else { "" }
  if last_tries { keys += "l" }
  filter = pupil_model.filter_for(all[0], by_topic, false, last_tries)
  for row, line in pupil_model.lines(all, filter) {
    for at, sent in pupil_model.chosen(all, line.sender, filter) {
      if sent.slips.size < 2 { continue }
      screen = screen_after(keys + "v" + down.repeat(row) + "\r" + down.repeat(at), app, (250, 60))
      check_weighing(screen, all, sent)
    }
  }
}

fn check_weighing(screen: Str, all: [pupil_model.Sent], sent: pupil_model.Sent) {
  running = pupil_model.running(all, sent)
  expect screen.contains("slips fit: {sent.slips.map(slip => slip.title).join(" · ")} ")
  expect screen.contains("│ {(running.first() else sent.slips[0]).title} │ Correct working")
  expect screen.contains(match (running[..], pupil_model.to_ask(all, sent)) {
    ([only], _) => "│ Likeliest: {only.title}. │"
    (_, some(asked)) => "│ Undecided. Ask {asked.name} ({asked.text}). │"
    else => "│ Undecided, with no question to ask"
  })

  for first in sent.slips {
    for second in sent.slips {
      (count, pair) = (
        pupil_model.favouring(all, sent.sender, first, second),
        "“{first.title}” over “{second.title}”",
      )
      expect if count == 0 {
        not screen.contains(pair)
      } else {
        screen.contains("│ {count.with_noun("question favours", "questions favour")} {pair}")
      }
    }
  }
}
