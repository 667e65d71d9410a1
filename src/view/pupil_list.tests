import system { FakeDisk }
import /src/fixtures {
  amina_asks_again, amina_sends, app_with, revision_questions, rival_questions, sent_by,
  two_grades_app,
}
import ./screens { down, saved_files, saved_header, screen_after }

with Fs, Disk, FileInfo, FileControl = FakeDisk.new()

// The rows.

test "a pupil's row has their counts and their main slip" {
  expect screen_after("v", amina_sends("S1,28")).contains("│ Amina 4 East 0 1 1 │")
  expect screen_after("v", amina_sends("S1,28 S4,538"))
    .contains("│ Amina 4 East 0 2 0 Takes the smaller digit from the larger │")
  expect screen_after("v", amina_sends("S1,28 S4,538 S4,538 S3,14"))
    .contains("│ Amina 4 East 1 3 1 Takes the smaller digit from the larger │")
}

test "the most wrong answers come first, and then the class and the name" {
  expect screen_after("v", two_grades_app()).contains("""
    │ Njeri, M Grade 4 0 2 1 │
    │ Otieno Grade 4 1 2 0 Borrows without taking one off +1 │
    │ Zawadi Grade 10 0 2 2 │
    │ Baraka Grade 4 0 0 0 │
    """)
}

test "a long name leaves room for the counts and a tie, and is given in full below" {
  (name, class) = ("Mary Wanjiku Njeri Kamau Otieno", "Moi Avenue Primary 4 East")
  rows = "{name},{class},S4,538\n{name},{class},A1,715"
  screen = screen_after("v", app_with(rival_questions, rows))
  expect screen.contains("… 0 2 0 Takes the") and screen.contains("… +1 │")
  expect screen.contains("{name} · {class}")
  expect screen.contains("Takes the smaller digit from the larger · Writes a column's")
}

test "t and c narrow the slips and the pupils alike" {
  (app, decimals) = (amina_sends("P1,3.12 A1,715"), "t" + down + down + "\r")
  expect screen_after("v" + decimals, app)
    .contains("│ Amina 4 East 0 1 0 Writes a column's whole total │")
  expect screen_after("v" + decimals, app) == screen_after(decimals + "v", app)
  expect screen_after("v" + decimals + "v", app) == screen_after(decimals, app)
}

test "the last try is kept even if it's wrong and an earlier one was right" {
  app = app_with(rival_questions, sent_by("Amina", "A1,85 A1,75 A1,75"))
  expect screen_after("v", app).contains("│ Amina 4 East 1 2 0 ")
  expect screen_after(each("vl", "lv"), app).contains("│ Amina 4 East 0 1 0 ")
  expect screen_after("vl\r", app).contains("Result │\n│ A1 47 + 38 75 Forgets the carry │\n╰")
  expect screen_after("vv", app).contains("Right answers")
  expect not screen_after("vlv", app).contains("Right answers")
}

// Saving.

test "s saves each of a pupil's questions once, and says so" {
  app = amina_sends(each("S1,28", "S2,35 S1,28"))
  expect screen_after("vs", app).contains("Saved 1 row to follow-up.csv.")
  expect saved_files() == [("follow-up.csv", saved_header + "Amina,4 East,S4,620 - 158\n")]
}

test "s saves no file if there's nothing to ask" {
  app = amina_sends(each("S1,28 S4,538", "S1,28 S4,538 S4,538 S3,14", ""))
  expect screen_after("vs", app).contains("There's nothing to ask, so no file was saved.")
  expect saved_files().is_empty()
}

test "s works only in the list of pupils" {
  _ = screen_after(each("s", "\rs", "v\rs", "vts"), amina_sends("S1,28"))
  expect saved_files().is_empty()
}

test "a blank name has a row, but nothing is saved for it, or for a namesake" {
  rows = "Amina,4 East,S1,28\nAmina,4 West,S4,538\n" + sent_by("", "S1,28 S4,538")
  screen = screen_after("vs", app_with(rival_questions, rows))
  expect screen.contains("│ No name 4 East 0 2 1 ") and screen.contains("│ Amina 4 East 0 1 1 │")
  expect saved_files() == [("follow-up.csv", saved_header + "Amina,4 East,S4,620 - 158\n")]
}

test "s saves the chosen pupils in the list's order, and a second s takes the next name" {
  grade_10 = "c" + down + down + "\r"
  screen = screen_after("vs" + grade_10 + "s", two_grades_app())
  expect screen.contains("Saved 1 row to follow-up-2.csv.")
  zawadi = "Zawadi,Grade 10,S4,620 - 158\n"
  expect saved_files() == [
    ("follow-up.csv", saved_header + "\"Njeri, M\",Grade 4,P2,2.75 + 1.58\n" + zawadi),
    ("follow-up-2.csv", saved_header + zawadi),
  ]

  expect not screen_after("vs" + grade_10, two_grades_app()).contains("Saved")
}

test "s saves no question for an earlier try that's left out" {
  app = app_with(rival_questions, "Amina,4 East,S1,28\nJuma,4 East,S1,28\nAmina,4 East,S1,12")
  expect screen_after("vsls", app).contains("│ Amina 4 East 1 0 0 │")
  juma = "Juma,4 East,S4,620 - 158\n"
  expect saved_files() == [
    ("follow-up.csv", saved_header + "Amina,4 East,S4,620 - 158\n" + juma),
    ("follow-up-2.csv", saved_header + juma),
  ]

  expect not screen_after("vsl", app).contains("Saved")
}

test "a question is still asked after a message with no answer" {
  _ = screen_after("vs", amina_asks_again())
  expect saved_files() == [("follow-up.csv", saved_header + "Amina,4 East,S3,52 - 38\n")]
}

test "trying a sum under one id uses up its others" {
  expect screen_after("vs", amina_sends("S1,28 S3,99", revision_questions))
    .contains("There's nothing to ask")
  expect saved_files().is_empty()
  expect screen_after(
    "\r",
    amina_sends("S1,28 S3,99", revision_questions + "\nS5,Revision,1052 - 38"),
  ).contains("Ask S5 ")
}

test "a sum with more zeros after its points isn't the one that was tried" {
  questions = "P1,Decimals,2.7 + 1.5\nP2,Decimals,2.75 + 1.58\nP3,Decimals,2.750 + 1.580"
  _ = screen_after("vs", amina_sends("P1,3.12 P2,99", questions))
  expect saved_files() == [("follow-up.csv", saved_header + "Amina,4 East,P3,2.750 + 1.580\n")]
}

test "s never saves a sum that was tried, though an opened slip may still suggest it" {
  app = amina_sends("S1,28 S3,99", "S1,Subtraction,50 - 38\nS3,Subtraction,52 - 38")
  expect screen_after("\r", app).contains("Ask S3 (52 - 38).")
  expect screen_after("vs", app).contains("There's nothing to ask, so no file was saved.")
  expect saved_files().is_empty()
}

test "s saves a sum once, under the earliest of the ids that were chosen" {
  app = amina_sends("S1,28 S8,35", revision_questions + "\nS8,Revision,70 - 45")
  expect screen_after("v\r", app).contains("Undecided. Ask S3 ")
  expect screen_after("v\r" + down, app).contains("Undecided. Ask S9 ")

  revision = "t" + down + "\r"
  _ = screen_after("vs" + revision + "s", app)
  expect saved_files() == [
    ("follow-up.csv", saved_header + "Amina,4 East,S3,52 - 38\n"),
    ("follow-up-2.csv", saved_header + "Amina,4 East,S9,52−38\n"),
  ]
}

test "it says so if saving fails, and carries on" {
  Fs.free_bytes = 0
  expect screen_after("vs", two_grades_app()).contains("Couldn't save ")
  expect screen_after("vs\r", two_grades_app()) == screen_after("v\r", two_grades_app())
  expect saved_files().is_empty()
}
