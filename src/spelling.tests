import system { FakeDisk }
import ./app { Summary }
import ./fixtures { Spelling, app_with, revision_questions }
import ./intake { mark_all }
import ./pupil_model
import ./view/screens { down, saved_files, saved_header, screen_after }

with Fs, Disk, FileInfo, FileControl = FakeDisk.new()

test "a pupil or a class is one, whatever its capitals and spaces" {
  app = app_with(revision_questions, """
    Amina Ali,4 East,A1,75
    AMINA  ali,4\u{a0}east,A1,85
    Juma,4 EAST,A1,75
    Amina Ali,4 West,A1,75
    """)
  expect screen_after("v", app).contains("╭ 3 pupils ")
  expect app.choices(:class) == [none, "4 East", "4 West"]
  expect screen_after("vl", app).contains("│ Amina Ali 4 East 1 0 0 │")
  expect screen_after("l", app).contains("Forgets the carry 2 2 ")
}

test "an accent may be typed as its own character, but a name without it is another pupil's" {
  first = "Wanjirũ,4 East,S1,28\n"
  app = app_with(revision_questions, first + "WANJIRU\u{303},4 East,S3,26")
  expect screen_after("v", app).contains("╭ 1 pupil ")
  expect screen_after("v", app).contains("│ Wanjirũ 4 East 0 2 0 ")
  expect screen_after("v\r", app).contains("Likeliest: Takes the smaller digit from the larger.")

  two = app_with(revision_questions, first + "Wanjiru,4 East,S3,26")
  expect screen_after("v", two).contains("╭ 2 pupils ")
}

test "a pupil and a class are shown and saved as first spelled, even if that reply is left out" {
  app = app_with(revision_questions, "Juma,4 east,A1,85\namina,4 East,A1,hello\nAMINA,4 EAST,S1,28")
  subtraction = "t" + down + down + "\r"
  expect screen_after(subtraction + "\rp", app).contains("│ amina 4 east 28 ")
  expect screen_after(subtraction + "vs", app).contains("│ amina 4 east 0 1 1 │")
  expect saved_files() == [("follow-up.csv", saved_header + "amina,4 east,S3,52 - 38\n")]
}

// The groups, and each pupil's row and questions to ask. A pupil is known by their first reply.
fn findings(rows: Str, last_tries: Bool) -> (List<Summary>, List<Text>) {
  var app = app_with(pupil_model.question_rows(), rows)
  if last_tries { app.switch_tries() }
  app.switch_list()
  roster = app.roster else panic("it was switched to")
  pupils = roster.rows.map(row => {
    running = row.chosen.map(at => row.pupil.in_the_running(roster.replies[at].slips()))
    "{row.pupil.sent} {row.right} {row.wrong} {row.undecided} {row.main_slips} {running}"
  })

  questions = roster.follow_ups().map(each => "{each.pupil.sent[0]} is asked {each.to_ask}")
  (app.summaries.value, (pupils + questions).sorted())
}

test "retyping names and classes changes no count, likeliest slip or question to ask" (
  inbox: pupil_model.Inbox,
  spellings: [(Spelling, Spelling); 14],
  last_tries: Bool,
) {
  all = pupil_model.receive(inbox)
  var retyped = ""
  for at, sent in all {
    (pupil, class) = (spellings[at].0.of(sent.sender.pupil), spellings[at].1.of(sent.sender.class))
    retyped.add("\"{pupil}\",\"{class}\",{sent.asked.name},{sent.message}\n")
  }

  expect findings(retyped, last_tries) == findings(pupil_model.reply_rows(all), last_tries)
}

// No two of these are the same name, though some are close. Each may be a pupil's or a class's.
table Name  | text: Str {
  accented  | "Wanjirũ wa Njeri"
  plain     | "Wanjiru wa Njeri"
  joined    | "Wanjirũ waNjeri"
  reordered | "Njeri wa Wanjirũ"
  blank     | ""
}

data Typed { name: Name, spelling: Spelling }
data From { pupil: Typed, class: Typed }

fn Typed.text(self) -> Text { @spelling.of(@name.text) }

test "however they're typed, each pupil and each class has just its first spelling" (
  senders: List<From>,
) {
  sent = senders.map(each => Reply {
    sender: Sender { name: each.pupil.text(), class: each.class.text() },
    question_id: "A1",
    answer: "",
  })

  for at, each in mark_all(sent, fixtures.small_bank()) {
    in_class = senders.filter(other => other.class.name == senders[at].class.name)
    theirs = in_class.filter(other => other.pupil.name == senders[at].pupil.name)
    sender = Sender { name: theirs[0].pupil.text(), class: in_class[0].class.text() }
    expect each.reply == Reply { ..sent[at], sender }
  }
}
