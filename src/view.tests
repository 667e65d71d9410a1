import system { FakeDisk }
import extra/tui
import ./app { Summary }
import ./bank { Bank }
import ./fixtures {
  amina_asks_again, amina_puts_it_right, amina_sends, app_with, revision_questions, rival_questions,
  sent_by, two_grades_app,
}
import ./marking
import ./pupil_model
import ./view/screens {
  choose, down, escape, header, home, left_key, render, right, row_of, saved_files, screen_after,
  up, whole_screen,
}

with Fs, Disk, FileInfo, FileControl = FakeDisk.new()

test "a line break in a message isn't shown as a question mark" {
  app = app_with("A1,,47 + 38", "Amina,4,A1,\"75\n85\"")
  expect not screen_after(each("\r", "\rp"), app).contains("?")
}

table Gap   | text: Str {
  nothing   | ""
  space     | " "
  tab       | "\t"
  line_feed | "\n"
  cr_lf     | "\r\n"
  bare_cr   | "\r"
}

type Gaps = List<Gap> where it.size <= 8

// A quoted cell. Its words are made of a letter that the screens have nowhere else.
fn cell(letter: Str, gaps: Gaps) -> Text {
  word = letter.repeat(7)
  "\"{word}{gaps.map(gap => gap.text + word).join("")}\""
}

test "no cell gains a question mark on any screen, and p shows all of a reply" (
  pupil: Gaps,
  class: Gaps,
  message: Gaps,
  other: Gaps,
) {
  (id, topic, question) = (cell("Д", other), cell("Л", other), cell("Ф", other))
  sender = "{cell("Ж", pupil)},{cell("Ц", class)}"
  sent = cell("Ю", message)

  // The reply is unreadable, is to a word problem, or is to a question that isn't in the bank.
  for bank in ["{id},{topic},47 + 38", "{id},{topic},{question}", "A1,,47 + 38"] {
    app = app_with(bank, "{sender},{id},{sent}")
    for keys in ["\r", "\rp", "t", "c", "t{down}\r", "c{down}\r", "v", "v\r"] {
      expect not screen_after(keys, app).contains("?")
    }

    senders = screen_after("\rp", app)
    for (letter, gaps) in [("Ж", pupil), ("Ц", class), ("Ю", message)] {
      expect senders.count(letter) == 7 * (gaps.size + 1)
    }
  }

  // The question is the one to ask next.
  spaced = other.map(gap => gap.text).join("")
  app = app_with("S1,,50 - 38\n{id},,\"52{spaced}- 38\"", "Amina,4,S1,28")
  for keys in ["\r", "\ra", "v\r"] { expect not screen_after(keys, app).contains("?") }
}

test "a message can't send codes to the terminal" {
  app = app_with("S1,,50 - 38", "A\x1b[2J,4\x07,S1,\x1b]0;x\x07")
  screen = screen_after(each("\r", "\rp", "c", "v", "v\r"), app)
  expect not screen.contains("\x1b") and not screen.contains("\x07")
}

test "v switches between the slips and the pupils, on the first screen only" {
  expect screen_after("v").contains("Pupil Class Right Wrong Undecided Main slip")
  expect screen_after(down + "vv") == screen_after(down)
  expect screen_after("\rv") == screen_after("\r")
  expect screen_after("v", App(fixtures.small_bank(), [])).contains("There are no replies here.")
}

test "the top line and the keys' help mention l on every screen" {
  (keys, app) = (each("", "\r", "v", "v\r"), amina_puts_it_right())
  (off, on) = (screen_after(keys, app), screen_after(keys + "l", app))
  expect not off.contains("Last tries") and off.contains("l last tries")
  expect on.lines()[0].contains("Last tries") and on.contains("l all replies")
  expect screen_after(keys + "ll", app) == off
}

test "a long topic doesn't push Last tries off the top line" {
  app = app_with("A1,{"Addition ".repeat(12)},47 + 38", "Amina,4,A1,75")
  expect screen_after("lt" + down + "\r", app).lines()[0].contains("Last tries Addition")
}

test "l does nothing in a dialog, like t and c" {
  keys = each("t", "c", "\rp", "\ra")
  expect screen_after(keys + "l" + escape) == screen_after(keys + escape)
}

test "l works when there are no replies" {
  screen = screen_after(each("l", "vl"), App(fixtures.small_bank(), []))
  expect screen.contains("Last tries") and screen.contains("There are no replies here.")
}

test "a pupil or a class is one, whatever its capitals and spaces" {
  app = app_with(revision_questions, """
    Amina Ali,4 East,A1,75
    AMINA  ali,4\u{a0}east,A1,85
    Juma,4 EAST,A1,75
    Amina Ali,4 West,A1,75
    """)
  expect screen_after("v", app).contains("╭ 3 pupils ")
  expect app.choices(:class) == [none, "4 East", "4 West"]
  expect screen_after("vl", app).contains("│ Amina Ali 4 East 1 0 0 │")
  expect screen_after("l", app).contains("Forgets the carry 2 2 ")
}

test "an accent may be typed as its own character, but a name without it is another pupil's" {
  first = "Wanjirũ,4 East,S1,28\n"
  app = app_with(revision_questions, first + "WANJIRU\u{303},4 East,S3,26")
  expect screen_after("v", app).contains("╭ 1 pupil ")
  expect screen_after("v", app).contains("│ Wanjirũ 4 East 0 2 0 ")
  expect screen_after("v\r", app).contains("Likeliest: Takes the smaller digit from the larger.")

  two = app_with(revision_questions, first + "Wanjiru,4 East,S3,26")
  expect screen_after("v", two).contains("╭ 2 pupils ")
}

test "a pupil and a class are shown and saved as first spelled, even if that reply is left out" {
  app = app_with(revision_questions, "Juma,4 east,A1,85\namina,4 East,A1,hello\nAMINA,4 EAST,S1,28")
  subtraction = "t" + down + down + "\r"
  expect screen_after(subtraction + "\rp", app).contains("│ amina 4 east 28 ")
  expect screen_after(subtraction + "vs", app).contains("│ amina 4 east 0 1 1 │")
  expect saved_files() == [("follow-up.csv", header + "amina,4 east,S3,52 - 38\n")]
}

// The groups, and each pupil's row and questions to ask. A pupil is known by their first reply.
fn findings(rows: Str, last_tries: Bool) -> (List<Summary>, List<Text>) {
  var app = app_with(pupil_model.question_rows(), rows)
  if last_tries { app.switch_tries() }
  app.switch_list()
  roster = app.roster else panic("it was switched to")
  pupils = roster.rows.map(row => {
    running = row.chosen.map(at => row.pupil.in_the_running(roster.replies[at].slips()))
    "{row.pupil.sent} {row.right} {row.wrong} {row.undecided} {row.main_slips} {running}"
  })

  questions = roster.follow_ups().map(each => "{each.pupil.sent[0]} is asked {each.question}")
  (app.summaries.value, (pupils + questions).sorted())
}

test "retyping names and classes changes no count, likeliest slip or question to ask" (
  inbox: pupil_model.Inbox,
  spellings: [(fixtures.Spelling, fixtures.Spelling); 14],
  last_tries: Bool,
) {
  all = pupil_model.receive(inbox)
  var retyped = ""
  for at, sent in all {
    (pupil, class) = (spellings[at].0.of(sent.sender.pupil), spellings[at].1.of(sent.sender.class))
    retyped.add("\"{pupil}\",\"{class}\",{sent.asked.name},{sent.message}\n")
  }

  expect findings(retyped, last_tries) == findings(pupil_model.reply_rows(all), last_tries)
}

// Each question that an opened slip suggests, and that s would save.
fn all_advice(rows: Str, last_tries: Bool) -> List<Text> {
  var app = app_with(pupil_model.question_rows(), rows), advice = List<Text>()
  if last_tries { app.switch_tries() }
  for row in 0..app.summaries.count(summary => summary.group.heading is :slip(_)) {
    app.selected = row
    app.open_selected()
    var review = app.review.take() else panic("it was opened")
    for case in 0..review.cases.size {
      review.select(case)
      advice.push("{review.rivals.map(rival => rival.suggestion?.entry.id else "nothing")}")
    }
  }

  app.switch_list()
  roster = app.roster else panic("it was switched to")
  advice + roster.follow_ups().map(each => "{look.pupil(each.pupil.value)}: {each.question}")
}

test "messages with no answer change nothing that's suggested or asked" (
  inbox: pupil_model.Inbox,
  last_tries: Bool,
) {
  // Everyone sends one to every question, before their answers and after.
  chatter = pupil_model.Sender.all.flat_map(
    sender => pupil_model.Asked.all.map(asked => pupil_model.Texted {
      sender,
      asked,
      says: :no_answer,
    })
  )
  expect all_advice(
    pupil_model.reply_rows(pupil_model.receive(chatter + inbox + chatter)),
    last_tries,
  ) == all_advice(pupil_model.reply_rows(pupil_model.receive(inbox)), last_tries)
}

const long_topic = "Addition of two-digit numbers with regrouping, week 3"
const first_topic_and_class = "t" + down + "\rc" + down + "\r"

fn top_line(keys: Str, app: App, size: (Size, Size) = (80, 24)) -> Text {
  screen_after(keys, app, size).lines()[0]
}

test "a long topic is shortened, so that the top line has the class" {
  app = app_with("A1,\"{long_topic}\",47 + 38", "Amina,4 East,A1,75")
  keys = first_topic_and_class + each("", "\r", "v", "v\r")
  expect top_line(keys, app)
    == "Why that wrong answer Addition of two-digit numbers with regrouping… · 4 East"
  expect top_line(keys + "l", app)
    == "Why that wrong answer Last tries Addition of two-digit numbers wit… · 4 East"
  expect top_line(keys + "l", app, (160, 24))
    == "Why that wrong answer Last tries {long_topic} · 4 East"
}

test "no dialog hides the top line" {
  keys = first_topic_and_class + "l"
  expect top_line(keys + each("t", "c", "\rp", "\ra"), amina_sends("S1,28", revision_questions))
    == "Why that wrong answer Last tries Subtraction · 4 East"
}

// What's in the middle of a topic or a class. Some take more or fewer columns than characters.
table Filler | text: Str  | drawn: Str {
  letter     | "a"        | "a"
  accented   | "u\u{303}" | "u\u{303}"
  wide       | "語"       | "語"
  control    | "\x07"     | "?"
  line_break | "a\n"      | "a "
  tab        | "a\t"      | "a "
}

type Repeats = Int where 0 <= it <= 50
type Wide = Int where 80 <= it <= 170
data Named { filler: Filler, repeats: Repeats }

fn Named.cell(self, end: Str) -> Text { "\"{end}{@filler.text.repeat(@repeats)}{end}\"" }
fn Named.drawn(self, end: Str) -> Text { "{end}{@filler.drawn.repeat(@repeats)}{end}" }

test "from 80 columns, the top line has the topic and the class, cut only as they have to be" (
  topic: Named,
  class: Named,
  columns: Wide,
  last_tries: Bool,
  screen: u8,
) {
  app = app_with("S1,{topic.cell("T")},50 - 38", "Amina,{class.cell("C")},S1,28")
  keys = ["", "\r", "v", "v\r", "\rp", "\ra", "t", "c"][screen % 8]
  tries = if last_tries { "l" } else { "" }
  line = top_line(first_topic_and_class + tries + keys, app, (columns, 24))

  start = if last_tries { "Why that wrong answer Last tries " } else { "Why that wrong answer " }
  expect line.starts_with(start) and line.contains(" · ")
  shown = line.trim_prefix(start).split_text(" · ").list()
  wholes = [topic.drawn("T"), class.drawn("C")]

  // There's a column at each edge, and one more between the parts than `line` has kept.
  room = columns - 2 - start.size - (if last_tries { 2 } else { 1 }) - 3
  both_fit = wholes.sum(whole => tui.display_width(whole)) <= room
  for at, whole in wholes {
    if shown[at] == whole { continue }
    expect not both_fit and tui.display_width(whole) > 16
    expect shown[at].ends_with("…") and whole.starts_with(shown[at].trim_suffix("…"))
    expect tui.display_width(shown[at]) >= 16
  }
}

test "empty rows above either header are passed over, but count in a line number" {
  separator = each(",", ";")
  bank = Bank.read(",,\nid,topic,question\n{revision_questions}".replace(",", separator))
  top = ",,,\n \npupil,class,question,answer\n"
  replies = marking.read_replies("{top}Amina,4 East,A1,75\n".replace(",", separator))
  screen = screen_after("", App(bank, marking.mark_all(replies, bank)))
  expect screen.contains(" 1 reply, 1 explained") and screen.contains("Forgets the carry 1 1 ")

  _ = marking.read_replies("{top}Amina,4 East,A1\n".replace(",", separator)) catch e {
    expect e.message.contains("line 4")
    return
  }

  panic("a row of three cells was accepted")
}

type Columns = Int where 1 <= it <= 120
type Rows = Int where 1 <= it <= 40

test "whatever is pressed, on any screen, what's shown fits the case and the filter" (
  choices: List<u8>,
  size: (Columns, Rows),
) {
  // Two more replies put a slip right, and spoil a right answer, so that l has some to leave out.
  rows = fixtures.replies + "\nAmina,4 East,S1,12\nChebet,4 East,A1,715"
  bank = fixtures.small_bank()
  var app = App(bank, marking.mark_all(marking.read_replies(rows), bank))
  var session = ui.Session.new(size)
  _ = render(edit session, edit app)
  for choice in choices.first_items(60) {
    events = session.active_events()
    session.send_event(events[choice % events.size])
    _ = render(edit session, edit app)

    if app.roster is some(roster) and roster.profile is some(profile) {
      expect profile.chosen.all(at => app.filter.allows(profile.replies[at]))
      slips = profile.reply(profile.selected).slips()
      expect if profile.shown is some(slip) { slips.has(slip) } else { slips.is_empty() }
    }

    review = app.review else continue
    expect review.cases.all(case => case.all(at => app.filter.allows(review.replies[at])))

    var named = review.rivals.map(rival => rival.slip)
    if review.shown is some(slip) { named.push(slip) }
    expect Set.of(named) == Set.of(review.example(review.selected).slips())
  }
}
