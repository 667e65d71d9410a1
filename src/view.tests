import system { FakeDisk }
import extra/tui
import ./fixtures {
  amina_puts_it_right, amina_sends, app_with, revision_questions, whole_number_questions,
}
import ./intake { mark_all }
import ./reply { read_replies }
import ./view/screens { down, escape, left_key, render, screen_after, whole_screen }

with Fs, Disk, FileInfo, FileControl = FakeDisk.new()

// The keys that every screen has.

test "v switches between the slips and the pupils, on the first screen only" {
  expect screen_after("v").contains("Pupil Class Right Wrong Undecided Main slip")
  expect screen_after(down + "vv") == screen_after(down)
  expect screen_after("\rv") == screen_after("\r")
  expect screen_after("v", App(fixtures.small_bank(), [])).contains("There are no replies here.")
}

test "Left goes back through the slips that fit, and round, in an opened slip or pupil" {
  (open, app) = (each("\r", "v\r"), amina_sends("S2,35", whole_number_questions))
  for turns, title in [
    "Takes the smaller digit from the larger",
    "Borrows without taking one off",
    "Thinks 0 take away 7 is 7",
  ] {
    expect whole_screen(open + left_key.repeat(turns), app).contains("│ {title} │ Correct working")
  }

  expect whole_screen(open + left_key.repeat(3), app) == whole_screen(open, app)
}

test "the top line and the keys' help mention l on every screen" {
  (keys, app) = (each("", "\r", "v", "v\r"), amina_puts_it_right())
  (off, on) = (screen_after(keys, app), screen_after(keys + "l", app))
  expect not off.contains("Last tries") and off.contains("l last tries")
  expect on.lines()[0].contains("Last tries") and on.contains("l all replies")
  expect screen_after(keys + "ll", app) == off
}

test "l does nothing in a dialog, like t and c" {
  keys = each("t", "c", "\rp", "\ra")
  expect screen_after(keys + "l" + escape) == screen_after(keys + escape)
}

test "l works when there are no replies" {
  screen = screen_after(each("l", "vl"), App(fixtures.small_bank(), []))
  expect screen.contains("Last tries") and screen.contains("There are no replies here.")
}

type Columns = Int where 1 <= it <= 120
type Rows = Int where 1 <= it <= 40

test "whatever is pressed, on any screen, what's shown fits the case and the filter" (
  choices: List<u8>,
  size: (Columns, Rows),
) {
  // Two more replies put a slip right, and spoil a right answer, so that l has some to leave out.
  rows = fixtures.replies + "\nAmina,4 East,S1,12\nChebet,4 East,A1,715"
  bank = fixtures.small_bank()
  var app = App(bank, mark_all(read_replies(rows), bank))
  var session = ui.Session.new(size)
  _ = render(edit session, edit app)
  for choice in choices.first_items(60) {
    events = session.active_events()
    session.send_event(events[choice % events.size])
    _ = render(edit session, edit app)

    if app.roster is some(roster) and roster.profile is some(profile) {
      expect profile.chosen.all(at => app.filter.allows(profile.replies[at]))
      slips = profile.reply(profile.selected).slips()
      expect if profile.shown is some(slip) { slips.has(slip) } else { slips.is_empty() }
    }

    review = app.review else continue
    expect review.cases.all(case => case.all(at => app.filter.allows(review.replies[at])))

    var named = review.rivals.map(rival => rival.slip)
    if review.shown is some(slip) { named.push(slip) }
    expect Set.of(named) == Set.of(review.example(review.selected).slips())
  }
}

// The top line.

const long_topic = "Addition of two-digit numbers with regrouping, week 3"
const first_topic_and_class = "t" + down + "\rc" + down + "\r"

fn top_line(keys: Str, app: App, size: (Size, Size) = (80, 24)) -> Text {
  screen_after(keys, app, size).lines()[0]
}

test "a long topic is shortened, so that the top line has the class" {
  app = app_with("A1,\"{long_topic}\",47 + 38", "Amina,4 East,A1,75")
  keys = first_topic_and_class + each("", "\r", "v", "v\r")
  expect top_line(keys, app)
    == "Why that wrong answer Addition of two-digit numbers with regrouping… · 4 East"
  expect top_line(keys + "l", app)
    == "Why that wrong answer Last tries Addition of two-digit numbers wit… · 4 East"
  expect top_line(keys + "l", app, (160, 24))
    == "Why that wrong answer Last tries {long_topic} · 4 East"
}

test "a long topic doesn't push Last tries off the top line" {
  app = app_with("A1,{"Addition ".repeat(12)},47 + 38", "Amina,4,A1,75")
  expect screen_after("lt" + down + "\r", app).lines()[0].contains("Last tries Addition")
}

test "no dialog hides the top line" {
  keys = first_topic_and_class + "l"
  expect top_line(keys + each("t", "c", "\rp", "\ra"), amina_sends("S1,28", revision_questions))
    == "Why that wrong answer Last tries Subtraction · 4 East"
}

// What's in the middle of a topic or a class. Some take more or fewer columns than characters.
table Filler | text: Str  | drawn: Str {
  letter     | "a"        | "a"
  accented   | "u\u{303}" | "u\u{303}"
  wide       | "語"       | "語"
  control    | "\x07"     | "?"
  line_break | "a\n"      | "a "
  tab        | "a\t"      | "a "
}

type Repeats = Int where 0 <= it <= 50
type Wide = Int where 80 <= it <= 170
data Named { filler: Filler, repeats: Repeats }

fn Named.cell(self, end: Str) -> Text { "\"{end}{@filler.text.repeat(@repeats)}{end}\"" }
fn Named.drawn(self, end: Str) -> Text { "{end}{@filler.drawn.repeat(@repeats)}{end}" }

test "from 80 columns, the top line has the topic and the class, cut only as they have to be" (
  topic: Named,
  class: Named,
  columns: Wide,
  last_tries: Bool,
  screen: u8,
) {
  app = app_with("S1,{topic.cell("T")},50 - 38", "Amina,{class.cell("C")},S1,28")
  keys = ["", "\r", "v", "v\r", "\rp", "\ra", "t", "c"][screen % 8]
  tries = if last_tries { "l" } else { "" }
  line = top_line(first_topic_and_class + tries + keys, app, (columns, 24))

  start = if last_tries { "Why that wrong answer Last tries " } else { "Why that wrong answer " }
  expect line.starts_with(start) and line.contains(" · ")
  shown = line.trim_prefix(start).split_text(" · ").list()
  wholes = [topic.drawn("T"), class.drawn("C")]

  // There's a column at each edge, and one more between the parts than `line` has kept.
  room = columns - 2 - start.size - (if last_tries { 2 } else { 1 }) - 3
  both_fit = wholes.sum(whole => tui.display_width(whole)) <= room
  for at, whole in wholes {
    if shown[at] == whole { continue }
    expect not both_fit and tui.display_width(whole) > 16
    expect shown[at].ends_with("…") and whole.starts_with(shown[at].trim_suffix("…"))
    expect tui.display_width(shown[at]) >= 16
  }
}
