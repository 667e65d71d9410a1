// Types into the built program, PROGRAM, on a terminal of its own, and checks what it draws.
// Whole screens are tested in src/view.tests.
import exec
import io
import net
import settings
import tasks
import extra/tui

// Plays the program's output on `screen`, which is a terminal emulator, until that shows `text`.
fn wait_for(terminal: net.Conn, edit screen: tui.Pane, text: Str) {
  while not screen.frame(0).text().contains(text) {
    output = tasks.limit_waits(10s, () => terminal.next()) catch _ { none }
    _ = screen.push(output else panic("it didn't show {text}, but {screen.frame(0).text()}"))
  }
}

// 5,000 questions and 50,000 replies, which is far more than a service's thousands. Every question
// but the last has a 0 on top, so two slips fit each reply, and only the last tells them apart.
fn write_files() {
  var questions = "id,topic,question\n", replies = "pupil,class,question,answer\n"
  for id in 1..5_000 { questions.add("S{id},Subtraction,{id}50 - 38\n") }
  questions.add("Last,Subtraction,52 - 38\n")
  for count in 0..50_000 {
    id = count % 4_999 + 1
    replies.add("Pupil {count % 2_000},Class {count % 50},S{id},{id}28\n")
  }

  io.save("questions.csv", questions)
  io.save("replies.csv", replies)
}

// 200,000 replies from 5,000 pupils to 2,000 questions. Each pupil has 30 answers that two slips
// fit, and 10 right ones that favour neither. Again only the last question tells the two apart.
// `tries` is how often a pupil answers each of their questions, and the right answers come last.
fn write_files_for_pupils(tries: Int) {
  var questions = "id,topic,question\n", replies = "pupil,class,question,answer\n"
  for id in 1..2_000 { questions.add("S{id},Topic {id % 20},{id}50 - 38\n") }
  questions.add("Last,Subtraction,52 - 38\n")
  for count in 0..200_000 {
    (pupil, id) = (count % 5_000, count % (200_000 / tries) % 1_999 + 1)
    ending = if count < 150_000 { 28 } else { 12 }
    replies.add("Pupil {pupil},Class {pupil % 50},S{id},{id}{ending}\n")
  }

  io.save("questions.csv", questions)
  io.save("replies.csv", replies)
}

// 200,000 replies from 5,000 pupils, who type their names and classes in two ways. The bank has
// 52 - 38 under 2,000 ids, and every pupil has tried it, which leaves just the last question to
// ask.
fn write_files_with_repeats() {
  var questions = ",,\nid,topic,question\n", replies = ",,,\npupil,class,question,answer\n"
  for id in 0..2_000 {
    questions.add("S{id},Topic {id % 20},{id + 1}50 - 38\nR{id},Topic {id % 20},52 - 38\n")
  }

  questions.add("Last,Revision,1052 - 38\n")
  for count in 0..200_000 {
    (pupil, id) = (count % 5_000, count % 1_999)
    replies.add(
      if count < 195_000 {
        "Wanjirũ {pupil},Class {pupil % 50},S{id},{id + 1}28\n"
      } else {
        "WANJIRU\u{303}  {pupil},class\u{a0}{pupil % 50},R{id},99\n"
      }
    )
  }

  io.save("questions.csv", questions)
  io.save("replies.csv", replies)
}

// Each step is the keys to type, and then the text to wait for.
fn play(steps: [(Str, Str)]) {
  program = settings.program("PROGRAM") else panic("PROGRAM isn't set")
  options = exec.Start {
    input: :terminal,
    output: :terminal,
    rows: 24,
    columns: 80,
    input_permit: exec.any_input(),
  }

  :started(child) =
    exec.start("{program} questions.csv replies.csv", options) else panic("it didn't start")
  terminal = Exec.stream(child, :input) else panic("it has no terminal")
  var screen = tui.Pane.new(80, 24, 0)
  for (keys, text) in steps {
    terminal.add(keys.bytes)
    wait_for(terminal, edit screen, text)
  }

  terminal.add("q".bytes)

  // Read to the end, since it can't end while the terminal's buffer is full.
  while tasks.limit_waits(10s, () => terminal.next()) is not none {}
  if not exec.wait_for_end(child) is :exited(0) { panic("it didn't end cleanly") }
}

fn main() {
  write_files()
  play([
    ("", "replies, 50,000 explained by a slip"),
    ("c\x1b[B\r", "replies, 1,000 explained by a slip"),
    ("\r", "Ask Last (52 - 38). This slip gives 26"),
  ])

  write_files_for_pupils(tries: 1)
  play([
    ("", "200,000 replies, 150,000 explained by a slip"),
    ("v", "5,000 pupils"),
    ("\x1b[B".repeat(200), "Pupil 2 · Class 2"),
    ("s", "Saved 5,000 rows to follow-up.csv."),
    ("\r", "Undecided. Ask Last (52 - 38)."),
  ])

  rows = io.read_text("follow-up.csv").lines().map(line => Text(line))
  if rows.size != 5_001 or rows[2] != "Pupil 50,Class 0,Last,52 - 38" {
    panic("follow-up.csv has {rows.size} lines, and begins {rows.first_items(3)}")
  }

  write_files_for_pupils(tries: 2)
  play([
    ("", "200,000 replies, 150,000 explained by a slip"),
    ("l", "100,000 replies, 50,000 explained by a slip"),
    ("v", "Class 0    10    10        10"),
    ("l", "Class 0    10    30        30"),
    ("v", "200,000 replies, 150,000 explained by a slip"),
  ])

  write_files_with_repeats()
  play([
    ("", "200,000 replies, 195,000 explained by a slip"),
    ("v", "5,000 pupils"),
    ("s", "Saved 5,000 rows to follow-up-2.csv."),
    ("\r", "Undecided. Ask Last (1052 - 38)."),
  ])
}
