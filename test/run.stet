// Types into the built program, PROGRAM, on a terminal of its own, and checks what it draws for
// large files. Whole screens are tested beside their code, in src/.
import exec
import io
import net
import settings
import tasks
import extra/tui

const down = "\x1b[B"

// Each run has a folder of its own, so none finds a file that another left.
fn main() {
  io.with_temp_folder(opens_a_slip_in_a_large_bank)
  io.with_temp_folder(saves_a_question_for_every_pupil)
  io.with_temp_folder(switches_to_last_tries_and_back)
  io.with_temp_folder(sees_through_respelled_names_and_repeated_sums)
}

// 5,000 questions and 50,000 replies, which is far more than a service's thousands. Every question
// but the last has a 0 on top, so two slips fit each reply, and only the last tells them apart.
fn opens_a_slip_in_a_large_bank(folder: Path) {
  questions = List.filled_by(4_999, at => "S{at + 1},Subtraction,{at + 1}50 - 38")
  replies = List.filled_by(50_000, at => {
    id = at % 4_999 + 1
    "Pupil {at % 2_000},Class {at % 50},S{id},{id}28"
  })

  write_files(folder, questions + ["Last,Subtraction,52 - 38"], replies)
  play(folder, [
    ("", "replies, 50,000 explained by a slip"),
    ("c{down}\r", "replies, 1,000 explained by a slip"),
    ("\r", "Ask Last (52 - 38). This slip gives 26"),
  ])
}

fn saves_a_question_for_every_pupil(folder: Path) {
  write_many_pupils(folder, tries: 1)
  play(folder, [
    ("", "200,000 replies, 150,000 explained by a slip"),
    ("v", "5,000 pupils"),
    (down.repeat(200), "Pupil 2 · Class 2"),
    ("s", "Saved 5,000 rows to follow-up.csv."),
    ("\r", "Undecided. Ask Last (52 - 38)."),
  ])

  rows = io.read_text("{folder}/follow-up.csv").lines().map(line => Text(line))
  if rows.size != 5_001 or rows[2] != "Pupil 50,Class 0,Last,52 - 38" {
    panic("follow-up.csv has {rows.size} lines, and begins {rows.first_items(3)}")
  }
}

fn switches_to_last_tries_and_back(folder: Path) {
  write_many_pupils(folder, tries: 2)
  play(folder, [
    ("", "200,000 replies, 150,000 explained by a slip"),
    ("l", "100,000 replies, 50,000 explained by a slip"),
    ("v", "Class 0    10    10        10"),
    ("l", "Class 0    10    30        30"),
    ("v", "200,000 replies, 150,000 explained by a slip"),
  ])
}

// 200,000 replies from 5,000 pupils, who type their names and classes in two ways. The bank has
// 52 - 38 under 2,000 ids, and every pupil has tried it, which leaves only the last to ask.
fn sees_through_respelled_names_and_repeated_sums(folder: Path) {
  var questions = List<Text>()
  for id in 0..2_000 {
    questions.push("S{id},Topic {id % 20},{id + 1}50 - 38")
    questions.push("R{id},Topic {id % 20},52 - 38")
  }

  replies = List.filled_by(200_000, at => {
    (pupil, id) = (at % 5_000, at % 1_999)
    if at < 195_000 {
      "Wanjirũ {pupil},Class {pupil % 50},S{id},{id + 1}28"
    } else {
      "WANJIRU\u{303}  {pupil},class\u{a0}{pupil % 50},R{id},99"
    }
  })

  write_files(folder, questions + ["Last,Revision,1052 - 38"], replies, above_headers: ",,,\n")

  // With the usual name taken, s has to use the next.
  io.save("{folder}/follow-up.csv", "an earlier list")
  play(folder, [
    ("", "200,000 replies, 195,000 explained by a slip"),
    ("v", "5,000 pupils"),
    ("s", "Saved 5,000 rows to follow-up-2.csv."),
    ("\r", "Undecided. Ask Last (1052 - 38)."),
  ])
}

// 200,000 replies from 5,000 pupils to 2,000 questions. Each pupil has 30 answers that two slips
// fit, and 10 right ones that favour neither. Only the last question tells the two apart. `tries`
// is how often a pupil answers each of their questions, and the right answers come last.
fn write_many_pupils(folder: Path, tries: Int) {
  questions = List.filled_by(1_999, at => "S{at + 1},Topic {(at + 1) % 20},{at + 1}50 - 38")
  replies = List.filled_by(200_000, at => {
    (pupil, id) = (at % 5_000, at % (200_000 / tries) % 1_999 + 1)
    ending = if at < 150_000 { 28 } else { 12 }
    "Pupil {pupil},Class {pupil % 50},S{id},{id}{ending}"
  })

  write_files(folder, questions + ["Last,Subtraction,52 - 38"], replies)
}

fn write_files(folder: Path, questions: [Text], replies: [Text], above_headers: Str = "") {
  io.save("{folder}/questions.csv", "{above_headers}id,topic,question\n{questions.join("\n")}\n")
  io.save(
    "{folder}/replies.csv",
    "{above_headers}pupil,class,question,answer\n{replies.join("\n")}\n",
  )
}

// Each step is the keys to type, and then the text to wait for.
fn play(folder: Path, steps: [(Str, Str)]) {
  program = settings.program("PROGRAM") else panic("PROGRAM isn't set")
  options = exec.Start {
    folder,
    input: :terminal,
    output: :terminal,
    rows: 24,
    columns: 80,
    input_permit: exec.any_input(),
  }

  :started(child) =
    exec.start("{program} questions.csv replies.csv", options) else panic("it didn't start")
  terminal = Exec.stream(child, :input) else panic("it has no terminal")
  var screen = tui.Pane.new(80, 24, 0)
  for (keys, text) in steps {
    terminal.add(keys.bytes)
    wait_for(terminal, edit screen, text)
  }

  terminal.add("q".bytes)

  // Read to the end, since it can't end while the terminal's buffer is full.
  while tasks.limit_waits(10s, () => terminal.next()) is not none {}
  if not exec.wait_for_end(child) is :exited(0) { panic("it didn't end cleanly") }
}

// Plays the program's output on `screen`, which is a terminal emulator, until that shows `text`.
fn wait_for(terminal: net.Conn, edit screen: tui.Pane, text: Str) {
  while not screen.frame(0).text().contains(text) {
    output = tasks.limit_waits(10s, () => terminal.next()) catch _ { none }
    _ = screen.push(output else panic("it didn't show {text}, but {screen.frame(0).text()}"))
  }
}
