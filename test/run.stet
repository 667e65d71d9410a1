// Types into the built program, PROGRAM, on a terminal of its own, and checks what it draws.
// Whole screens are tested in src/view.tests.
import exec
import io
import net
import settings
import tasks
import extra/tui

// Plays the program's output on `screen`, which is a terminal emulator, until that shows `text`.
fn wait_for(terminal: net.Conn, edit screen: tui.Pane, text: Str) {
  while not screen.frame(0).text().contains(text) {
    output = tasks.limit_waits(10s, () => terminal.next()) catch _ { none }
    _ = screen.push(output else panic("it didn't show {text}, but {screen.frame(0).text()}"))
  }
}

// 5,000 questions and 50,000 replies, which is far more than a service's thousands. Every question
// but the last has a 0 on top, so two slips fit each reply, and only the last tells them apart.
fn write_files() {
  var questions = "id,topic,question\n", replies = "pupil,class,question,answer\n"
  for id in 1..5_000 { questions.add("S{id},Subtraction,{id}50 - 38\n") }
  questions.add("Last,Subtraction,52 - 38\n")
  for count in 0..50_000 {
    id = count % 4_999 + 1
    replies.add("Pupil {count % 2_000},Class {count % 50},S{id},{id}28\n")
  }

  io.save("questions.csv", questions)
  io.save("replies.csv", replies)
}

fn main() {
  program = settings.program("PROGRAM") else panic("PROGRAM isn't set")
  options = exec.Start {
    input: :terminal,
    output: :terminal,
    rows: 24,
    columns: 80,
    input_permit: exec.any_input(),
  }

  write_files()
  :started(child) =
    exec.start("{program} questions.csv replies.csv", options) else panic("it didn't start")
  terminal = Exec.stream(child, :input) else panic("it has no terminal")
  var screen = tui.Pane.new(80, 24, 0)
  wait_for(terminal, edit screen, "replies, 50,000 explained by a slip")
  terminal.add("c\x1b[B\r".bytes)
  wait_for(terminal, edit screen, "replies, 1,000 explained by a slip")
  terminal.add("\r".bytes)
  wait_for(terminal, edit screen, "Ask Last (52 - 38). This slip gives 26")
  terminal.add("q".bytes)

  // Read to the end, since it can't end while the terminal's buffer is full.
  while tasks.limit_waits(10s, () => terminal.next()) is not none {}
  if not exec.wait_for_end(child) is :exited(0) { panic("it didn't end cleanly") }
}
