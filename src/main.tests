// These tests run the real main on a fake terminal. Time is simulated, so waiting takes no time.
import sockets { FakeSignals }
import system { FakeDisk, FakeEnv, FakeLog, FakeStdin, FakeStdout }
import unix { FakeTerminal }
import ./fixtures

fn disk_with_files() -> FakeDisk {
  var disk = FakeDisk.new()
  disk.files["questions.csv"] = copy fixtures.questions.bytes
  disk.files["replies.csv"] = copy fixtures.replies.bytes
  disk
}

with Env = FakeEnv { vars: Map(), arguments: ["questions.csv", "replies.csv"] },
  Fs, Disk, FileInfo, FileControl = disk_with_files(),
  Log = FakeLog.new(),
  Signals = FakeSignals.new(),
  Stdin = FakeStdin { input: [], stays_open: true },
  Stdout, Console = FakeStdout.new(),
  Terminal = FakeTerminal.new()

test "q quits, and the terminal is put back" {
  // If the q were lost, the program would rightly keep running.
  run_as_written()
  Stdin.after(2s, "q")
  expect main() == 0 and Terminal.mode is :normal
  expect Stdout.out.contains("Unexplained")
}

test "q does nothing until Esc has closed a list" {
  run_as_written()
  Stdin.after(1s, "tq")
  Stdin.after(2s, "\x1b")

  // This file is saved only if the program is still running.
  Stdin.after(3s, "vs")
  Stdin.after(4s, "q")
  expect main() == 0 and Fs.files.has("follow-up.csv")
}

test "s saves the questions to ask, and the program carries on" {
  run_as_written()
  Stdin.after(1s, "vs")
  Stdin.after(2s, "q")
  expect main() == 0
  expect Fs.files["follow-up.csv"]
    == "pupil,class,question,text\nAmina,4 East,S4,620 - 158\nBaraka,4 West,S4,620 - 158\n".bytes
}

test "Ctrl-C isn't a success" {
  run_as_written()
  Stdin.after(1s, "\x03")
  expect main() == 130
}

test "the terminal is put back after SIGTERM" {
  run_as_written()  // If the signal were lost, the program would rightly keep running.
  Signals.after(1s, :term)
  _ = main()
  expect Terminal.mode is :normal and Signals.exit_signal == :term
}

test "it says so if there's no terminal" {
  Terminal.attached = false
  expect main() == 1 and Log.lines.any(line => line.contains("can't use the terminal"))
}

test "a missing file is named" {
  _ = Fs.files.swap_remove("replies.csv")
  expect main() == 1 and Log.lines == [`why-wrong: "replies.csv": no such file or folder`]
}

test "files in the wrong order are refused" {
  Env.arguments = ["replies.csv", "questions.csv"]
  expect main() == 1 and Log.lines == [`why-wrong: "replies.csv": it has no column called id`]
}

test "both files are needed" {
  Env.arguments = ["questions.csv"]
  expect main() == 2
}
