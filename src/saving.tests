import system { FakeDisk }
import tasks
import ./fixtures
import ./grouping { Filter }
import ./roster { Roster }

with Fs, Disk, FileInfo, FileControl = FakeDisk.new()

const contents = "pupil,class,question,text\nAmina,4 East,S4,620 - 158\n"

fn save_for(rows: Str = "Amina,4 East,S1,28", questions: Str = fixtures.rival_questions) -> Saved {
  (bank, replies) = fixtures.load(questions, rows)
  save(Roster(Frozen.of(bank), Frozen.of(replies), Filter {}).follow_ups(), bank)
}

test "the first free name is taken, and a folder's isn't free" {
  for name in ["follow-up.csv", "follow-up-2.csv/notes", "follow-up-4.csv"] {
    Fs.files[name] = copy "old".bytes
  }

  expect save_for() == :written("follow-up-3.csv", 1)
  expect save_for() == :written("follow-up-5.csv", 1)
  expect Fs.files.count((_, held) => held == "old".bytes) == 3
  expect Fs.files["follow-up-3.csv"] == contents.bytes
}

test "cells read back as the two files had them" {
  questions = "S1,,50 - 38\n\"S,\"\"4\",,\"1,620  − 158\""
  expect save_for("\"Wanjirũ \"\"Shiro\"\"\nM\",,S1,28", questions) is :written(_, 1)
  expect csv.rows(io.read_text("follow-up.csv"), ',')[1]
    == ["Wanjirũ \"Shiro\"\nM", "", "S,\"4", "1,620  − 158"]
}

test "a cell that a spreadsheet would run is unaltered, and there's no byte-order mark" {
  expect save_for("=Amina,+4,S1,28") is :written(_, 1)
  expect Fs.files["follow-up.csv"] == "pupil,class,question,text\n=Amina,+4,S4,620 - 158\n".bytes
}

test "a disk that fills up, or can't sync, is left as it was" {
  Fs.files["follow-up.csv"] = copy "old".bytes
  match each(0..4) {
    0 => Fs.free_bytes = 0
    1 => Fs.free_bytes = 30
    2 => Fs.syncs_before_failure = 0
    else => Fs.syncs_before_failure = 1
  }

  expect save_for() is :failed(_)
  expect Fs.files.keys() == ["follow-up.csv"] and Fs.files["follow-up.csv"] == "old".bytes
}

test "whichever change to the disk fails, there's a whole new file just if it says so" {
  Fs.files["follow-up.csv"] = copy "old".bytes
  Fs.failing_changes = [each(0..8)]
  if save_for() is :written(name, _) {
    expect Fs.files.size == 2 and Fs.files[name] == contents.bytes
  } else {
    expect Fs.files.size == 1
  }

  expect Fs.files["follow-up.csv"] == "old".bytes
}

test "it says so if an unfinished file can't be removed" {
  Fs.free_bytes = 30
  Fs.remove.answer_next(:failed(:denied))
  expect save_for() is :left_unfinished(_)
}

test "tutors who save at the same time each get a file of their own" {
  simulate(only: [], () => {
    saved = tasks.map(["Amina", "Baraka", "Juma"], name => (name, save_for("{name},4 East,S1,28")))
    for (pupil, outcome) in saved {
      :written(name, _) = outcome else panic("it wasn't saved")
      expect Fs.files[name] == contents.replace("Amina", pupil).bytes
    }
  })
}
