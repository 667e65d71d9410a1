import system { FakeDisk }
import /src/fixtures { amina_puts_it_right, app_with, rival_questions, sent_by }
import ./screens { down, home, row_of, screen_after }

with Fs, Disk, FileInfo, FileControl = FakeDisk.new()

test "the overview counts each slip's replies, pupils and shared replies" {
  screen = screen_after("")
  expect screen.contains("10 replies, 5 explained by a slip")
  expect screen.contains("Takes the smaller digit from the larger 3 3 2 ■■■■■■■■■■")
  expect screen.contains("Forgets the carry 1 1 ■■■■ ")
  expect screen.contains("Unexplained 1 1") and screen.contains("Set aside 2 1")
}

test "the selected slip is described" {
  expect screen_after("").contains("another slip also fits 2 of these replies")
  expect screen_after(down + down).contains("Writes the ones of a column's total")
}

test "it says so when there are no replies" {
  expect screen_after("", App(fixtures.small_bank(), [])).contains("There are no replies here.")
}

test "narrowing keeps the selection on its slip" {
  expect screen_after(down + down + "t" + down + down + "\r").contains("Writes the ones of")
  expect screen_after(down + down + "t" + down + down + "\rt" + home + "\r")
    .contains("Writes the ones of")
}

test "l leaves out a slip that has been put right, and l again brings it back" {
  app = amina_puts_it_right()
  start = screen_after("", app)
  expect start.contains(" 3 replies, 2 explained") and start.contains("Forgets the carry 2 2 ")

  last = screen_after("l", app)
  expect last.contains(" 2 replies, 1 explained") and last.contains("Forgets the carry 1 1 ")
  expect last.contains("Right answers 1 1 ")

  senders = screen_after(each("l\rp", "\rlp"), app)
  expect senders.contains("Juma 4 East 75") and not senders.contains("Amina")
  expect screen_after("ll", app) == start
}

test "l never leaves out a reply that isn't a try, or a try because of one" {
  rows = sent_by("Amina", "A1,75 A1,thanks")
    + sent_by("Juma", "A1,75 A1,99 Z9,5 Z9,6")
    + sent_by("", "A1,75 A1,85")
  screen = screen_after("l", app_with(rival_questions, rows))
  expect screen.contains(" 7 replies, 2 explained")
  expect screen.contains("Forgets the carry 2 2 ") and screen.contains("Set aside 2 1 ")
  for title in ["Unexplained", "Right answers", "No answer found in the message"] {
    expect screen.contains("{title} 1 1 ")
  }

  expect not screen_after("l\rp", app_with(rival_questions, rows)).contains("Juma")
}

test "l works together with t and c, and closes a slip that has no replies left" {
  app = app_with(
    rival_questions,
    "Amina,4 East,A1,75\nAmina,4 West,A1,715\nAmina,4 West,A1,85\nAmina,4 West,S3,24",
  )
  expect screen_after("l", app).contains("Forgets the carry 1 1 ")

  narrow = "c" + down + down + "\rt" + down + "\r"
  last = screen_after(each("l" + narrow, narrow + "l"), app)
  expect last.contains("Last tries Addition · 4 West")
  expect last.contains(" 1 reply, 0 explained") and last.contains("Right answers 1 1 ")

  all = screen_after("l" + narrow + "l", app)
  expect all.contains(" 2 replies, 1 explained") and all.contains("Right answers 1 1 ")
  expect all.contains("Writes a column's whole total 1 1 ")

  open = "l" + narrow + "l" + home + "\r"
  expect screen_after(open, app).contains("╭ Writes a column's whole total ")
  expect screen_after(open + "l", app) == last
}

test "l keeps a slip selected, and open, though its row moves" {
  app = app_with(
    rival_questions,
    sent_by("Amina", "A1,75 A1,75 A1,85") + "Juma,4,A1,75\nJuma,4,S3,24\nOtieno,4,S3,24",
  )
  expect row_of(screen_after("", app), "Forgets the carry 3 ") == 0
  expect row_of(screen_after("l", app), "Forgets the carry 1 ") == 1
  expect screen_after(each("l\r", "\rl"), app).contains("A1 47 + 38 75 1 1 ")
}
