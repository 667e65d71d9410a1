import system { FakeDisk }
import /src/fixtures { app_with }
import ./screens { down, screen_after }

with Fs, Disk, FileInfo, FileControl = FakeDisk.new()

test "a line break in a message isn't shown as a question mark" {
  app = app_with("A1,,47 + 38", "Amina,4,A1,\"75\n85\"")
  expect not screen_after(each("\r", "\rp"), app).contains("?")
}

// What may come between two words of a cell.
table Break | text: Str {
  nothing   | ""
  space     | " "
  tab       | "\t"
  line_feed | "\n"
  cr_lf     | "\r\n"
  bare_cr   | "\r"
}

type Breaks = List<Break> where it.size <= 8

// A quoted cell. Its words are made of a letter that the screens have nowhere else.
fn cell(letter: Str, breaks: Breaks) -> Text {
  word = letter.repeat(7)
  "\"{word}{breaks.map(each => each.text + word).join("")}\""
}

test "no cell gains a question mark on any screen, and p shows all of a reply" (
  pupil: Breaks,
  class: Breaks,
  message: Breaks,
  other: Breaks,
) {
  (id, topic, question) = (cell("Д", other), cell("Л", other), cell("Ф", other))
  sender = "{cell("Ж", pupil)},{cell("Ц", class)}"
  sent = cell("Ю", message)

  // The reply is unreadable, is to a word problem, or is to a question that isn't in the bank.
  for bank in ["{id},{topic},47 + 38", "{id},{topic},{question}", "A1,,47 + 38"] {
    app = app_with(bank, "{sender},{id},{sent}")
    for keys in ["\r", "\rp", "t", "c", "t{down}\r", "c{down}\r", "v", "v\r"] {
      expect not screen_after(keys, app).contains("?")
    }

    senders = screen_after("\rp", app)
    for (letter, breaks) in [("Ж", pupil), ("Ц", class), ("Ю", message)] {
      expect senders.count(letter) == 7 * (breaks.size + 1)
    }
  }

  // The question is the one to ask next.
  spaced = other.map(each => each.text).join("")
  app = app_with("S1,,50 - 38\n{id},,\"52{spaced}- 38\"", "Amina,4,S1,28")
  for keys in ["\r", "\ra", "v\r"] { expect not screen_after(keys, app).contains("?") }
}

test "a message can't send codes to the terminal" {
  app = app_with("S1,,50 - 38", "A\x1b[2J,4\x07,S1,\x1b]0;x\x07")
  screen = screen_after(each("\r", "\rp", "c", "v", "v\r"), app)
  expect not screen.contains("\x1b") and not screen.contains("\x07")
}
