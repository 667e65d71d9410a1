// These read a sheet as the replies, and bank.tests reads one as the bank.
import ./app { App }
import ./bank { Bank }
import ./fixtures { Gap }
import ./intake { mark_all }
import ./reply { Reply, Sender, read_replies }
import ./view/screens { screen_after }

test "the header decides the separator, whatever the messages hold" {
  text = "Answer;question;sent;CLASS;pupil\r\n;;1,250;\"\r\n1,250\";\"\r\n1,250\""
  expect read_replies(text)
    == [Reply { sender: Sender { name: "1,250", class: "1,250" }, question_id: "", answer: "" }]
}

test "a broken row stops the loading, and is never passed over" {
  broken = each("Amina,4,A1", "Amina,4,A1,75,", "Amina,4,A1,\"75", "Amina,4,A1,7\"5")
  expect read_replies("pupil,class,question,answer\n{broken}\nBaraka,4,A1,85\n") fails BadSheet {
    ..,
  }
}

test "a message that's split at a comma is refused, and isn't read as its first part" {
  expect read_replies("pupil,class,question,answer\nAmina,4 East,A1,75,000\n") fails BadSheet { .. }
}

test "a row that's sent twice counts twice" {
  expect read_replies("pupil,class,question,answer\nAmina,4,A1,75\nAmina,4,A1,75\n").size == 2
}

test "any kind of space around a name is dropped" {
  space = each(" ", "\t", "\u{a0}", "\n")
  cells = ["Amina", "4 East", "A1", "75"].map(cell => "\"{space}{cell}{space}\"")
  expect read_replies("pupil,class,question,answer\n{cells.join(",")}\n") == [
    Reply { sender: Sender { name: "Amina", class: "4 East" }, question_id: "A1", answer: "75" },
  ]
}

test "a line of spaces or of a few commas is passed over like a cleared row" {
  expect read_replies("pupil,class,question,answer\n{each("  ", ",,")}\nBaraka,4,A1,85\n").size == 1
}

test "empty rows above either header are passed over, but count in a line number" {
  separator = each(",", ";")
  bank = Bank.read(",,\nid,topic,question\n{fixtures.revision_questions}".replace(",", separator))
  top = ",,,\n \npupil,class,question,answer\n"
  replies = read_replies("{top}Amina,4 East,A1,75\n".replace(",", separator))
  screen = screen_after("", App(bank, mark_all(replies, bank)))
  expect screen.contains(" 1 reply, 1 explained") and screen.contains("Forgets the carry 1 1 ")

  _ = read_replies("{top}Amina,4 East,A1\n".replace(",", separator)) catch e {
    expect e.message.contains("line 4")
    return
  }

  panic("a row of three cells was accepted")
}

test "a header that names a column twice is refused, however it's spelled" {
  expect read_replies(
    "pupil,class,question,answer,{each("answer", " Answer")}\nAmina,4,A1,75,85\n"
  ) fails BadSheet { .. }
}

test "other columns are ignored, even if two have the same name" {
  text = "pupil,class,question,answer,Time,{each("Time", "time")}\nAmina,4,A1,75,9:00,9:05\n"
  expect read_replies(text)
    == [Reply { sender: Sender { name: "Amina", class: "4" }, question_id: "A1", answer: "75" }]
}

// The tests below write out generated rows, and read them back.

table Piece  | text: Str {
  word       | "Ans"
  number     | "1,250"
  space      | " "
  semicolon  | ";"
  tab        | "\t"
  bar        | "|"
  quote      | "\""
  hash       | "#"
  line_break | "\n"
  cr_lf      | "\r\n"
}

type Cell = List<Piece> where it.size <= 6
type Rows = List<[Cell; 5]> where it.size <= 12

table Export | separator: Str | line_end: Str | start: Str {
  gateway    | ","            | "\n"          | ""
  excel      | ","            | "\r\n"        | "\u{feff}"
  semicolons | ";"            | "\r\n"        | ""
  tabs       | "\t"           | "\n"          | ""
  bars       | "|"            | "\n"          | ""
}

// A cell is put in quotes only where it has to be, so the other separators are left bare.
fn Export.line(self, cells: [Text]) -> Text {
  cells
      .map(cell => if [@separator, "\"", "\n"].any(special => cell.contains(special)) {
        "\"" + cell.replace("\"", "\"\"") + "\""
      } else {
        cell
      })
      .join(@separator)
    + @line_end
}

test "every row is loaded as it was written, apart from one that's been cleared" (
  rows: Rows,
  export: Export,
  ends_with_line_break: Bool,
) {
  var text = export.start + export.line(["Answer", "question", "sent", "CLASS", "pupil"])
  var expected = List<Reply>()
  for row in rows {
    cells = row.map(cell => cell.map(piece => piece.text).join(""))
    text.add(export.line(cells))
    if cells.all(cell => cell.is_blank()) { continue }
    expected.push(Reply {
      sender: Sender { name: cells[4].trim(), class: cells[3].trim() },
      question_id: cells[1].trim(),
      answer: cells[0].trim(),
    })
  }

  expect read_replies(
    if ends_with_line_break { text[..] } else { text.trim_suffix(export.line_end) }
  ) == expected
}

type Blank = List<Gap> where 1 <= it.size <= 6
type Blanks = List<Blank> where it.size <= 3

// The replies, or else why they were refused.
fn loaded(text: Str) -> (List<Reply>, Text) {
  (read_replies(text), "") catch e { ([], e.message) }
}

test "empty rows change nothing that's loaded or refused, apart from a line's number" (
  above: Blanks,
  between: Blanks,
  below: Blanks,
  export: Export,
) {
  // A guess at the separator looks at just the first 20 rows.
  times = each(1, 25)
  empty = [above, between, below].map(
    rows => rows.map(row => export.line(row.map(gap => Text(gap.text)))).join("").repeat(times)
  )

  last_column = each("answer", "message")
  header = export.line(["pupil", "class", "question", last_column])
  row = export.line(each(["Amina", "4", "A1", "75"], ["Amina", "4", "A1"]))
  (replies, refusal) = loaded(export.start + header + row)

  line = 2 + (empty[0] + empty[1]).count("\n")
  expect loaded(export.start + empty[0] + header + empty[1] + row + empty[2])
    == (replies, refusal.replace("line 2", "line {line}"))
}

table Other | heading: Str {
  blank     | ""
  time      | "Time"
  small     | "time"
  spaced    | " time "
  near      | "answers"
  of_bank   | "topic"
  listing   | "a,b;c|d"
}

test "whatever other columns there are, and wherever they are, the same reply is loaded" (
  others: List<(Other, u8)>,
  export: Export,
) {
  var header: List<Text> = ["pupil", "class", "question", "answer"]
  var row: List<Text> = ["Amina", "4", "A1", "75"]
  for (other, place) in others {
    at = Int(place) % (header.size + 1)
    header.insert(at, other.heading)
    row.insert(at, "85")
  }

  expect read_replies(export.start + export.line(header) + export.line(row))
    == [Reply { sender: Sender { name: "Amina", class: "4" }, question_id: "A1", answer: "75" }]
}
