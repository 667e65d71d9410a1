import ./app { App }
import ./fixtures { Spelling, sent_by }
import ./grouping { Filter, Heading, group }
import ./methods { carry_out, correct_working }
import ./pupil_model { Inbox }
import ./question { Question }
import ./view/screens { screen_after }

fn marked(row: Str) -> Marked {
  bank = Bank.read("id,topic,question\nA1,Addition,47 + 38\nW1,Stories,Two cows\n")
  mark_all(read_replies("pupil,class,question,answer\n{row}\n"), bank)[0]
}

test "a reply is diagnosed against its question" {
  result = marked("Amina,4 East,A1,Ans: 75")
  expect result.topic == "Addition" and result.reply.answer == "Ans: 75"
  expect result.outcome is :diagnosed(diagnosis) and diagnosis.slips == [:forgets_carry]
}

test "a reply that can't be diagnosed is kept, with the reason" {
  expect marked(each("Amina,4 East,A1,sijui", "Amina,4 East,A1,")).outcome == :unreadable
  expect marked("Amina,4 East,W1,2").outcome == :unworkable(:not_a_sum)
  expect marked("Amina,4 East,Z9,2").outcome == :not_in_bank
}

test "a message may have commas and line breaks, in quotes" {
  expect marked("Amina,4 East,A1,\"Ans:\n1,075\"").outcome is :diagnosed(diagnosis)
    and diagnosis.answer.text == "1075"
}

test "a message that's split at a comma is refused, and isn't read as its first part" {
  expect marked("Amina,4 East,A1,75,000") fails BadSheet { .. }
}

// The answer that a message is taken for, and every group that the reply is in.
fn filed(asked: Str, message: Str) -> (Text, List<Heading>) {
  bank = Bank.read("id,topic,question\nQ1,,\"{asked}\"\n")
  replies = mark_all([Reply { pupil: "Amina", class: "4", question: "Q1", answer: message }], bank)
  (replies[0].answer_text(), group(replies, Filter {}).map(found => found.heading))
}

test "a right answer is right after punctuation, and isn't blamed on a slip" {
  expect filed("3 ÷ 0.5", "Ans.6") == ("6", [:right])
  expect filed("17 ÷ 5", "Ans-3 r 2") == ("3 r 2", [:right])
}

test "a wrong answer is under its slip after punctuation" {
  expect filed("47 + 38", each("ans.75", "Jibu ni-75", "The answer is - 75."))
    == ("75", [:slip(:forgets_carry)])
  expect filed("1/2 + 1/3", "Ans.2/5") == ("2/5", [:slip(:adds_bottoms)])
}

test "a point straight after a word is punctuation, even if that gets the pupil blamed" {
  expect filed("1.5 ÷ 3", "Ans.5") == ("5", [:slip(:ignores_point)])
}

test "a decimal keeps its point, and its slips" {
  expect filed("0.3 × 0.2", each(".6", "Ans .6", "Ans:.6", "Ans. .6", "Ans.0.6"))
    == ("0.6", [:slip(:keeps_decimal_places), :slip(:splits_at_point)])
}

test "a product with no point is under the slip that ignores it, but a sum isn't" {
  (asked, message) = each(("0.3 × 0.2", "6"), ("2.5 × 3", "75"), ("1.3 × 1.2", "156"))
  expect filed(asked, message) == (message, [:slip(:ignores_point)])
  expect filed("2.7 + 1.5", "42") == ("42", [:unexplained])
}

test "a decimal times a whole number is under the slip that works each side apart" {
  expect filed(each("2.5 × 3", "3 × 2.5"), "6.15") == ("6.15", [:slip(:splits_at_point)])
  expect filed("4 × 1.25", each("4.100", "4.1")).1 == [:slip(:splits_at_point)]
  expect filed("2.05 × 3", "6.15") == ("6.15", [:right])
}

test "a slip's answer that's too long to be texted still fits a shorter one of its value" {
  expect filed("50000000.5 × 20000000", "1000000000000000.1").1 == [:slip(:splits_at_point)]
  expect filed("99999999.9 × 99999999", each("7", "1/9223372036854775807")).1 == [:unexplained]
}

test "a number below zero keeps its minus" {
  expect filed("52 - 38", each("-14", "- 14", "Ans -14", "Ans: -14", "Ans=-14", "Ans. -14"))
    == ("-14", [:unexplained])
}

test "no answer is found in punctuation alone, or in a choice of two" {
  message = each("Ans.", "Ans-", "Ans.75 or 85")
  expect filed("47 + 38", message) == (message, [:unreadable])
}

test "a division that goes exactly isn't answered by sending it back" {
  message = each("612/3", "612 / 3", "Ans: 612/3.", "612/3=612/3", "612÷3")
  expect filed("612 ÷ 3", message) == (message, [:unreadable])
  expect filed("1,200 ÷ 3", "1200/3") == ("1200/3", [:unreadable])
}

test "any other fraction with a division's value is right" {
  expect filed("612 ÷ 3", "408/2") == ("408/2", [:right])
  expect filed("3 ÷ 4", "3/4") == ("3/4", [:right])
  expect filed("17 ÷ 5", "17/5") == ("17/5", [:right])
}

test "a slash repeats a division before an equals sign" {
  expect filed("612 ÷ 3", each("612/3=204", "612/3 = 204", "612 /3=204")) == ("204", [:right])
  expect filed("612 ÷ 3", "612/3=24") == ("24", [:slip(:skips_quotient_zero)])
  expect filed("4.5 ÷ 2", "4.5/2=2.25") == ("2.25", [:right])
  expect filed("17 ÷ 5", "17/5=3 r 2") == ("3 r 2", [:right])
  expect filed("17 ÷ 5", "17/5=3.2") == ("3.2", [:slip(:remainder_as_decimal)])
}

test "no answer is found after another division, or in none or two after this one" {
  message = each("600/3=200", "3/612=204", "612/3=", "612/3=204 or 24")
  expect filed("612 ÷ 3", message) == (message, [:unreadable])
}

test "a slash with no spaces is still no division in the bank" {
  expect filed("84/4", each("21", "84/4=21")).1 == [:set_aside]
}

table Gap    | text: Str {
  nothing    | ""
  space      | " "
  spaces     | "  "
  no_break   | "\u{a0}"
  line_break | "\n"
}

table Opening | text: Str {
  nothing     | ""
  equals      | "="
  colon       | "Ans: "
  stop        | "Ans."
  dash        | "Jibu ni-"
  sentence    | "The answer is "
}

// How a pupil types two numbers and a sign.
data Typing { before: Gap, after: Gap, has_commas: Bool }

fn Typing.number(self, whole: Int) -> Text {
  if @has_commas { whole.with_commas() } else { "{whole}" }
}

fn Typing.sum(self, left: Str, sign: Str, right: Str) -> Text {
  left + @before.text + sign + @after.text + right
}

// The product of two of these has nine digits at most.
type Quotient = Int where 0 <= it <= 31_000
type Divisor = Int where 1 <= it <= 31_000

test "a pupil who only sends back a division that goes exactly is neither right nor blamed" (
  quotient: Quotient,
  divisor: Divisor,
  typing: Typing,
  opening: Opening,
) {
  dividend = quotient * divisor
  sent = typing.sum(typing.number(dividend), each("/", "÷"), typing.number(divisor))
  for start in ["", "{dividend}/{divisor}=", "{dividend}÷{divisor}="] {
    for ending in ["", ".", "!", "=", " = ?"] {
      message = start + opening.text + sent + ending
      expect filed("{dividend} ÷ {divisor}", message) == (message, [:unreadable])
    }
  }
}

test "every other fraction is an answer to a division, and is right if it has its value" {
  for dividend in 0..=8 {
    for divisor in 1..=4 {
      for top in 0..=8 {
        for bottom in 1..=8 {
          if (top, bottom) == (dividend, divisor) and dividend % divisor == 0 { continue }
          (answer, headings) = filed("{dividend} ÷ {divisor}", "Ans: {top}/{bottom}")
          expect answer == "{top}/{bottom}"
          expect headings.has(:right) == (top * divisor == dividend * bottom)
        }
      }
    }
  }
}

test "a fraction of the question's numbers is still an answer to any other kind of question" {
  expect filed(each("612 × 3", "612 - 3"), "612/3") == ("612/3", [:unexplained])
  expect filed(each("61.2 ÷ 0.3", "612.0 ÷ 3", "612 × 1/3"), "612/3") == ("612/3", [:right])
}

table Decimals | text: Str {
  whole        | ""
  zero         | ".0"
  tenths       | ".5"
  hundredths   | ".05"
}

test "a division that's repeated with a slash is filed just as it is with ÷" (
  dividend: (u16, Decimals),
  divisor: (Divisor, Decimals),
  typing: Typing,
  gap: Gap,
  opening: Opening,
) {
  left = typing.number(dividend.0) + dividend.1.text
  right = typing.number(divisor.0) + divisor.1.text
  asked = "{left} ÷ {right}"
  question = Question.read(asked)
  var replies = Slip.all.filter_map(slip => carry_out(slip, question)?.answer.text)
  replies += [correct_working(question).answer.text, "{left}/{right}", "-1", "1 or 2", ""]

  for reply in replies {
    rest = gap.text + opening.text + reply
    for sign in ["÷", "/"] {
      // The question's own numbers change nothing, and any others leave no answer.
      repeated = typing.sum(left, sign, right) + gap.text + "=" + rest
      expect (repeated, filed(asked, repeated).1) == (repeated, filed(asked, rest).1)
      expect read_answer(repeated, question) == read_answer(rest, question)

      for (first, second) in [(right, left), (left + "1", right), (left, right + "1")] {
        if (first, second) == (left, right) { continue }
        expect read_answer(typing.sum(first, sign, second) + "=" + rest, question) is none
      }
    }
  }
}

test "a slash repeats no other sign, and keeps its meaning in a question with fractions" {
  expect filed(each("612 + 3", "612 - 3", "612 × 3"), "612/3=204").1 == [:unreadable]
  expect filed("1/2 + 1/3", "1/2+1/3=5/6") == ("5/6", [:right])
  expect filed("1/2 ÷ 1/4", each("1/2÷1/4=2", "1/2 / 1/4=2")) == ("2", [:right])
  expect filed("1/2 ÷ 4", "1/2/4=1/8").1 == [:unreadable]
}

table Piece  | text: Str {
  word       | "Ans"
  number     | "1,250"
  space      | " "
  semicolon  | ";"
  tab        | "\t"
  bar        | "|"
  quote      | "\""
  hash       | "#"
  line_break | "\n"
  cr_lf      | "\r\n"
}

type Cell = List<Piece> where it.size <= 6
type Rows = List<[Cell; 5]> where it.size <= 12

table Export | separator: Str | line_end: Str | start: Str {
  gateway    | ","            | "\n"          | ""
  excel      | ","            | "\r\n"        | "\u{feff}"
  semicolons | ";"            | "\r\n"        | ""
  tabs       | "\t"           | "\n"          | ""
  bars       | "|"            | "\n"          | ""
}

// A cell is put in quotes only where it has to be, so the other separators are left bare.
fn Export.line(self, cells: [Text]) -> Text {
  cells
      .map(cell => if [@separator, "\"", "\n"].any(special => cell.contains(special)) {
        "\"" + cell.replace("\"", "\"\"") + "\""
      } else {
        cell
      })
      .join(@separator)
    + @line_end
}

test "every row is loaded as it was written, apart from one that's been cleared" (
  rows: Rows,
  export: Export,
  ends_with_line_break: Bool,
) {
  var text = export.start + export.line(["Answer", "question", "sent", "CLASS", "pupil"])
  var expected = List<Reply>()
  for row in rows {
    cells = row.map(cell => cell.map(piece => piece.text).join(""))
    text.add(export.line(cells))
    if cells.all(cell => cell.is_blank()) { continue }
    expected.push(Reply {
      pupil: cells[4].trim(),
      class: cells[3].trim(),
      question: cells[1].trim(),
      answer: cells[0].trim(),
    })
  }

  expect read_replies(
    if ends_with_line_break { text[..] } else { text.trim_suffix(export.line_end) }
  ) == expected
}

type Blank = List<Gap> where 1 <= it.size <= 6
type Blanks = List<Blank> where it.size <= 3

// The replies, or else why they were refused.
fn loaded(text: Str) -> (List<Reply>, Text) {
  (read_replies(text), "") catch e { ([], e.message) }
}

test "empty rows change nothing that's loaded or refused, apart from a line's number" (
  above: Blanks,
  between: Blanks,
  below: Blanks,
  export: Export,
) {
  // A guess at the separator looks at just the first 20 rows.
  times = each(1, 25)
  empty = [above, between, below].map(
    rows => rows.map(row => export.line(row.map(gap => Text(gap.text)))).join("").repeat(times)
  )

  last_column = each("answer", "message")
  header = export.line(["pupil", "class", "question", last_column])
  row = export.line(each(["Amina", "4", "A1", "75"], ["Amina", "4", "A1"]))
  (replies, refusal) = loaded(export.start + header + row)

  line = 2 + (empty[0] + empty[1]).count("\n")
  expect loaded(export.start + empty[0] + header + empty[1] + row + empty[2])
    == (replies, refusal.replace("line 2", "line {line}"))
}

test "the header decides the separator, whatever the messages hold" {
  text = "Answer;question;sent;CLASS;pupil\r\n;;1,250;\"\r\n1,250\";\"\r\n1,250\""
  expect read_replies(text) == [Reply { pupil: "1,250", class: "1,250", question: "", answer: "" }]
}

test "a broken row stops the loading, and is never passed over" {
  broken = each("Amina,4,A1", "Amina,4,A1,75,", "Amina,4,A1,\"75", "Amina,4,A1,7\"5")
  expect read_replies("pupil,class,question,answer\n{broken}\nBaraka,4,A1,85\n") fails BadSheet {
    ..,
  }
}

test "a line of spaces or of a few commas is passed over like a cleared row" {
  expect read_replies("pupil,class,question,answer\n{each("  ", ",,")}\nBaraka,4,A1,85\n").size == 1
}

test "a header that names a column twice is refused, however it's spelled" {
  expect read_replies(
    "pupil,class,question,answer,{each("answer", " Answer")}\nAmina,4,A1,75,85\n"
  ) fails BadSheet { .. }
}

test "a row that's sent twice counts twice" {
  expect read_replies("pupil,class,question,answer\nAmina,4,A1,75\nAmina,4,A1,75\n").size == 2
}

test "any kind of space around a name is dropped" {
  space = each(" ", "\t", "\u{a0}", "\n")
  cells = ["Amina", "4 East", "A1", "75"].map(cell => "\"{space}{cell}{space}\"")
  expect marked(cells.join(",")).reply
    == Reply { pupil: "Amina", class: "4 East", question: "A1", answer: "75" }
}

test "other columns are ignored, even if two have the same name" {
  text = "pupil,class,question,answer,Time,{each("Time", "time")}\nAmina,4,A1,75,9:00,9:05\n"
  expect read_replies(text) == [Reply { pupil: "Amina", class: "4", question: "A1", answer: "75" }]
}

table Other | heading: Str {
  blank     | ""
  time      | "Time"
  small     | "time"
  spaced    | " time "
  near      | "answers"
  of_bank   | "topic"
  listing   | "a,b;c|d"
}

test "whatever other columns there are, and wherever they are, the same reply is loaded" (
  others: List<(Other, u8)>,
  export: Export,
) {
  var header: List<Text> = ["pupil", "class", "question", "answer"]
  var row: List<Text> = ["Amina", "4", "A1", "75"]
  for (other, place) in others {
    at = Int(place) % (header.size + 1)
    header.insert(at, other.heading)
    row.insert(at, "85")
  }

  expect read_replies(export.start + export.line(header) + export.line(row))
    == [Reply { pupil: "Amina", class: "4", question: "A1", answer: "75" }]
}

// Where the earlier tries are among these rows.
fn earlier_tries(rows: Str, questions: Str = fixtures.rival_questions) -> List<Int> {
  (_, replies) = fixtures.load(questions, rows)
  var found = List<Int>()
  for at, each in replies {
    if each.is_earlier_try { found.push(at) }
  }

  found
}

test "the last try is the one furthest down, whether it's right, explained or unexplained" {
  (first, second) = (each(85, 75, 99), each(85, 75, 99))
  expect earlier_tries(sent_by("Amina", "A1,{first} S1,28 A1,{second}")) == [0]
}

test "each try but the last is an earlier one, even if they're all the same" {
  expect earlier_tries(sent_by("Amina", "A1,75 A1,75 A1,75")) == [0, 1]
  expect earlier_tries("").is_empty()
}

test "a reply that isn't a try replaces nothing, and isn't replaced" {
  expect earlier_tries(sent_by("Amina", "A1,hello A1,75 A1,thanks")).is_empty()
  expect earlier_tries(sent_by("Amina", "A1,75 A1,thanks A1,85")) == [0]
  expect earlier_tries(sent_by("Amina", "Z9,5 Z9,6 W1,5 W1,6"), "W1,,Two cows").is_empty()
  expect earlier_tries(sent_by(each("", " "), "A1,75 A1,85")).is_empty()
}

test "a try is replaced only by the same pupil's, to the same id" {
  expect earlier_tries("Amina,4 East,A1,75\nAmina,4 West,A1,85\nJuma,4 East,A1,85").is_empty()
  expect earlier_tries(sent_by("Amina", "A1,75 A2,85"), "A1,,47 + 38\nA2,,47 + 38").is_empty()
  expect earlier_tries("Amina,4 East,A1,75\n Amina , 4 East , A1 ,85") == [0]
}

test "the earlier tries are those of the plain model" (inbox: Inbox) {
  all = pupil_model.receive(inbox)
  (_, replies) = fixtures.load(pupil_model.question_rows(), pupil_model.reply_rows(all))
  for at, each in replies {
    expect each.is_earlier_try == pupil_model.is_earlier_try(all, at)
  }
}

// No two of these are the same name, though some are close. Each may be a pupil's or a class's.
table Name  | text: Str {
  accented  | "Wanjirũ wa Njeri"
  plain     | "Wanjiru wa Njeri"
  joined    | "Wanjirũ waNjeri"
  reordered | "Njeri wa Wanjirũ"
  blank     | ""
}

data Typed { name: Name, spelling: Spelling }
data From { pupil: Typed, class: Typed }

fn Typed.text(self) -> Text { @spelling.of(@name.text) }

test "however they're typed, each pupil and each class has just its first spelling" (
  senders: List<From>,
) {
  sent = senders.map(each => Reply {
    pupil: each.pupil.text(),
    class: each.class.text(),
    question: "A1",
    answer: "",
  })

  for at, each in mark_all(sent, fixtures.small_bank()) {
    in_class = senders.filter(other => other.class.name == senders[at].class.name)
    theirs = in_class.filter(other => other.pupil.name == senders[at].pupil.name)
    expect each.reply
      == Reply { ..sent[at], pupil: theirs[0].pupil.text(), class: in_class[0].class.text() }
  }
}

test "empty rows above either header are passed over, but count in a line number" {
  separator = each(",", ";")
  bank = Bank.read(",,\nid,topic,question\n{fixtures.revision_questions}".replace(",", separator))
  top = ",,,\n \npupil,class,question,answer\n"
  replies = read_replies("{top}Amina,4 East,A1,75\n".replace(",", separator))
  screen = screen_after("", App(bank, mark_all(replies, bank)))
  expect screen.contains(" 1 reply, 1 explained") and screen.contains("Forgets the carry 1 1 ")

  _ = read_replies("{top}Amina,4 East,A1\n".replace(",", separator)) catch e {
    expect e.message.contains("line 4")
    return
  }

  panic("a row of three cells was accepted")
}
