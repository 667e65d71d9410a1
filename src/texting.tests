// How a message is understood, as the answer to this question.
fn read(message: Str, asked: Str = "47 + 38") -> Text? {
  read_answer(message, Question.read(asked))?.text
}

test "the words around an answer are dropped" {
  expect read(each("85", " 85 ", "085", "85.", "85!!", "=85", "\u{a0}85\n")) == "85"
  expect read(each("Ans: 85", "ans=85", "The answer is 85.", "JIBU NI 85", "47+38=85")) == "85"
}

test "each kind of number is read" {
  expect read("1,250") == "1250"
  expect read(each("0.50", ".50", "0.50.")) == "0.50"
  expect read(each("2/6", "2 / 6")) == "2/6"
  expect read("1 1/2") == "1 1/2" and read("11/2") == "11/2" and read("2/0") == "2/0"
  expect read(each("-14", "− 14")) == "-14"
}

test "a remainder is counted against the question's divisor" {
  message = each("3r2", "3 R 2", "3 rem 2", "3 rem. 2", "3 remainder 2", "3 baki 2", "17÷5=3 r 2")
  answer = read_answer(message, Question.read("17 ÷ 5")) else panic("it's an answer")
  expect answer.text == "3 r 2" and answer.value == answer.Value { top: 17, bottom: 5 }
}

test "a message that could mean two things isn't read" {
  expect read(each("85 or 75", "8 5", "1,5", "0,500", "1.2.3", "1/2/3", "1.5/2", "47+30=77"))
    is none
  expect read(each("not 85", "85?", "Q3 85", "1 1/0", "--5", "3 r", "r 2")) is none
}

test "a message with no number isn't read" {
  expect read(each("", ".", "-", "sijui", "STOP", "answer", "🙂")) is none
}

test "a number that's too long to hold isn't cut short" {
  expect read("9223372036854775807") == "9223372036854775807"
  expect read(each("9223372036854775808", "0.0000000000000000001", "9223372036854775807 1/2"))
    is none
}

type Piece = zero | seven | long | point | slash | space | comma | minus | remainder | equals

table spelling(piece: Piece) -> Str {
  :zero      => "0"
  :seven     => "7"
  :long      => "922337203"
  :point     => "."
  :slash     => "/"
  :space     => " "
  :comma     => ","
  :minus     => "-"
  :remainder => "r"
  :equals    => "="
}

test "an answer that was read reads back the same" (pieces: List<Piece>) {
  asked = Question.read("100 ÷ 9")
  answer = read_answer(pieces.map(piece => spelling(piece)).join(""), asked) else return
  expect read_answer(answer.text, asked) == answer
}

test "any text is read or left alone" (message: Text) { _ = read(message) }
