import ./answer { Value }
import ./fixtures { Gap, filed }

// How a message is understood, as the answer to this question.
fn read(message: Str, asked: Str = "47 + 38") -> Text? {
  read_answer(message, Sum.read(asked))?.text
}

test "the words around an answer are dropped" {
  expect read(each("85", " 85 ", "085", "85.", "85!!", "=85", "\u{a0}85\n")) == "85"
  expect read(each("Ans: 85", "ans=85", "The answer is 85.", "JIBU NI 85", "47+38=85")) == "85"
}

test "just one mark after a word is punctuation" {
  expect read(each("Ans--14", "Ans.-14", "Ans:--14", "Ans. - 14", "Ans.:-14")) == "-14"
  expect read(each("Ans..6", "Ans-.6", "Ans:-.6")) == "0.6"
  expect read("Ans...6") is none
}

test "other signs after a word are left for the number" {
  expect read(each("Ans−14", "Ans: - 14", "Ans = - 14")) == "-14"
}

test "a colon or an equals sign may follow the punctuation" {
  expect read(each("Ans.: 85", "Ans. = 85", "Ans:- =85")) == "85"
}

test "a right answer is right after punctuation, and isn't blamed on a slip" {
  expect filed("3 ÷ 0.5", "Ans.6") == ("6", [:right])
  expect filed("17 ÷ 5", "Ans-3 r 2") == ("3 r 2", [:right])
}

test "a wrong answer is under its slip after punctuation" {
  expect filed("47 + 38", each("ans.75", "Jibu ni-75", "The answer is - 75."))
    == ("75", [:slip(:forgets_carry)])
  expect filed("1/2 + 1/3", "Ans.2/5") == ("2/5", [:slip(:adds_bottoms)])
}

test "a point straight after a word is punctuation, even if that gets the pupil blamed" {
  expect filed("1.5 ÷ 3", "Ans.5") == ("5", [:slip(:ignores_point)])
}

test "a decimal keeps its point, and its slips" {
  expect filed("0.3 × 0.2", each(".6", "Ans .6", "Ans:.6", "Ans. .6", "Ans.0.6"))
    == ("0.6", [:slip(:keeps_decimal_places), :slip(:splits_at_point)])
}

test "a number below zero keeps its minus" {
  expect filed("52 - 38", each("-14", "- 14", "Ans -14", "Ans: -14", "Ans=-14", "Ans. -14"))
    == ("-14", [:unexplained])
}

test "no answer is found in punctuation alone, or in a choice of two" {
  message = each("Ans.", "Ans-", "Ans.75 or 85")
  expect filed("47 + 38", message) == (message, [:unreadable])
}

test "each kind of number is read" {
  expect read("1,250") == "1250"
  expect read(each("0.50", ".50", "0.50.")) == "0.50"
  expect read(each("2/6", "2 / 6")) == "2/6"
  expect read("1 1/2") == "1 1/2" and read("11/2") == "11/2" and read("2/0") == "2/0"
  expect read(each("-14", "− 14")) == "-14"
}

test "what could be two answers is one number, if it's written as a fraction or a mixed number" {
  expect read("75/85") == "75/85" and read("204\n1/2", "612 ÷ 3") == "204 1/2"
}

test "a remainder is counted against the question's divisor" {
  message = each("3r2", "3 R 2", "3 rem 2", "3 rem. 2", "3 remainder 2", "3 baki 2", "17÷5=3 r 2")
  answer = read_answer(message, Sum.read("17 ÷ 5")) else panic("it's an answer")
  expect answer.text == "3 r 2" and answer.value == Value { top: 17, bottom: 5 }
}

test "a message that could mean two things isn't read" {
  expect read(
    each("85 or 75", "8 5", "1,5", "0,500", "1234,567", "1.2.3", "1/2/3", "1.5/2", "47+30=77")
  ) is none
  expect read(each("not 85", "85?", "Q3 85", "1 1/0", "--5", "3 r", "r 2")) is none
}

test "a message with no number isn't read" {
  expect read(each("", ".", "-", "sijui", "STOP", "answer", "🙂")) is none
}

test "a number that's too long to hold isn't cut short" {
  expect read("9223372036854775807") == "9223372036854775807"
  expect read(each("9223372036854775808", "0.0000000000000000001", "9223372036854775807 1/2"))
    is none
}

type Piece = zero | seven | long | point | slash | space | comma | minus | remainder | equals

table spelling(piece: Piece) -> Str {
  :zero      => "0"
  :seven     => "7"
  :long      => "922337203"
  :point     => "."
  :slash     => "/"
  :space     => " "
  :comma     => ","
  :minus     => "-"
  :remainder => "r"
  :equals    => "="
}

test "an answer that was read reads back the same" (pieces: List<Piece>) {
  asked = Sum.read("100 ÷ 9")
  answer = read_answer(pieces.map(piece => spelling(piece)).join(""), asked) else return
  expect read_answer(answer.text, asked) == answer
}

test "any text is read or left alone" (message: Text) { _ = read(message) }

// The tests below build a message around a number, and expect to get that number back.

table Mark   | text: Str {
  stop       | "."
  dash       | "-"
  colon_dash | ":-"
}

// A stop or a dash that has a space before it and none after it would belong to the number.
data Punctuation { before: Gap, mark: Mark, after: Gap }
  where before is :nothing or after is not :nothing or mark is :colon_dash

table Opening   | words: Str {
  ans           | "Ans"
  answer        | "ANSWER"
  jibu          | "Jibu"
  the           | "the"
  my            | "my"
  is_alone      | "is"
  ni            | "ni"
  jibu_ni       | "Jibu ni"
  my_ans_is     | "My ans is"
  the_answer_is | "The answer is"
  after_the_sum | "100÷9=ans"
}

// Puts the punctuation after each of the opening's words.
fn Opening.punctuated(self, by: Punctuation) -> Text {
  @words.words().map(word => word + by.before.text + by.mark.text + by.after.text).join("")
}

type Digit = Int where 0 <= it <= 9
type Decimals = List<Digit> where 1 <= it.size <= 9
type Bottom = u16 where it >= 1

type Unsigned =
  | whole(u32)
  | plain_whole(u32)
  | decimal(u16, Decimals)
  | bare_point(Decimals)
  | fraction(u16, u16)
  | mixed(u16, u8, Bottom)

// A remainder is of a division by 9. It can't be negative, and nor can a fraction over zero.
type Number = unsigned(Unsigned) | negative(Valued) | remainder(u16, u8)
type Valued = Unsigned where it is not :fraction(_, 0)

// How the pupil writes the number, and the answer that it should be shown as and marked by.
data Forms { written: Text, answer: Answer }

fn forms(written: Str, shown: Str, top: i128, bottom: Int) -> Forms {
  value: Value? = if bottom > 0 { Value { top, bottom } } else { none }
  Forms { written, answer: Answer { text: shown, value } }
}

fn decimal_forms(before_point: Str, whole: Int, decimals: [Digit]) -> Forms {
  var top = whole, bottom = 1, after = ""
  for digit in decimals {
    (top, bottom) = (top * 10 + digit, bottom * 10)
    after.add("{digit}")
  }

  forms("{before_point}.{after}", "{whole}.{after}", top, bottom)
}

fn Unsigned.forms(self) -> Forms {
  match self {
    :whole(n) => forms(Int(n).with_commas(), "{n}", n, 1)
    :plain_whole(n) => forms("{n}", "{n}", n, 1)
    :decimal(whole, decimals) => decimal_forms(Int(whole).with_commas(), whole, decimals)
    :bare_point(decimals) => decimal_forms("", 0, decimals)
    :fraction(top, bottom) => forms("{top}/{bottom}", "{top}/{bottom}", top, bottom)
    :mixed(whole, top, bottom) => {
      text = "{whole} {top}/{bottom}"
      forms(text, text, Int(whole) * bottom + top, bottom)
    }
  }
}

fn Number.forms(self) -> Forms {
  match self {
    :unsigned(number) => number.forms()
    :negative(number) => {
      size = number.forms()
      value = size.answer.value else panic("its type rules that out")
      forms("-{size.written}", "-{size.answer.text}", -value.top, value.bottom)
    }
    :remainder(whole, 0) => forms("{whole}r0", "{whole}", whole, 1)
    :remainder(whole, left) => forms(
      "{whole}r{left}",
      "{whole} r {left}",
      Int(whole) * 9 + left,
      if left < 9 { 9 } else { 0 },
    )
  }
}

fn answer_in(message: Str) -> Answer? { read_answer(message, Sum.read("100 ÷ 9")) }

test "a number is marked by the value that it's written with" (number: Number) {
  Forms { written, answer } = number.forms()
  expect answer_in(written + each("", ".", "!", " .")) == answer
}

test "a remainder has a value just when it's less than the divisor of its own question" {
  word = each("r", "rem", "rem.", "remainder", "baki")
  for divisor in 1..=12 {
    for left in 1..=13 {
      message = "4 {word} {left}"
      text = "4 r {left}"
      value: Value? = if left < divisor {
        Value { top: 4 * divisor + left, bottom: divisor }
      } else {
        none
      }

      expect read_answer(message, Sum.read("50 ÷ {divisor}")) == Answer { text, value }

      for other in ["50 × {divisor}", "5.0 ÷ {divisor}", "50 ÷ {divisor}.0", "50 ÷ {divisor}/1"] {
        expect read_answer(message, Sum.read(other)) == Answer { text, value: none }
      }
    }
  }
}

test "punctuation after an opening word never changes the number" (
  opening: Opening,
  punctuation: Punctuation,
  number: Number,
) {
  Forms { written, answer } = number.forms()
  expect answer_in(opening.punctuated(punctuation) + written) == answer
}

test "a point or a minus that belongs to the number is never lost" (
  opening: Opening,
  gap: Gap,
  number: Number,
) {
  Forms { written, answer } = number.forms()
  between = each(" ", "\u{a0}", "\n", ": ", "=")
  expect answer_in(opening.words + gap.text + between + written) == answer
  expect answer_in(each("", ":", "=", "100÷9=") + gap.text + written) == answer
}

test "what follows the punctuation is read, or left alone, just as it is by itself" (
  opening: Opening,
  punctuation: Punctuation,
  pieces: List<Piece>,
) {
  asked = Sum.read("100 ÷ 9")
  rest = pieces.map(piece => spelling(piece)).join("")
  expect read_answer(opening.punctuated(punctuation) + rest, asked) == read_answer(rest, asked)
}

test "two answers aren't guessed at, however they're punctuated" (
  opening: Opening,
  punctuation: Punctuation,
  first: Number,
  second: Number,
) {
  start = opening.punctuated(punctuation)
  between = each(" or ", " au ", ", ", " - ", " {start}")
  expect answer_in(start + first.forms().written + between + second.forms().written) is none
}
