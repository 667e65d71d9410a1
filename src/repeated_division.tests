// How texting.stet reads a message that repeats its division, as 612/3=204 does, or that only sends
// it back, as 612/3 does.
import ./fixtures { Gap, filed }
import ./methods { carry_out, correct_working }
import ./slip { Slip }
import ./sum { Sum }
import ./texting { read_answer }

test "a division that goes exactly isn't answered by sending it back" {
  message = each("612/3", "612 / 3", "Ans: 612/3.", "612/3=612/3", "612÷3")
  expect filed("612 ÷ 3", message) == (message, [:unreadable])
  expect filed("1,200 ÷ 3", "1200/3") == ("1200/3", [:unreadable])
}

test "any other fraction with a division's value is right" {
  expect filed("612 ÷ 3", "408/2") == ("408/2", [:right])
  expect filed("3 ÷ 4", "3/4") == ("3/4", [:right])
  expect filed("17 ÷ 5", "17/5") == ("17/5", [:right])
}

test "a slash repeats a division before an equals sign" {
  expect filed("612 ÷ 3", each("612/3=204", "612/3 = 204", "612 /3=204")) == ("204", [:right])
  expect filed("612 ÷ 3", "612/3=24") == ("24", [:slip(:skips_quotient_zero)])
  expect filed("4.5 ÷ 2", "4.5/2=2.25") == ("2.25", [:right])
  expect filed("17 ÷ 5", "17/5=3 r 2") == ("3 r 2", [:right])
  expect filed("17 ÷ 5", "17/5=3.2") == ("3.2", [:slip(:remainder_as_decimal)])
}

test "no answer is found after another division, or in none or two after this one" {
  message = each("600/3=200", "3/612=204", "612/3=", "612/3=204 or 24")
  expect filed("612 ÷ 3", message) == (message, [:unreadable])
}

test "a slash with no spaces is still no division in the bank" {
  expect filed("84/4", each("21", "84/4=21")).1 == [:set_aside]
}

table Prefix | text: Str {
  nothing    | ""
  equals     | "="
  colon      | "Ans: "
  stop       | "Ans."
  dash       | "Jibu ni-"
  sentence   | "The answer is "
}

// How a pupil types two numbers and a sign.
data Typing { before: Gap, after: Gap, has_commas: Bool }

fn Typing.number(self, whole: Int) -> Text {
  if @has_commas { whole.with_commas() } else { "{whole}" }
}

fn Typing.sum(self, left: Str, sign: Str, right: Str) -> Text {
  left + @before.text + sign + @after.text + right
}

// The product of two of these has nine digits at most.
type Quotient = Int where 0 <= it <= 31_000
type Divisor = Int where 1 <= it <= 31_000

test "a pupil who only sends back a division that goes exactly is neither right nor blamed" (
  quotient: Quotient,
  divisor: Divisor,
  typing: Typing,
  prefix: Prefix,
) {
  dividend = quotient * divisor
  sent = typing.sum(typing.number(dividend), each("/", "÷"), typing.number(divisor))
  for start in ["", "{dividend}/{divisor}=", "{dividend}÷{divisor}="] {
    for ending in ["", ".", "!", "=", " = ?"] {
      message = start + prefix.text + sent + ending
      expect filed("{dividend} ÷ {divisor}", message) == (message, [:unreadable])
    }
  }
}

test "every other fraction is an answer to a division, and is right if it has its value" {
  for dividend in 0..=8 {
    for divisor in 1..=4 {
      for top in 0..=8 {
        for bottom in 1..=8 {
          if (top, bottom) == (dividend, divisor) and dividend % divisor == 0 { continue }
          (answer, headings) = filed("{dividend} ÷ {divisor}", "Ans: {top}/{bottom}")
          expect answer == "{top}/{bottom}"
          expect headings.has(:right) == (top * divisor == dividend * bottom)
        }
      }
    }
  }
}

test "a fraction of the question's numbers is still an answer to any other kind of question" {
  expect filed(each("612 × 3", "612 - 3"), "612/3") == ("612/3", [:unexplained])
  expect filed(each("61.2 ÷ 0.3", "612.0 ÷ 3", "612 × 1/3"), "612/3") == ("612/3", [:right])
}

table Decimals | text: Str {
  whole        | ""
  zero         | ".0"
  tenths       | ".5"
  hundredths   | ".05"
}

test "a division that's repeated with a slash is filed just as it is with ÷" (
  dividend: (u16, Decimals),
  divisor: (Divisor, Decimals),
  typing: Typing,
  gap: Gap,
  prefix: Prefix,
) {
  left = typing.number(dividend.0) + dividend.1.text
  right = typing.number(divisor.0) + divisor.1.text
  asked = "{left} ÷ {right}"
  sum = Sum.read(asked)
  var replies = Slip.all.filter_map(slip => carry_out(slip, sum)?.answer.text)
  replies += [correct_working(sum).answer.text, "{left}/{right}", "-1", "1 or 2", ""]

  for reply in replies {
    rest = gap.text + prefix.text + reply
    for sign in ["÷", "/"] {
      // The question's own numbers change nothing, and any others leave no answer.
      repeated = typing.sum(left, sign, right) + gap.text + "=" + rest
      expect (repeated, filed(asked, repeated).1) == (repeated, filed(asked, rest).1)
      expect read_answer(repeated, sum) == read_answer(rest, sum)

      for (first, second) in [(right, left), (left + "1", right), (left, right + "1")] {
        if (first, second) == (left, right) { continue }
        expect read_answer(typing.sum(first, sign, second) + "=" + rest, sum) is none
      }
    }
  }
}

test "a slash repeats no other sign, and keeps its meaning in a question with fractions" {
  expect filed(each("612 + 3", "612 - 3", "612 × 3"), "612/3=204").1 == [:unreadable]
  expect filed("1/2 + 1/3", "1/2+1/3=5/6") == ("5/6", [:right])
  expect filed("1/2 ÷ 1/4", each("1/2÷1/4=2", "1/2 / 1/4=2")) == ("2", [:right])
  expect filed("1/2 ÷ 4", "1/2/4=1/8").1 == [:unreadable]
}
