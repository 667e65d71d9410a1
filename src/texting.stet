// Finds the answer in a text message. A guess could pin a slip on a pupil who never made it, so a
// message that could mean two things isn't read at all.
import unicode
import ./answer { Answer, Natural, Positive }
import ./sum { Sum, without_commas }

// What may come before the number: words in English or Swahili, and then signs. Each is dropped in
// this order.
const opening_words: List<Text> = ["the", "my", "answer", "ans", "jibu", "is", "ni"]
const opening_signs: List<Text> = [":", "="]

// A word comes before any that it begins with, or "rem" would be cut at its r.
const remainder_words: List<Text> = ["remainder", "rem.", "rem", "r", "baki"]

pub fn read_answer(message: Str, sum: Sum) -> Answer? {
  lower = message.lower_ascii()
  var text = unicode.trim(without_repeated_question(lower, sum))
  for word in opening_words {
    if text.strip_prefix(word) is some(rest) { text = unicode.trim(without_punctuation(rest)) }
  }

  for sign in opening_signs { text = unicode.trim(text.trim_prefix(sign)) }
  while text.ends_with(".") or text.ends_with("!") { text = unicode.trim(text[..text.size - 1]) }

  if (text.strip_prefix("-") else text.strip_prefix("−")) is some(size) {
    return negated(try read_number(unicode.trim(size)))
  }

  for word in remainder_words {
    if text.cut_text(word) is (quotient, some(remainder)) {
      return Answer.with_remainder(
        try read_whole(quotient),
        try read_whole(remainder),
        sum.divisor(),
      )
    }
  }

  number = try read_number(text)
  if is_question_sent_back(number, sum) { none } else { number }
}

// 612/3 is only a copy of 612 ÷ 3. But 3/4 does answer 3 ÷ 4, which leaves a remainder.
fn is_question_sent_back(number: Answer, sum: Sum) -> Bool {
  sum.operands is :numerals(dividend, _)
    and sum.divisor() is some(divisor)
    and dividend.digits % divisor == 0
    and number == Answer.fraction(dividend.digits, divisor)
}

// "47+38=85" answers 47 + 38, but "47+30=77" answers something else.
fn without_repeated_question(message: Str, sum: Sum) -> Str {
  (before, some(after)) = message.cut('=') else return message

  // Many phones have no ÷, and a slash can't be part of a fraction if the sum has none.
  written = if sum.operands is :numerals(_, _) { before.replace("/", "÷") } else { before }
  repeated = Sum.read(written) catch _ { return message }
  if repeated == sum { after } else { message }
}

// Drops one ".", "-" or ":-" from the start of what follows an opening word. But a "." or "-" that
// has a space before it and touches what follows belongs to the number, as in "Ans -14".
fn without_punctuation(after_word: Str) -> Str {
  (space_before, text) = split_leading_space(after_word)
  if text.strip_prefix(":-") is some(rest) { return rest }

  after_mark = (text.strip_prefix(".") else text.strip_prefix("-")) else return text
  (space_after, _) = split_leading_space(after_mark)
  belongs_to_number = not space_before.is_empty() and space_after.is_empty()
  if belongs_to_number { text } else { after_mark }
}

fn split_leading_space(text: Str) -> (Str, Str) {
  unicode.split_prefix_where(text, char => char.is_space())
}

fn negated(number: Answer) -> Answer? {
  value = try number.value
  Answer { text: "-{number.text}", value: answer.Value { ..value, top: -value.top } }
}

fn read_number(text: Str) -> Answer? {
  if text.cut('/') is (before, some(bottom)) {
    return read_fraction(before, try read_whole(bottom))
  }

  if text.cut('.') is (before, some(after)) { return read_decimal(before, after) }
  Answer.whole(try read_whole(text))
}

fn read_fraction(before_slash: Str, bottom: Natural) -> Answer? {
  match before_slash.words().list() {
    [top] => Answer.fraction(try read_whole(top), bottom)
    [whole, top] =>
      Answer.mixed(try read_whole(whole), try read_whole(top), try Positive.of(bottom))
    else => none
  }
}

// The most places whose power of ten fits in an Int.
const max_places = 18

fn read_decimal(before: Str, after: Str) -> Answer? {
  if after.is_empty() or after.size > max_places { return none }
  whole = if before.is_empty() { "" } else { try without_commas(before) }
  Answer.decimal(try (whole + after).parse_digits(10), after.size)
}

fn read_whole(text: Str) -> Natural? { (try without_commas(unicode.trim(text))).parse_digits(10) }
