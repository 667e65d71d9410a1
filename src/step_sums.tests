// Checks the sums in a step, from its text alone. This shares no code with the program's readers,
// and panics at a sum that it can't read, so that none is passed over.

type Exact = (i128, i128)

// Each "… = …" in the step, as its two sides.
pub fn sums_in(line: Str) -> List<(Str, Str)> {
  var sums = List<(Str, Str)>()
  for clause in (line.cut_text(": ").1 else line).split_text(", ") {
    for sum in clause.split_text(" and ") {
      if sum.cut_text(" = ") is (asked, some(said)) { sums.push((asked, said)) }
    }
  }

  sums
}

pub fn are_true(line: Str) -> Bool {
  sums = sums_in(line)
  sums.size == line.count("=") and sums.all(((asked, said)) => is_true(asked, said))
}

fn is_true(asked: Str, said: Str) -> Bool {
  if said.cut_text(" r ") is (times, some(left_over)) {
    (dividend, some(divisor)) = asked.cut_text(" ÷ ") else return false
    return whole(times) * whole(divisor) + whole(left_over) == whole(dividend)
      and whole(left_over) < whole(divisor)
  }

  ((a, b), (c, d)) = (worked_out(asked), number(said))
  b > 0 and d > 0 and a * d == c * b
}

// Works from left to right, which is right for every sum that a step has.
fn worked_out(sum: Str) -> Exact {
  words = sum.words().map(word => word.trim_chars(ascii_set("()")))
  var total = number(words[0])
  for at in 1..words.size by 2 {
    ((a, b), (c, d)) = (total, number(words[at + 1]))
    total = match words[at] {
      "+" => (a * d + c * b, b * d)
      "−" => (a * d - c * b, b * d)
      "×" if at == 1 or words.size == 5 and sum.starts_with("(") => (a * c, b * d)
      "÷" if at == 1 => (a * d, b * c)
      else => panic("can't work {sum}")
    }
  }

  total
}

fn number(text: Str) -> Exact {
  if text.cut(' ') is (before, some(fraction)) {
    (top, bottom) = number(fraction)
    return (whole(before) * bottom + top, bottom)
  }

  if text.cut('/') is (top, some(bottom)) { return (whole(top), whole(bottom)) }
  (before, some(after)) = text.cut('.') else return (whole(text), 1)
  (whole(before + after), 10.pow(after.size))
}

fn whole(text: Str) -> i128 { text.to_int() else panic("{text} isn't a number") }

test are_true {
  "Tens: 4 + 3 + 1 = 8"                  => true
  "Tens: 4 + 3 + 1 = 7"                  => false
  "2 × 4 + 1 = 10, write 0, carry 1"     => false
  "(4 + 4) × 6 = 48"                     => true
  "(4 + 4) × 6 = 28"                     => false
  "Ones: turn it round, 8 − 0 = 2"       => false
  "17 ÷ 5 = 3 r 2, write 3"              => true
  "17 ÷ 5 = 2 r 7, write 2"              => false
  "3/4 = 9/12 and 5/6 = 11/12"           => false
  "Simplify: 19/12 = 1 7/12"             => true
  "45 ÷ 20 = 2.025"                      => false
  "Add the rows: 92 + 230 + 2300 = 2522" => false
}
