// Follows a working with a pencil, as a tutor would, from the text of its steps alone. Each step
// has to start from the question's own numbers and from what the steps before it left. It has to be
// as it's taught too, unless it's marked as a mistake. Whether its sums are true is for
// src/sums.tests.
import ./step_sums { sums_in }
import ./sum { Fraction, Numeral, Operands, Operation }
import ./working { Step }

// Returns the answer that the steps write down.
pub fn answer(operation: Operation, operands: Operands, steps: [Step]) -> Text {
  if steps[0].text.strip_prefix("Read {operation.sign} as ") is some(sign) {
    misread = Operation.all.first_where(other => other.sign == sign) else panic("it's no sign")
    expect steps[0].is_mistake and misread != operation
    return answer(misread, operands, steps[1..])
  }

  match operands {
    :fractions(left, right) => of_fractions(left, operation, right, steps)
    :numerals(left, right) if steps[0].text.starts_with("Treat each side") =>
      each_side(left, operation, right, steps)
    :numerals(left, right) => match operation {
      :add | :subtract => in_columns(left, operation, right, steps)
      :multiply => long_multiplication(left, right, steps)
      :divide if left.places + right.places == 0 => short_division(left.digits, right.digits, steps)
      :divide => decimal_division(left, right, steps)
    }
  }
}

fn number(text: Str) -> Int { text.to_int() else panic("{text} isn't a number") }

fn number_after(words: Str, step: Step) -> Int? {
  rest = try step.text.cut_text(words).1
  rest.cut(',').0.cut(' ').0.to_int()
}

// The two sides of a step's one sum.
fn sum_of(step: Step) -> (Str, Str) {
  [sum] = sums_in(step.text) else panic("there isn't one sum in {step.text}")
  sum
}

// The digits from the right, with zeros to make up the width.
fn figures(whole: Int, width: Int = 1) -> List<Int> {
  whole.zero_pad(width).bytes.reversed().map(byte => Int(byte) - 48)
}

fn pointed(digits: Int, places: Int) -> Text {
  var text = digits.zero_pad(places + 1)
  if places > 0 { text.insert(text.size - places, ".") }
  text
}

// What a column of an addition or a multiplication writes, and what it carries.
fn write_and_carry(step: Step, is_last: Bool) -> (Int, Int) {
  total = number(sum_of(step).1)
  (writes, carries) = (number_after("write ", step) else total, number_after("carry ", step) else 0)
  if not step.is_mistake {
    expect (writes, carries) == if is_last { (total, 0) } else { (total % 10, total / 10) }
  }

  if number_after("drop ", step) is some(dropped) { expect dropped * 10 + writes == total }
  (writes, carries)
}

fn plus(carry: Int) -> Text {
  if carry > 0 { " + {carry}" } else { "" }
}

// From the eighth place after the point, leftward.
const column_names: List<Text> = [
  "8th place", "7th place", "6th place", "5th place", "4th place", "Thousandths", "Hundredths",
  "Tenths", "Ones", "Tens", "Hundreds", "Thousands", "Ten thousands", "Hundred thousands",
  "Millions", "Ten millions", "Hundred millions",
]

fn in_columns(left: Numeral, operation: Operation, right: Numeral, steps: [Step]) -> Text {
  places = max(left.places, right.places)
  [first, sign, second] =
    (steps[0].text.cut_text(": ").1 else "").words().list() else panic("it isn't set out")
  (upper, lower) = (number(first.replace(".", "")), number(second.replace(".", "")))
  expect (first, sign, second) == (pointed(upper, places), operation.sign, pointed(lower, places))
  lined_up = (upper, lower)
    == (left.digits * 10.pow(places - left.places), right.digits * 10.pow(places - right.places))
  expect lined_up != steps[0].is_mistake
  if lined_up {
    expect steps[0].text.contains(if places > 0 { "points" } else { "ones" })
  }

  columns = steps[1..]
  var uppers = figures(upper, columns.size), written = "", carry = 0, after_point = 0
  lowers = figures(lower, columns.size)
  expect uppers.size == columns.size and lowers.size == columns.size
  for at, step in columns {
    expect step.text.starts_with("{column_names[8 - places + at]}: ")
    if step.text.starts_with("Ones: ") { after_point = written.size }
    if operation is :add {
      expect sum_of(step).0 == "{uppers[at]} + {lowers[at]}{plus(carry)}"
      (writes, carries) = write_and_carry(step, at == columns.size - 1)
      (written, carry) = ("{writes}{written}", carries)
    } else {
      written = "{take_away(edit uppers[at..], lowers[at], step)}{written}"
    }
  }

  expect carry == 0
  pointed(number(written), after_point)
}

// Returns the digit that's written. `uppers` is from this column leftward.
fn take_away(edit uppers: [Int], lower: Int, step: Step) -> Int {
  (upper, said) = (uppers[0], step.text.cut_text(": ").1 else "")
  if upper >= lower {
    expect said == "{upper} − {lower} = {upper - lower}" and not step.is_mistake
    return upper - lower
  }

  if said.cut_text(", the ").1 is some(loan) {
    (before, some(after)) = loan.cut_text(" becomes ") else panic("{loan} isn't a loan")
    expect sum_of(step).0 == "{upper + 10} − {lower}" and after.size == before.size
    expect figures(number(before), before.size) == uppers[1..=before.size]
    expect (number(after) == number(before) - 1) != step.is_mistake
    for at, digit in figures(number(after), after.size) { uppers[at + 1] = digit }
    return number(sum_of(step).1)
  }

  writes = number_after("write ", step) else number(sum_of(step).1)
  next = uppers.get(1) else 0
  expect step.is_mistake
    and [
      "turn it round, {lower} − {upper} = {writes}",
      "{upper} is less than {lower}, write {writes}",
      "{upper} take away {lower}, write {writes}",
      "{upper + 10} − {lower} = {writes}, but the {next} stays {next}",
    ].has(said)
  writes
}

// The steps that haven't been followed yet.
data Rest { steps: [Step] }

fn Rest.next(edit self) -> Step {
  step = copy @steps[0]
  @steps = @steps[1..]
  step
}

fn Rest.next_if(edit self, start: Str) -> Step? {
  if @steps.first() is some(step) and step.text.starts_with(start) { @next() } else { none }
}

fn long_multiplication(left: Numeral, right: Numeral, steps: [Step]) -> Text {
  var rest = Rest { steps }, places = left.places + right.places
  var upper: Int = left.digits, lower: Int = right.digits
  if figures(upper).size < figures(lower).size { swap(edit upper, edit lower) }
  if places > 0 {
    expect rest.next().text == "Leave out the points: {upper} × {lower}"
  }

  product = if rest.next_if("Multiply each digit only") is some(step) {
    expect step.is_mistake
    row(edit rest, upper, figures(lower))
  } else if lower < 10 {
    row(edit rest, upper, figures(upper).map(_ => lower))
  } else {
    rows(edit rest, upper, lower)
  }

  if rest.next_if("Keep ") is some(step) {
    expect step.is_mistake
    places = number_after("Keep ", step) else panic("it keeps no number of places")
  } else if rest.next_if("Put no point back") is some(step) {
    expect step.is_mistake and places > 0
    places = 0
  } else if places > 0 {
    expect sum_of(rest.next()).0 == "{left.places} + {right.places}"
  }

  expect rest.steps.is_empty()
  pointed(product, places)
}

fn rows(edit rest: Rest, upper: Int, lower: Int) -> Int {
  var written = List<Text>()
  for column, factor in figures(lower) {
    if factor == 0 { continue }
    digits = row(edit rest, upper, figures(upper).map(_ => factor))
    (step, zeros) = (rest.next(), "0".repeat(column))
    put_down = number_after("The row for {factor}{zeros} is ", step) else panic("it's no row")
    expect put_down == if step.is_mistake { digits } else { number("{digits}{zeros}") }
    written.push("{put_down}")
  }

  if written.size == 1 { return number(written[0]) }
  (asked, total) = sum_of(rest.next())
  expect asked == written.join(" + ")
  number(total)
}

fn row(edit rest: Rest, upper: Int, factors: [Int]) -> Int {
  var written = "", carry = 0
  for at, digit in figures(upper) {
    step = rest.next()
    expect sum_of(step).0 == "{digit} × {factors[at]}{plus(carry)}"
      or step.is_mistake and sum_of(step).0 == "({digit} + {carry}) × {factors[at]}"
    (writes, carries) = write_and_carry(step, at == factors.size - 1)
    (written, carry) = ("{writes}{written}", carries)
  }

  expect carry == 0
  number(written)
}

fn short_division(dividend: Int, divisor: Int, steps: [Step]) -> Text {
  // The first step may take several digits together, and each one after it brings down one more.
  divisions = steps.filter(step => step.text.contains("÷"))
  digits = "{dividend}"
  gathered = digits.size - divisions.size
  var written = "", left_over = number("0" + digits[..gathered])
  for at, step in divisions {
    part = number("{left_over}{digits[gathered + at..gathered + at + 1]}")
    (asked, said) = sum_of(step)
    (times, remainder) = said.cut_text(" r ")
    expect asked == "{part} ÷ {divisor}" and times.size == 1
    left_over = number(remainder else "0")

    if step.text.ends_with("write nothing") {
      expect step.is_mistake
      continue
    }

    expect number_after("write ", step) == number(times)
    written.add(times)
    if number_after("drop the ", step) is some(dropped) {
      expect step.is_mistake and dropped == replace(edit left_over, 0)
    } else if at < divisions.size - 1 {
      expect (number_after("carry ", step) else 0) == left_over
    }
  }

  ending = steps[divisions.size..].map(step => (step.text[..], step.is_mistake))
  if left_over == 0 and ending.is_empty() { return written }
  if ending == [("Leave out the remainder, {left_over}", true)] { return written }
  if ending == [("Put the remainder, {left_over}, after a point", true)] {
    return "{written}.{left_over}"
  }

  expect ending == [("The remainder is {left_over}", false)]
  "{written} r {left_over}"
}

fn decimal_division(left: Numeral, right: Numeral, steps: [Step]) -> Text {
  [first, second] = steps else panic("it takes two steps")
  (asked, said) = sum_of(second)
  places = max(left.places, right.places)
  if first.is_mistake {
    expect asked == "{left.digits} ÷ {right.digits}"
  } else {
    expect number_after("Move both points ", first) == places
    expect asked
      == "{left.digits * 10.pow(places - left.places)} ÷ {right.digits * 10.pow(places - right.places)}"
  }

  expect first.text.ends_with(": {asked}")
  said
}

fn each_side(left: Numeral, operation: Operation, right: Numeral, steps: [Step]) -> Text {
  [split, after, before] = steps else panic("it takes three steps")
  (one, other) = (10.pow(left.places), 10.pow(right.places))
  expect split.is_mistake and after.text.starts_with("After") and before.text.starts_with("Before")
  parts = [left, right].map(each => if each.places == 0 and operation is :multiply {
    "{each.digits}"
  } else {
    "{each.digits % 10.pow(each.places)}"
  })

  expect sum_of(after).0 == parts.join(" {operation.sign} ")
  expect sum_of(before).0 == "{left.digits / one} {operation.sign} {right.digits / other}"
  places = if one > 1 and other > 1 {
    min(left.places, right.places)
  } else {
    left.places + right.places
  }

  "{sum_of(before).1}.{sum_of(after).1.pad_start(places, '0')}"
}

fn fraction(text: Str) -> (Int, Int) {
  (top, some(bottom)) = text.cut('/') else panic("{text} isn't a fraction")
  (number(top), number(bottom))
}

fn of_fractions(left: Fraction, operation: Operation, right: Fraction, steps: [Step]) -> Text {
  var rest = Rest { steps }
  written = if operation is :add | :subtract {
    fraction_sum(edit rest, left, operation, right)
  } else {
    fraction_product(edit rest, left, operation, right)
  }

  last = rest.next_if("Simplify: {written} = ")
  expect rest.steps.is_empty()
  if last is some(step) { sum_of(step).1 } else { written }
}

fn fraction_sum(edit rest: Rest, left: Fraction, operation: Operation, right: Fraction) -> Text {
  var tops: (Int, Int) = (left.top, right.top)
  first = rest.next()
  bottom = number_after("bottom is ", first)
    else number_after("bottom, ", first)
    else number(sum_of(first).1)
  if first.text.starts_with("Bottoms") {
    expect first.is_mistake
      and ["{left.bottom} × {right.bottom}", sum_text(left.bottom, operation, right.bottom)].has(
        sum_of(first).0
      )
  } else if first.is_mistake {
    expect bottom == max(left.bottom, right.bottom)
  } else if rest.next_if("Leave the tops") is some(step) {
    expect step.is_mistake and step.text.ends_with(" {left.top} and {right.top}")
  } else {
    expect bottom % left.bottom == 0 and bottom % right.bottom == 0
    tops = (bottom / left.bottom * left.top, bottom / right.bottom * right.top)
    if left.bottom != right.bottom {
      expect sums_in(rest.next().text) == [
        ("{left.top}/{left.bottom}", "{tops.0}/{bottom}"),
        ("{right.top}/{right.bottom}", "{tops.1}/{bottom}"),
      ]
    }
  }

  top = number_after("Tops: {sum_text(tops.0, operation, tops.1)} = ", rest.next())
  "{top else panic("the tops weren't used")}/{bottom}"
}

fn sum_text(first: Int, operation: Operation, second: Int) -> Text {
  if operation is :add {
    "{first} + {second}"
  } else {
    "{max(first, second)} − {min(first, second)}"
  }
}

fn fraction_product(
  edit rest: Rest,
  left: Fraction,
  operation: Operation,
  right: Fraction,
) -> Text {
  var first: (Int, Int) = (left.top, left.bottom), second: (Int, Int) = (right.top, right.bottom)
  if operation is :divide or not rest.steps[0].text.starts_with("Tops") {
    step = rest.next()
    (one, some(other)) = (step.text.cut_text(": ").1 else "").cut_text(" × ")
      else panic("{step.text} gives nothing to multiply")
    if not step.is_mistake {
      expect operation is :divide
        and (fraction(one), fraction(other)) == (first, (second.1, second.0))
    }

    (first, second) = (fraction(one), fraction(other))
  }

  top = number_after("Tops: {first.0} × {second.0} = ", rest.next())
  last = rest.next()
  bottom = if last.is_mistake {
    number_after("Keep the bottom, ", last)
  } else {
    number_after("Bottoms: {first.1} × {second.1} = ", last)
  }

  "{top else panic("the tops weren't used")}/{bottom else panic("the bottoms weren't used")}"
}
