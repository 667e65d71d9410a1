// Setting numbers out in columns, for the written methods.
import /src/answer { Answer, Natural }
import /src/slip { Slip }
import /src/sum { Numeral, Operation, Places, line_up }
import /src/working { Step, mistake, step }

// Two numbers, one above the other, without their points. `step` says how they were lined up.
pub data Layout { upper: Natural, lower: Natural, places: Places, step: Step }

pub fn set_out(left: Numeral, operation: Operation, right: Numeral) -> Layout {
  (upper, lower, places) = line_up(left, right)
  sum = sum_text(upper, operation, lower, places)
  Layout {
    upper,
    lower,
    places,
    step: step("Line up the {if places > 0 { "points" } else { "ones" }}: {sum}"),
  }
}

// Returns the layout under this slip, which is the usual one unless the slip is about lining up.
// Returns none if the slip can't be made with these numbers.
pub fn set_out_with(slip: Slip, left: Numeral, operation: Operation, right: Numeral) -> Layout? {
  usual = set_out(left, operation, right)
  (upper, lower, edge) = match slip {
    :lines_up_on_left if usual.places == 0 => {
      width = max(length(left.digits), length(right.digits))
      (padded(left.digits, width), padded(right.digits, width), "left")
    }
    :ignores_point if usual.places > 0 => (left.digits, right.digits, "right")
    :lines_up_on_left | :ignores_point => return none
    else => return usual
  }

  if (upper, lower) == (usual.upper, usual.lower) { return usual }
  sum = sum_text(upper, operation, lower, usual.places)
  Layout { upper, lower, places: usual.places, step: mistake("Line up on the {edge}: {sum}") }
}

fn padded(number: Natural, width: Size) -> Natural { number * 10.pow(width - length(number)) }

fn sum_text(upper: Natural, operation: Operation, lower: Natural, places: Places) -> Text {
  "{Answer.decimal(upper, places).text} {operation.sign} {Answer.decimal(lower, places).text}"
}

// The number of columns. There's always one for the ones, even in 0.7 + 0.5.
pub fn Layout.width(self) -> Size {
  claim result >= 1 and max(@upper, @lower) < 10.power(result)

  max(length(max(@upper, @lower)), @places + 1)
}

// Columns are counted from the right.
pub fn Layout.name(self, column: Size) -> Str {
  if column < @places { decimal_names[@places - column - 1] } else { whole_names[column - @places] }
}

// What's left of a number from this column leftward.
pub spec fn from_column(number: Int, column: Int) -> Int { number / 10.power(column) }

// What these add up to, if each is worth ten times the one before it.
pub spec fn worth(parts: [Int]) -> Int {
  if parts.size == 0 { 0 } else { parts[0] + 10 * worth(parts[1..]) }
}

pub proof fn one_more_column(parts: [Int], last: Int) {
  claim worth(parts + [last]) == worth(parts) + last * 10.power(parts.size)
}

proof fn fits_its_length(number: Int) {
  require number >= 0
  claim number < 10.power(decimal(number).size)
}

pub fn digit(number: Natural, column: Size) -> Natural {
  claim result <= 9
  claim from_column(number, column) == 10 * from_column(number, column + 1) + result

  number / 10.pow(column) % 10
}

pub fn length(number: Natural) -> Size {
  claim result >= 1 and number < 10.power(result)
  claim if number <= 9 { result == 1 }

  proof fits_its_length(number)
  "{number}".size
}

// The number that's made by writing these one after another, from right to left.
pub fn written_leftward(parts: [Natural]) -> Natural {
  // Only the leftmost may have several digits, or the others would be pushed out of their columns.
  claim if every at in 0..parts.size - 1 { parts[at] <= 9 } { result == worth(parts) }

  var number = 0
  for part in reverse parts { number = number * 10.pow(length(part)) + part }
  number
}

const whole_names: List<Text> = [
  "Ones", "Tens", "Hundreds", "Thousands", "Ten thousands", "Hundred thousands", "Millions",
  "Ten millions", "Hundred millions",
]

const decimal_names: List<Text> = [
  "Tenths", "Hundredths", "Thousandths", "4th place", "5th place", "6th place", "7th place",
  "8th place",
]
