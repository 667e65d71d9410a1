// An answer as it's written, and what it means for two answers to be the same.

pub type Natural = Int where it >= 0
pub type Positive = Int where it >= 1

// An exact number. It needn't be in its lowest terms, and a slip may make it too long for an Int.
pub data Value { top: i128, bottom: Positive }

// Pupils also write things such as 2/0, which have no value.
pub data Answer { text: Text, value: Value? }

pub spec fn is_same_value(a: Value, b: Value) -> Bool { a.top * b.bottom == b.top * a.bottom }

// 2/6 is the same answer as 1/3. An answer with no value is the same only as itself.
pub spec fn is_same(a: Answer, b: Answer) -> Bool {
  match (a.value, b.value) {
    (some(x), some(y)) => is_same_value(x, y)
    (none, none) => a.text == b.text
    else => false
  }
}

// The answer has the value top/bottom, in any form.
pub spec fn is_worth(answer: Answer, top: Int, bottom: Int) -> Bool {
  bottom > 0 and answer.value is some(value) and value.top * bottom == top * value.bottom
}

pub fn Value.equals(self, other: Value) -> Bool {
  claim result == is_same_value(self, other)

  // A top times a bottom could overflow, so the whole parts are compared first.
  @top.floor_div(@bottom) == other.top.floor_div(other.bottom)
    and @top.floor_mod(@bottom) * other.bottom == other.top.floor_mod(other.bottom) * @bottom
}

pub fn Answer.equals(self, other: Answer) -> Bool {
  claim result == is_same(self, other)

  if @value is some(mine) and other.value is some(theirs) { return mine.equals(theirs) }
  @value is none and other.value is none and @text == other.text
}

pub fn Answer.has_point(self) -> Bool { @text.has('.') }

pub fn Answer.whole(number: Natural) -> Answer { Answer.decimal(number, 0) }

// `digits` is the number without its point, so 2.50 is 250 with 2 places.
pub fn Answer.decimal(digits: Natural, places: Size) -> Answer {
  scale = 10.pow(places)
  Answer.of_sides(digits / scale, digits % scale, places)
}

// The numbers before and after a point, which together may be too long for an Int.
pub fn Answer.of_sides(whole: Natural, part: Natural, places: Size) -> Answer {
  scale = 10.pow(places)
  text = if places == 0 { "{whole}" } else { "{whole}.{part.zero_pad(places)}" }
  Answer { text, value: Value { top: i128(whole) * scale + part, bottom: scale } }
}

pub fn Answer.fraction(top: Natural, bottom: Natural) -> Answer {
  Answer { text: "{top}/{bottom}", value: if bottom > 0 { Value { top, bottom } } else { none } }
}

// Returns none if the number is too large to hold.
pub fn Answer.mixed(whole: Natural, top: Natural, bottom: Positive) -> Answer? {
  improper = try (try whole.checked_mul(bottom)).checked_add(top)
  Answer { text: "{whole} {top}/{bottom}", value: Value { top: improper, bottom } }
}

// A remainder has a value only if it's less than the sum's divisor. So 2 r 7 isn't a right
// answer to 17 ÷ 5. Returns none if the number is too large to hold.
pub fn Answer.with_remainder(quotient: Natural, remainder: Natural, divisor: Positive?) -> Answer? {
  if remainder == 0 { return Answer.whole(quotient) }
  text = "{quotient} r {remainder}"
  if divisor is some(bottom) and remainder < bottom {
    return Answer { ..try Answer.mixed(quotient, remainder, bottom), text }
  }

  Answer { text, value: none }
}
