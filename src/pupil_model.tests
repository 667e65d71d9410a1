// Generated replies, and what the rules for following a pupil make of them, in the slowest and
// plainest way. It's here to check those rules, so it must never share any code with them.
import ./grouping { Filter }
import ./slip { Slip }
import ./slip_model { Worth }
import ./sum { Sum }

pub table Asked | topic: Str | text: Str     | right: (Int, Int) {
  s1            | "Take"     | "50 - 38"     | (12, 1)
  s2            | "Take"     | "70 - 45"     | (25, 1)
  s3            | "Take"     | "52 - 38"     | (14, 1)
  s4            | "Mixed"    | "620 - 158"   | (462, 1)
  s5            | "Take"     | "10 - 5"      | (5, 1)
  s6            | "Take"     | "503 - 127"   | (376, 1)
  a1            | "Mixed"    | "47 + 38"     | (85, 1)
  a2            | "Mixed"    | "15 + 16"     | (31, 1)
  p1            | "Points"   | "2.7 + 1.5"   | (42, 10)
  p2            | "Points"   | "2.75 + 1.58" | (433, 100)
  p3            | "Points"   | "0.5 + 0.5"   | (1, 1)
  s3_again      | "Points"   | "52−38"       | (14, 1)
  s4_again      | "Take"     | "620 – 158 =" | (462, 1)
  p2_again      | "Mixed"    | "2.75+1.58"   | (433, 100)
}

// The first question in the bank that's the same sum.
table sum_of(asked: Asked) -> Asked {
  :s3_again => :s3
  :s4_again => :s4
  :p2_again => :p2
  else      => asked
}

pub fn is_same_sum(one: Asked, other: Asked) -> Bool { sum_of(one) == sum_of(other) }

pub table Texter | pupil: Str | class: Str {
  amina_east     | "Amina"    | "4 East"
  amina_west     | "Amina"    | "4 West"
  nameless       | ""         | "4 East"
}

// `pick` chooses among the answers that slips give.
pub type Says = shared_slip(pick: u8) | any_slip(pick: u8) | right | unexplained | no_answer

pub data Texted { sender: Texter, asked: Asked, says: Says }
pub type Inbox = List<Texted> where 1 <= it.size <= 14

// A reply, with the slips that fit it.
pub data Sent { sender: Texter, asked: Asked, message: Text, is_right: Bool, slips: List<Slip> }

pub fn question_rows() -> Text {
  Asked.all.map(asked => "{asked.name},{asked.topic},{asked.text}").join("\n")
}

pub fn reply_rows(all: [Sent]) -> Text {
  all
    .map(sent => "{sent.sender.pupil},{sent.sender.class},{sent.asked.name},{sent.message}")
    .join("\n")
}

fn gives(slip: Slip, asked: Asked) -> Worth? {
  sum = Sum.read(asked.text) catch _ { panic("it's a sum") }
  slip_model.answer(slip, sum.operation, sum.operands)
}

fn is_equal(one: Worth, other: Worth) -> Bool { one.0 * other.1 == other.0 * one.1 }

fn right_worth(asked: Asked) -> Worth { (i128(asked.right.0), asked.right.1) }

fn gives_right(slip: Slip, asked: Asked) -> Bool {
  gives(slip, asked) is some(worth) and is_equal(worth, right_worth(asked))
}

pub fn receive(inbox: [Texted]) -> List<Sent> {
  inbox.map(texted => {
    Texted { sender, asked, says } = texted
    wrong = Slip.all
      .filter_map(slip => (slip, try gives(slip, asked)))
      .filter(each => not is_equal(each.1, right_worth(asked)))
    common = wrong.filter(one => wrong.count(other => is_equal(one.1, other.1)) > 1)
    worth: Worth = match says {
      :shared_slip(pick) if not common.is_empty() => common[pick % common.size].1
      :shared_slip(pick) | :any_slip(pick) => wrong[pick % wrong.size].1
      :right => right_worth(asked)
      :unexplained => (987_654, 1)
      :no_answer => return Sent { sender, asked, message: "hello", is_right: false, slips: [] }
    }

    Sent {
      sender,
      asked,
      message: if worth.1 == 1 { "{worth.0}" } else { "{worth.0}/{worth.1}" },
      is_right: says is :right,
      slips: wrong.filter(each => is_equal(each.1, worth)).map(each => each.0),
    }
  })
}

pub fn favours(sent: Sent, first: Slip, second: Slip) -> Bool {
  if sent.sender is :nameless { return false }
  if not sent.is_right { return sent.slips.has(first) and not sent.slips.has(second) }
  gives_right(first, sent.asked)
    and gives(second, sent.asked) is not none
    and not gives_right(second, sent.asked)
}

pub fn favouring(all: [Sent], sender: Texter, first: Slip, second: Slip) -> Int {
  Asked.all.count(
    asked => all.any(
      sent => sent.sender == sender and sum_of(sent.asked) == asked and favours(sent, first, second)
    )
  )
}

pub fn running(all: [Sent], sent: Sent) -> List<Slip> {
  sent.slips.filter(
    slip => sent.slips.all(
      other => favouring(all, sent.sender, slip, other) >= favouring(all, sent.sender, other, slip)
    )
  )
}

fn pairs_told_apart(slips: [Slip], asked: Asked) -> Int {
  slips.sum(
    first => slips.count(
      second => Int(first) < Int(second)
        and gives(first, asked) is some(one)
        and gives(second, asked) is some(other)
        and not is_equal(one, other)
    )
  )
}

pub fn to_ask(all: [Sent], sent: Sent) -> Asked? {
  if sent.sender is :nameless { return none }
  slips = running(all, sent)
  unasked = Asked.all.filter(
    asked => not all.any(
      each => is_try(each) and each.sender == sent.sender and is_same_sum(each.asked, asked)
    )
  )
  unasked
    .filter(asked => pairs_told_apart(slips, asked) > 0)
    .min_by(
      asked => (
        -pairs_told_apart(slips, asked),
        asked.topic != sent.asked.topic,
        slips.any(slip => gives_right(slip, asked)),
        asked.text.char_count(),
        Int(asked),
      )
    )
}

fn is_try(sent: Sent) -> Bool { sent.sender is not :nameless and sent.message != "hello" }

pub fn is_earlier_try(all: [Sent], at: Size) -> Bool {
  last = all.find_last_where(
    each => is_try(each) and each.sender == all[at].sender and each.asked == all[at].asked
  )
  is_try(all[at]) and last != at
}

// Narrows to the topic or the class of this reply, or to both or neither.
pub fn filter_for(sent: Sent, by_topic: Bool, by_class: Bool, last_tries: Bool) -> Filter {
  Filter {
    topic: if by_topic { sent.asked.topic } else { none },
    class: if by_class { sent.sender.class } else { none },
    last_tries,
  }
}

pub fn chosen(all: [Sent], sender: Texter, filter: Filter) -> List<Sent> {
  var left = List<Sent>()
  for at, sent in all {
    if not (filter.last_tries and is_earlier_try(all, at)) { left.push(sent) }
  }

  left.filter(
    sent => sent.sender == sender
      and (filter.topic is none or filter.topic == sent.asked.topic)
      and (filter.class is none or filter.class == sender.class)
  )
}

// A row of the list of pupils. The counts are Right, Wrong and Undecided.
pub data Line { sender: Texter, counts: (Int, Int, Int), main_slips: List<Slip> }

pub fn lines(all: [Sent], filter: Filter) -> List<Line> {
  Texter.all
    .filter_map(sender => line(all, chosen(all, sender, filter)))
    .sorted_by(each => (-each.counts.1, each.sender.class, each.sender.pupil))
}

fn line(all: [Sent], theirs: [Sent]) -> Line? {
  judged = theirs.map(sent => (sent, running(all, sent)))
  questions = Slip.all.map(
    slip => Asked.all.count(asked => judged.any(each => each.0.asked == asked and each.1 == [slip]))
  )
  Line {
    sender: (try theirs.first()).sender,
    counts: (
      theirs.count(sent => sent.is_right),
      theirs.count(sent => not sent.is_right and sent.message != "hello"),
      judged.count(each => each.0.slips.size > 1 and each.1.size != 1),
    ),
    main_slips: Slip.all
      .filter(slip => questions[Int(slip)] > 0 and questions[Int(slip)] == questions.max())
      .sorted_by(slip => slip.title.lower_ascii()),
  }
}
