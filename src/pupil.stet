// A pupil, with all that they sent on any topic, and what it says about their slips.
import ./bank { Bank }
import ./marking { Marked }
import ./reply { Sender }
import ./slip { Slip }
import ./sum { Sum }
import ./weighing {
  Clue, RightAnswers, behind_none, favouring, has_clue, is_behind_none, is_in_favour, leaning_of,
  same_size,
}

pub type Pupil {
  pub readonly sender: Sender,
  // Where their replies are in the list of all of them.
  pub readonly sent: List<Size>,
  pub readonly answered_sums: Set<Sum>,
  pub readonly clues: List<Clue>,
  // The slips in the running, under each list of several that fits one of their answers.
  weighed: Map<List<Slip>, List<Slip>>,
}
  claim every slips, running in @weighed {
    running == slips.filter(slip => is_behind_none(@clues, slips, slip))
  }

// What a pupil's answers say about one of them that several slips fit.
pub type Verdict = likeliest(Slip) | undecided

// Those of the slips that the pupil's answers leave behind none of the others.
pub spec fn running_of(pupil: Pupil, slips: [Slip]) -> [Slip] {
  slips.filter(slip => is_behind_none(pupil.clues, slips, slip))
}

// These are the positions of all of the sender's replies, and of no others.
spec fn is_sent_by(sender: Sender, sent: [Size], replies: [Marked]) -> Bool {
  (every at in sent { at < replies.size and replies[at].reply.sender == sender })
    and every at, marked in replies {
      if marked.reply.sender == sender { sent.has(at) }
    }
}

// The reply is to this sum, and favours the first slip over the second.
spec fn is_witness(marked: Marked, sum: Sum, first: Slip, second: Slip) -> Bool {
  marked.outcome is :diagnosed(found) and found.sum == sum and is_in_favour(found, first, second)
}

spec fn has_witness(replies: [Marked], among: [Size], sum: Sum, first: Slip, second: Slip) -> Bool {
  any at in among {
    at < replies.size and is_witness(replies[at], sum, first, second)
  }
}

// The sums are those that these replies answer, and no others.
spec fn has_just_their_sums(sums: Set<Sum>, among: [Size], replies: [Marked]) -> Bool {
  (every at in among {
    if replies.get(at)?.outcome is some(:diagnosed(found)) { sums.has(found.sum) }
  })
    and every sum in sums {
      any at in among {
        replies.get(at)?.outcome is some(:diagnosed(found)) and found.sum == sum
      }
    }
}

// The pupil has all that they sent among these replies, and nothing that anyone else did.
pub spec fn is_up_to_date(pupil: Pupil, replies: [Marked]) -> Bool {
  is_sent_by(pupil.sender, pupil.sent, replies)
    and has_just_their_sums(pupil.answered_sums, pupil.sent, replies)
    and every sum: Sum, first: Slip, second: Slip {
      has_clue(pupil.clues, sum, first, second)
        == (pupil.sender.name.size > 0 and has_witness(replies, pupil.sent, sum, first, second))
    }
}

pub spec fn is_everyone(pupils: [Frozen<Pupil>], replies: [Marked]) -> Bool {
  (every pupil in pupils { is_up_to_date(pupil.value, replies) }) and every at in 0..replies.size {
    any pupil in pupils { pupil.sent.has(at) }
  }
}

// Knows where each sender's replies are, so that any of them can be weighed as a pupil.
pub type Register {
  pub readonly replies: [Marked],
  sent: Map<read Sender, List<Size>>,
  right_answers: RightAnswers,
}
  claim every sender, sent in @sent { is_sent_by(sender, sent, @replies) }
  claim every marked in @replies { @sent.has(marked.reply.sender) }

pub fn Register.new(bank: Bank, replies: [Marked]) -> Register {
  claim identical(result.replies, replies)

  Register { replies, sent: sent_by_pupil(replies), right_answers: RightAnswers(bank) }
}

pub fn Register.pupil(self, sender: Sender) -> Pupil {
  claim result.sender == sender and is_up_to_date(result, @replies)

  Pupil(sender, @sent[sender], @replies, @right_answers)
}

// In the order of their first replies.
pub fn Register.everyone(self) -> List<Frozen<Pupil>> {
  claim is_everyone(result, @replies)

  @sent.map((sender, sent) => Frozen.of(Pupil(sender, sent, @replies, @right_answers)))
}

// Weighs each of these replies for its own sender. The same slips have to fit them all.
pub fn Register.verdicts(self, among: [Size]) -> List<Verdict> {
  var known = Map<read Sender, Verdict>()
  among.map(at => {
    marked = @replies[at]
    sender = marked.reply.sender
    known.get_or_insert_by(sender, () => @pupil(sender).verdict(marked.slips()))
  })
}

fn sent_by_pupil(replies: [Marked]) -> Map<read Sender, List<Size>> {
  claim every sender, sent in result { is_sent_by(sender, sent, replies) }
  claim every marked in replies { result.has(marked.reply.sender) }

  var sent = Map<read Sender, List<Size>>()
  for at, marked in replies {
    invariant every sender, theirs in sent { is_sent_by(sender, theirs, replies[..at]) }
    invariant every earlier in replies[..at] { sent.has(earlier.reply.sender) }

    sent.get_or_insert(marked.reply.sender, []).push(at)
  }

  sent
}

fn Pupil.new(
  sender: Sender,
  sent: [Size],
  replies: [Marked],
  right_answers: RightAnswers,
) -> Pupil {
  proved require is_sent_by(sender, sent, replies)
  claim result.sender == sender and is_up_to_date(result, replies)

  // Replies with a blank name may be from anyone, so they favour nothing.
  clues = if sender.name.is_empty() { List<Clue>() } else { clues_in(sent, replies, right_answers) }
  var answered_sums = Set<Sum>(), weighed = Map<List<Slip>, List<Slip>>()
  for done, at in sent {
    invariant has_just_their_sums(answered_sums, sent[..done], replies)

    add_answered_sum(edit answered_sums, replies[at])
    slips = replies[at].slips()
    if slips.size > 1 and not weighed.has(slips) { weighed[slips] = behind_none(clues, slips) }
  }

  Pupil { sender, sent, answered_sums, clues, weighed }
}

// The sums that whoever sent these replies has answered, in these or in any others.
pub fn sums_answered_by_senders(among: [Size], replies: [Marked]) -> Set<Sum> {
  var senders = Set<read Sender>(), answered_sums = Set<Sum>()
  for at in among { senders.add(replies[at].reply.sender) }
  for marked in replies {
    if senders.has(marked.reply.sender) { add_answered_sum(edit answered_sums, marked) }
  }

  answered_sums
}

// An answer uses up its sum, under all of its ids. A message with no answer uses up none.
fn add_answered_sum(edit answered_sums: Set<Sum>, marked: Marked) {
  if marked.outcome is :diagnosed(found) { answered_sums.add(found.sum) }
}

// A repeated answer is one clue.
fn clues_in(sent: [Size], replies: [Marked], right_answers: RightAnswers) -> List<Clue> {
  claim every sum: Sum, first: Slip, second: Slip {
    has_clue(result, sum, first, second) == has_witness(replies, sent, sum, first, second)
  }

  Set.of(sent.filter_map(at => clue_in(replies[at], right_answers))).keys()
}

fn clue_in(marked: Marked, right_answers: RightAnswers) -> Clue? {
  claim every sum: Sum, first: Slip, second: Slip {
    is_witness(marked, sum, first, second)
      == (result is some(clue) and clue.sum == sum and clue.leaning.favours(first, second))
  }

  :diagnosed(found) = marked.outcome else return none
  leaning = leaning_of(found, right_answers)
  if leaning.backs.is_empty() { return none }
  Clue { sum: found.sum, question_id: marked.reply.question_id, answer: found.answer.text, leaning }
}

// `slips` are those that fit one of this pupil's answers.
pub fn Pupil.in_the_running(self, slips: [Slip]) -> List<Slip> {
  claim result == running_of(self, slips)

  @weighed.get(slips) else behind_none(@clues, slips)
}

// A slip that's alone in fitting is the likeliest too.
pub fn Pupil.likeliest(self, slips: [Slip]) -> Slip? {
  claim if result is some(slip) { slips.has(slip) and running_of(self, slips) == [slip] }
  claim (result is none) == (running_of(self, slips).size != 1)

  [only] = @in_the_running(slips) else return none
  only
}

fn Pupil.verdict(self, slips: [Slip]) -> Verdict {
  if @likeliest(slips) is some(slip) { :likeliest(slip) } else { :undecided }
}

pub fn Pupil.is_undecided(self, slips: [Slip]) -> Bool {
  slips.size > 1 and @likeliest(slips) is none
}

// Each answer that `one` gave to a sum, `other` gave too.
pub spec fn is_echoed(one: Pupil, these: [Marked], other: Pupil, those: [Marked]) -> Bool {
  every marked in these {
    if marked.reply.sender == one.sender and marked.outcome is :diagnosed(_) {
      any each in those {
        each.reply.sender == other.sender and each.outcome == marked.outcome
      }
    }
  }
}

// What's in the running depends only on which answers the pupil gave to which sums. It doesn't
// matter what else is in the two lists, what order they're in, how the pupil's name is spelled, or
// how often an answer is repeated, under one id or several.
pub proof fn only_their_replies_count(
  one: Pupil,
  these: [Marked],
  other: Pupil,
  those: [Marked],
  slips: [Slip],
) {
  require is_up_to_date(one, these), is_up_to_date(other, those)
  require (one.sender.name.size > 0) == (other.sender.name.size > 0)
  require is_echoed(one, these, other, those), is_echoed(other, those, one, these)
  claim running_of(one, slips) == running_of(other, slips)

  prove every sum: Sum, first: Slip, second: Slip {
    has_witness(these, one.sent, sum, first, second)
      == has_witness(those, other.sent, sum, first, second)
  } by {
    witness_is_in_both(one, these, other, those, sum, first, second)

    // The same holds the other way round.
    witness_is_in_both(other, those, one, these, sum, first, second)
  }

  prove every first: Slip, second: Slip {
    favouring(one.clues, first, second).size() == favouring(other.clues, first, second).size()
  } by {
    same_size(
      favouring(one.clues, first, second).keys(),
      favouring(other.clues, first, second).keys(),
    )
  }

  filter_same(
    slips,
    slip => is_behind_none(one.clues, slips, slip),
    slip => is_behind_none(other.clues, slips, slip),
  )
}

// An answer that favours a slip in one list does so in any other that has it.
proof fn witness_is_in_both(
  one: Pupil,
  these: [Marked],
  other: Pupil,
  those: [Marked],
  sum: Sum,
  first: Slip,
  second: Slip,
) {
  require is_sent_by(one.sender, one.sent, these)
  require is_sent_by(other.sender, other.sent, those)
  require is_echoed(one, these, other, those)
  claim if has_witness(these, one.sent, sum, first, second) {
    has_witness(those, other.sent, sum, first, second)
  }
}
