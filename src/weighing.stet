// Weighs a pupil's answers, to say which of several slips that fit is the likeliest.
import ./answer { is_same_value }
import ./bank { Bank }
import ./diagnosis { Diagnosis }
import ./methods { carry_out }
import ./slip { Slip }
import ./sum { Sum }

// What it means for an answer to favour one slip over another.
pub spec fn is_in_favour(found: Diagnosis, first: Slip, second: Slip) -> Bool {
  opaque
  if found.is_right {
    is_worked(first, found.sum, true) and is_worked(second, found.sum, false)
  } else {
    found.slips.has(first) and not found.slips.has(second)
  }
}

// The slip can be made on the sum, and its answer is right, or else is wrong.
spec fn is_worked(slip: Slip, sum: Sum, is_right: Bool) -> Bool {
  carry_out(slip, sum) is some(working)
    and is_right == (working.answer.value is some(value) and is_same_value(value, sum.right_value))
}

spec fn is_leaning_if_right(leaning: Leaning, sum: Sum) -> Bool {
  every slip: Slip {
    leaning.backs.has(slip) == is_worked(slip, sum, true)
      and leaning.tells_against.has(slip) == is_worked(slip, sum, false)
  }
}

pub spec fn has_clue(clues: [Clue], sum: Sum, first: Slip, second: Slip) -> Bool {
  any clue in clues { clue.sum == sum and clue.leaning.favours(first, second) }
}

// The sums that favour one slip over another, each once.
pub spec fn favouring(clues: [Clue], first: Slip, second: Slip) -> SpecSet<Sum> {
  claim every sum: Sum { result.has(sum) == has_clue(clues, sum, first, second) }

  SpecSet.of(clues.filter(clue => clue.leaning.favours(first, second)).map(clue => clue.sum))
}

pub spec fn is_behind_none(clues: [Clue], slips: [Slip], slip: Slip) -> Bool {
  every other in slips {
    favouring(clues, slip, other).size() >= favouring(clues, other, slip).size()
  }
}

// An answer to a sum favours each slip that it backs over each that it tells against.
pub data Leaning { backs: List<Slip>, tells_against: List<Slip> }

// `question_id` is the one that the sum was answered under, and `answer` is as it was understood.
pub data Clue { sum: Sum, question_id: Text, answer: Text, leaning: Leaning }

// How the right answer to each sum leans. That takes every slip's working, so it's found once
// for a sum, and not for each reply.
pub type RightAnswers { leanings: Map<Sum, Leaning> }
  claim every sum, leaning in @leanings { is_leaning_if_right(leaning, sum) }

pub fn RightAnswers.new(bank: Bank) -> RightAnswers {
  var leanings = Map<Sum, Leaning>()
  for _, entry in bank.entries {
    if entry.content is :workable(sum) { leanings[sum] = leaning_if_right(sum) }
  }

  RightAnswers { leanings }
}

// A slip that can't be made on the sum is on neither side.
fn leaning_if_right(sum: Sum) -> Leaning {
  claim is_leaning_if_right(result, sum)

  Leaning {
    backs: Slip.all.filter(slip => gets_right(slip, sum) == true),
    tells_against: Slip.all.filter(slip => gets_right(slip, sum) == false),
  }
}

fn gets_right(slip: Slip, sum: Sum) -> Bool? {
  claim (result == true) == is_worked(slip, sum, true)
  claim (result == false) == is_worked(slip, sum, false)

  sum.is_answered_by((try carry_out(slip, sum)).answer)
}

pub fn leaning_of(found: Diagnosis, right_answers: RightAnswers) -> Leaning {
  claim every first: Slip, second: Slip {
    result.favours(first, second) == is_in_favour(found, first, second)
  }

  if found.is_right {
    return right_answers.leanings.get(found.sum) else leaning_if_right(found.sum)
  }

  Leaning { backs: found.slips, tells_against: Slip.all.filter(slip => not found.slips.has(slip)) }
}

pub fn Leaning.favours(self, first: Slip, second: Slip) -> Bool {
  @backs.has(first) and @tells_against.has(second)
}

// A sum counts once, however often it was answered, and under however many ids.
fn count_favouring(clues: [Clue], first: Slip, second: Slip) -> Size {
  claim result == favouring(clues, first, second).size()

  var sums = Set<Sum>()
  for done, clue in clues {
    invariant every sum: Sum { sums.has(sum) == has_clue(clues[..done], sum, first, second) }

    if clue.leaning.favours(first, second) { sums.add(clue.sum) }
  }

  spec expected = favouring(clues, first, second)
  prove every sum in sums.keys() { expected.has(sum) }
  prove every sum in expected.keys() { sums.has(sum) }
  proof same_size(sums.keys(), expected.keys())
  sums.size
}

fn is_behind(clues: [Clue], slip: Slip, other: Slip) -> Bool {
  slip != other and count_favouring(clues, slip, other) < count_favouring(clues, other, slip)
}

// Slips can be behind each other in a circle, so this may leave none.
pub fn behind_none(clues: [Clue], slips: [Slip]) -> List<Slip> {
  claim result == slips.filter(slip => is_behind_none(clues, slips, slip))

  slips.filter(slip => not slips.any(other => is_behind(clues, slip, other)))
}

// The answers that favour one slip over another, with each sum's under the first of their ids.
pub data Evidence { favoured: Slip, other: Slip, answers: Map<Text, Set<Text>> }

// Leaves out a pair of slips if nothing favours the first over the second.
pub fn evidence_among(clues: [Clue], slips: [Slip]) -> List<Evidence> {
  slips.flat_map(favoured => slips.filter_map(other => evidence(clues, favoured, other)))
}

fn evidence(clues: [Clue], favoured: Slip, other: Slip) -> Evidence? {
  var ids = Map<Sum, Str>(), answers = Map<Text, Set<Text>>()
  for clue in clues {
    if clue.leaning.favours(favoured, other) {
      answers.get_or_insert(ids.get_or_insert(clue.sum, clue.question_id), Set()).add(clue.answer)
    }
  }

  if answers.is_empty() { none } else { Evidence { favoured, other, answers } }
}

// Two lists of the same sums, with no repeats, are as long as each other.
pub proof fn same_size(these: [Sum], those: [Sum]) {
  require these.all_distinct(sum => sum), those.all_distinct(sum => sum)
  require (every sum in these { those.has(sum) }), every sum in those { these.has(sum) }
  claim these.size == those.size

  pigeonhole(these, sum => sum, those)
  pigeonhole(those, sum => sum, these)
}
