// Weighs a pupil's answers, to say which of several slips that fit is the likeliest.
import ./answer { is_same_value }
import ./bank { Bank }
import ./diagnosis { Diagnosis }
import ./methods { carry_out }
import ./question { Question }
import ./slip { Slip }

// What it means for an answer to favour one slip over another.
pub spec fn is_in_favour(found: Diagnosis, first: Slip, second: Slip) -> Bool {
  opaque
  if found.is_right {
    is_worked(first, found.question, true) and is_worked(second, found.question, false)
  } else {
    found.slips.has(first) and not found.slips.has(second)
  }
}

// The slip can be made on the question, and its answer is right, or else is wrong.
spec fn is_worked(slip: Slip, question: Question, is_right: Bool) -> Bool {
  carry_out(slip, question) is some(working)
    and is_right
      == (working.answer.value is some(value) and is_same_value(value, question.right_value))
}

spec fn is_leaning_if_right(leaning: Leaning, question: Question) -> Bool {
  every slip: Slip {
    leaning.backs.has(slip) == is_worked(slip, question, true)
      and leaning.tells_against.has(slip) == is_worked(slip, question, false)
  }
}

pub spec fn has_clue(clues: [Clue], sum: Question, first: Slip, second: Slip) -> Bool {
  any clue in clues { clue.sum == sum and clue.leaning.favours(first, second) }
}

// The sums that favour one slip over another, each once.
pub spec fn favouring(clues: [Clue], first: Slip, second: Slip) -> SpecSet<Question> {
  claim every sum: Question { result.has(sum) == has_clue(clues, sum, first, second) }

  SpecSet.of(clues.filter(clue => clue.leaning.favours(first, second)).map(clue => clue.sum))
}

pub spec fn is_behind_none(clues: [Clue], slips: [Slip], slip: Slip) -> Bool {
  every other in slips {
    favouring(clues, slip, other).size() >= favouring(clues, other, slip).size()
  }
}

// An answer to a question favours each slip that it backs over each that it tells against.
pub data Leaning { backs: List<Slip>, tells_against: List<Slip> }

// `question_id` is the one that the sum was answered under, and `answer` is as it was understood.
pub data Clue { sum: Question, question_id: Text, answer: Text, leaning: Leaning }

// How the right answer to each question leans. That takes every slip's working, so it's found once
// for a question, and not for each reply.
pub type RightAnswers { leanings: Map<Question, Leaning> }
  claim every question, leaning in @leanings { is_leaning_if_right(leaning, question) }

pub fn RightAnswers.new(bank: Bank) -> RightAnswers {
  var leanings = Map<Question, Leaning>()
  for _, entry in bank.entries {
    if entry.content is :workable(question) { leanings[question] = leaning_if_right(question) }
  }

  RightAnswers { leanings }
}

// A slip that can't be made on the question is on neither side.
fn leaning_if_right(question: Question) -> Leaning {
  claim is_leaning_if_right(result, question)

  Leaning {
    backs: Slip.all.filter(slip => gets_right(slip, question) == true),
    tells_against: Slip.all.filter(slip => gets_right(slip, question) == false),
  }
}

fn gets_right(slip: Slip, question: Question) -> Bool? {
  claim (result == true) == is_worked(slip, question, true)
  claim (result == false) == is_worked(slip, question, false)

  question.is_answered_by((try carry_out(slip, question)).answer)
}

pub fn leaning_of(found: Diagnosis, right_answers: RightAnswers) -> Leaning {
  claim every first: Slip, second: Slip {
    result.favours(first, second) == is_in_favour(found, first, second)
  }

  if found.is_right {
    return right_answers.leanings.get(found.question) else leaning_if_right(found.question)
  }

  Leaning { backs: found.slips, tells_against: Slip.all.filter(slip => not found.slips.has(slip)) }
}

pub fn Leaning.favours(self, first: Slip, second: Slip) -> Bool {
  @backs.has(first) and @tells_against.has(second)
}

// A sum counts once, however often it was answered, and under however many ids.
fn count_favouring(clues: [Clue], first: Slip, second: Slip) -> Size {
  claim result == favouring(clues, first, second).size()

  var sums = Set<Question>()
  for done, clue in clues {
    invariant every sum: Question { sums.has(sum) == has_clue(clues[..done], sum, first, second) }

    if clue.leaning.favours(first, second) { sums.add(clue.sum) }
  }

  spec expected = favouring(clues, first, second)
  prove every sum in sums.keys() { expected.has(sum) }
  prove every sum in expected.keys() { sums.has(sum) }
  proof same_size(sums.keys(), expected.keys())
  sums.size
}

fn is_behind(clues: [Clue], slip: Slip, other: Slip) -> Bool {
  slip != other and count_favouring(clues, slip, other) < count_favouring(clues, other, slip)
}

// Slips can be behind each other in a circle, so this may leave none.
pub fn behind_none(clues: [Clue], slips: [Slip]) -> List<Slip> {
  claim result == slips.filter(slip => is_behind_none(clues, slips, slip))

  slips.filter(slip => not slips.any(other => is_behind(clues, slip, other)))
}

// The answers that favour one slip over another, with each sum's under the first of their ids.
pub data Evidence { favoured: Slip, other: Slip, answers: Map<Text, Set<Text>> }

// Leaves out a pair of slips if nothing favours the first over the second.
pub fn evidence_among(clues: [Clue], slips: [Slip]) -> List<Evidence> {
  slips.flat_map(favoured => slips.filter_map(other => evidence(clues, favoured, other)))
}

fn evidence(clues: [Clue], favoured: Slip, other: Slip) -> Evidence? {
  var ids = Map<Question, Str>(), answers = Map<Text, Set<Text>>()
  for clue in clues {
    if clue.leaning.favours(favoured, other) {
      answers.get_or_insert(ids.get_or_insert(clue.sum, clue.question_id), Set()).add(clue.answer)
    }
  }

  if answers.is_empty() { none } else { Evidence { favoured, other, answers } }
}

// Two lists of the same sums, with no repeats, are as long as each other.
pub proof fn same_size(these: [Question], those: [Question]) {
  require these.all_distinct(sum => sum), those.all_distinct(sum => sum)
  require (every sum in these { those.has(sum) }), every sum in those { these.has(sum) }
  claim these.size == those.size

  pigeonhole(these, sum => sum, those)
  pigeonhole(those, sum => sum, these)
}
