// Weighs a pupil's answers, to say which of several slips that fit is the likeliest.
import ./bank { Bank }
import ./diagnosis { Diagnosis }
import ./methods { carry_out }
import ./question { Question }
import ./slip { Slip }

// An answer to a question favours each slip that it backs over each that it tells against.
pub data Leaning { backs: List<Slip>, tells_against: List<Slip> }

// `question` is an id in the bank, and `answer` is as it was understood.
pub data Clue { question: Text, answer: Text, leaning: Leaning }

// How the right answer to each question leans. That takes every slip's working, so it's found once
// for a question, and not for each reply.
pub type RightAnswers { leanings: Map<Question, Leaning> }

pub fn RightAnswers.new(bank: Bank) -> RightAnswers {
  var leanings = Map<Question, Leaning>()
  for _, entry in bank.entries {
    if entry.content is :workable(question) { leanings[question] = leaning_if_right(question) }
  }

  RightAnswers { leanings }
}

// A slip that can't be made on the question is on neither side.
fn leaning_if_right(question: Question) -> Leaning {
  Leaning {
    backs: Slip.all.filter(slip => gets_right(slip, question) == true),
    tells_against: Slip.all.filter(slip => gets_right(slip, question) == false),
  }
}

fn gets_right(slip: Slip, question: Question) -> Bool? {
  question.is_answered_by((try carry_out(slip, question)).answer)
}

pub fn leaning_of(found: Diagnosis, right_answers: RightAnswers) -> Leaning {
  if found.is_right {
    return right_answers.leanings.get(found.question) else leaning_if_right(found.question)
  }

  Leaning { backs: found.slips, tells_against: Slip.all.filter(slip => not found.slips.has(slip)) }
}

pub fn Leaning.favours(self, first: Slip, second: Slip) -> Bool {
  @backs.has(first) and @tells_against.has(second)
}

// A question is here once, however often it was answered.
fn questions_favouring(clues: [Clue], first: Slip, second: Slip) -> Set<Str> {
  var questions = Set<Str>()
  for clue in clues {
    if clue.leaning.favours(first, second) { questions.add(clue.question) }
  }

  questions
}

fn is_behind(clues: [Clue], slip: Slip, other: Slip) -> Bool {
  slip != other
    and questions_favouring(clues, slip, other).size < questions_favouring(clues, other, slip).size
}

// Slips can be behind each other in a circle, so this may leave none.
pub fn behind_none(clues: [Clue], slips: [Slip]) -> List<Slip> {
  slips.filter(slip => not slips.any(other => is_behind(clues, slip, other)))
}

// The answers that favour one slip over another, under their questions' ids.
pub data Evidence { favoured: Slip, other: Slip, answers: Map<Text, List<Text>> }

// Leaves out a pair of slips if nothing favours the first over the second.
pub fn evidence_among(clues: [Clue], slips: [Slip]) -> List<Evidence> {
  slips.flat_map(favoured => slips.filter_map(other => evidence(clues, favoured, other)))
}

fn evidence(clues: [Clue], favoured: Slip, other: Slip) -> Evidence? {
  var answers = Map<Text, List<Text>>()
  for clue in clues {
    if clue.leaning.favours(favoured, other) {
      answers.get_or_insert(clue.question, []).push(clue.answer)
    }
  }

  if answers.is_empty() { none } else { Evidence { favoured, other, answers } }
}
