// A pupil, with all that they sent on any topic, and what it says about their slips.
import ./marking { Marked }
import ./slip { Slip }
import ./weighing { Clue, RightAnswers, behind_none, leaning_of }

pub type Pupil {
  pub readonly name: Text,
  pub readonly class: Text,
  // Where their replies are in the list of all of them.
  pub readonly sent: List<Size>,
  // The ids of the questions that they've replied to, with an answer or not.
  pub readonly answered: Set<Text>,
  pub readonly clues: List<Clue>,
  // The slips in the running, under each list of several that fits one of their answers.
  weighed: Map<List<Slip>, List<Slip>>,
}

// Where each pupil's replies are, under their class and name.
pub fn sent_by_pupil(replies: [Marked]) -> Map<(Str, Str), List<Size>> {
  var sent = Map<(Str, Str), List<Size>>()
  for at, marked in replies { sent.get_or_insert(marked.pupil(), []).push(at) }
  sent
}

pub fn Pupil.new(
  sender: (Str, Str),
  sent: [Size],
  replies: [Marked],
  right_answers: RightAnswers,
) -> Pupil {
  (class, name) = sender

  // Replies with a blank name may be from anyone, so they favour nothing.
  clues = if name.is_empty() { List<Clue>() } else { clues_in(sent, replies, right_answers) }
  var weighed = Map<List<Slip>, List<Slip>>()
  for at in sent {
    slips = replies[at].slips()
    if slips.size > 1 and not weighed.has(slips) { weighed[slips] = behind_none(clues, slips) }
  }

  answered = Set.of(sent.map(at => Text(replies[at].reply.question)))
  Pupil { name, class, sent, answered, clues, weighed }
}

// A repeated answer is one clue.
fn clues_in(sent: [Size], replies: [Marked], right_answers: RightAnswers) -> List<Clue> {
  var clues = Set<Clue>()
  for at in sent {
    marked = replies[at]
    :diagnosed(found) = marked.outcome else continue
    leaning = leaning_of(found, right_answers)
    if not leaning.backs.is_empty() {
      clues.add(Clue { question: marked.reply.question, answer: found.answer.text, leaning })
    }
  }

  clues.keys()
}

// `slips` are those that fit one of this pupil's answers.
pub fn Pupil.in_the_running(self, slips: [Slip]) -> List<Slip> {
  @weighed.get(slips) else behind_none(@clues, slips)
}

// A slip that's alone in fitting is the likeliest too.
pub fn Pupil.likeliest(self, slips: [Slip]) -> Slip? {
  [only] = @in_the_running(slips) else return none
  only
}

pub fn Pupil.is_undecided(self, slips: [Slip]) -> Bool {
  slips.size > 1 and @likeliest(slips) is none
}
