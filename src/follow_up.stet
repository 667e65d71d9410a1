// Chooses the question to ask a pupil whose answer is undecided. A question is known by its
// position in the bank.
import ./answer { Answer }
import ./bank { Bank, Entry }
import ./marking { Marked }
import ./methods { carry_out }
import ./pupil { Pupil }
import ./question { Question }
import ./slip { Slip }

pub data FollowUp { pupil: Frozen<Pupil>, question: Size }

// A question that tells apart some pairs of slips. It's weak if one of the slips gets it right,
// since a pupil with no slip gives that answer too.
data Candidate { at: Size, pairs: Size, is_weak: Bool, length: Size }

// The candidates for some slips, the best first, from the whole bank and from each topic.
data Shortlist { all: List<Candidate>, by_topic: Map<Text, List<Candidate>> }

// Making a shortlist works through the whole bank, so each is kept for the next pupil.
pub type Adviser { pub readonly bank: Frozen<Bank>, shortlists: Map<List<Slip>, Shortlist> = Map() }

pub fn Adviser.new(bank: Frozen<Bank>) -> Adviser { Adviser { bank } }

// `marked` is one of this pupil's replies.
pub fn Adviser.question_for(edit self, pupil: Pupil, marked: Marked) -> Size? {
  running = pupil.in_the_running(marked.slips())
  if pupil.name.is_empty() or running.size < 2 { return none }

  if not @shortlists.has(running) { @shortlists[running] = shortlist(@bank.value, running) }
  choose(@shortlists[running], marked.topic, pupil.answered, @bank.value)
}

// The questions for these replies of a pupil's, each once, in the bank's order.
pub fn Adviser.questions_for(
  edit self,
  pupil: Pupil,
  among: [Size],
  replies: [Marked],
) -> List<Size> {
  var advised = Set<(Str, [Slip])>(), questions = Set<Size>()
  for at in among {
    // Replies with the same topic and the same slips get the same question.
    marked = replies[at]
    if advised.add((marked.topic, marked.slips())) and @question_for(pupil, marked) is some(found) {
      questions.add(found)
    }
  }

  questions.keys().sorted()
}

fn shortlist(bank: Bank, slips: [Slip]) -> Shortlist {
  var all = List<Candidate>()
  for at in 0..bank.entries.size {
    if candidate(at, bank.entries.value_at(at), slips) is some(found) { all.push(found) }
  }

  all.sort_by(each => (-each.pairs, each.is_weak, each.length))
  Shortlist { by_topic: all.group_by(each => Text(bank.entries.value_at(each.at).topic)), all }
}

fn candidate(at: Size, entry: Entry, slips: [Slip]) -> Candidate? {
  :workable(question) = entry.content else return none
  answers = slips.filter_map(slip => answer_under(slip, question))
  var pairs: Size = 0
  for done, answer in answers {
    pairs += answers[..done].count(other => not other.equals(answer))
  }

  if pairs == 0 { return none }

  is_weak = answers.any(answer => question.is_answered_by(answer))
  Candidate { at, pairs, is_weak, length: entry.text.char_count() }
}

// Returns none if the slip can't be made on this question.
pub fn answer_under(slip: Slip, question: Question) -> Answer? { carry_out(slip, question)?.answer }

// The topic counts for less than the number of pairs, and for more than the rest.
fn choose(shortlist: Shortlist, topic: Str, answered: Set<Text>, bank: Bank) -> Size? {
  best = try first_new(shortlist.all, answered, bank)
  if shortlist.by_topic.get(topic) is some(on_topic)
      and first_new(on_topic, answered, bank) is some(nearer)
      and nearer.pairs == best.pairs {
    return nearer.at
  }

  best.at
}

fn first_new(candidates: [Candidate], answered: Set<Text>, bank: Bank) -> Candidate? {
  candidates.first_where(each => not answered.has(bank.entries.key_at(each.at)))
}
