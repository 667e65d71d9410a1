// Chooses the question to ask a pupil whose answer is undecided.
import ./answer { Answer, is_same }
import ./bank { Bank, BankPosition, Entry }
import ./marking { Marked }
import ./methods { answer_under, carry_out }
import ./pupil { Pupil, running_of }
import ./slip { Slip }
import ./sum { Sum }

pub data FollowUp { pupil: Frozen<Pupil>, to_ask: BankPosition }

// Both slips can be made on the sum, and their answers differ.
spec fn tells_apart(sum: Sum, first: Slip, second: Slip) -> Bool {
  carry_out(first, sum) is some(one)
    and carry_out(second, sum) is some(other)
    and not is_same(one.answer, other.answer)
}

spec fn is_separating(entry: Entry, slips: [Slip]) -> Bool {
  opaque
  entry.content is :workable(sum) and any first in slips {
    any second in slips { tells_apart(sum, first, second) }
  }
}

// The question is in the bank, is a new sum to a pupil who has a name, and tells apart two of the
// slips that are in the running for their reply.
pub spec fn is_worth_asking(at: BankPosition, bank: Bank, pupil: Pupil, marked: Marked) -> Bool {
  at < bank.entries.size
    and pupil.sender.name.size > 0
    and bank.entries.value_at(at).content is :workable(sum)
    and not pupil.answered_sums.has(sum)
    and is_separating(bank.entries.value_at(at), running_of(pupil, marked.slips()))
}

spec fn is_candidate(each: Candidate, bank: Bank, slips: [Slip]) -> Bool {
  each.at < bank.entries.size
    and bank.entries.value_at(each.at).content == :workable(each.sum)
    and is_separating(bank.entries.value_at(each.at), slips)
}

spec fn lists_every_sum(candidates: [Candidate], bank: Bank, slips: [Slip]) -> Bool {
  every at in 0..bank.entries.size {
    if is_separating(bank.entries.value_at(at), slips)
        and bank.entries.value_at(at).content is :workable(sum) {
      any each in candidates { each.sum == sum }
    }
  }
}

spec fn is_shortlist(list: Shortlist, bank: Bank, slips: [Slip]) -> Bool {
  (every each in list.all { is_candidate(each, bank, slips) })
    and lists_every_sum(list.all, bank, slips)
    and every _, on_topic in list.by_topic {
      every each in on_topic { is_candidate(each, bank, slips) }
    }
}

// A question that tells apart some pairs of slips. It's weak if one of the slips gets it right,
// since a pupil with no slip gives that answer too.
data Candidate { at: BankPosition, sum: Sum, pairs: Size, is_weak: Bool, length: Size }

// The candidates for some slips, the best first, from the whole bank and from each topic. A list
// has a sum under just its best id, so a pupil who has tried it needn't pass over all the others.
data Shortlist { all: List<Candidate>, by_topic: Map<Text, List<Candidate>> }

// Making a shortlist works through the whole bank, so each is kept for the next pupil.
pub type Adviser { pub readonly bank: Frozen<Bank>, shortlists: Map<List<Slip>, Shortlist> = Map() }
  claim every slips, list in @shortlists { is_shortlist(list, @bank.value, slips) }
  claim every method { identical(@bank, old @bank) }

pub fn Adviser.new(bank: Frozen<Bank>) -> Adviser { Adviser { bank } }

// `marked` is one of this pupil's replies.
pub fn Adviser.question_for(edit self, pupil: Pupil, marked: Marked) -> BankPosition? {
  claim if result is some(at) { is_worth_asking(at, @bank.value, pupil, marked) }

  // There's one whenever the bank has a question that would do.
  claim every at in 0..@bank.entries.size {
    if is_worth_asking(at, @bank.value, pupil, marked) { result is not none }
  }

  running = pupil.in_the_running(marked.slips())
  if pupil.sender.name.is_empty() or running.size < 2 { return none }

  if not @shortlists.has(running) { @shortlists[running] = shortlist(@bank.value, running) }
  choose(@shortlists[running], marked.topic, pupil.answered_sums)
}

// The questions for these replies of a pupil's, in the bank's order. A sum that's chosen under
// several ids is kept under the earliest.
pub fn Adviser.questions_for(
  edit self,
  pupil: Pupil,
  among: [Size],
  replies: [Marked],
) -> List<BankPosition> {
  claim every position in result {
    any at in among {
      at < replies.size and is_worth_asking(position, @bank.value, pupil, replies[at])
    }
  }

  // No sum is asked twice.
  claim result.all_distinct(position => @bank.entries.value_at(position).content)

  var advised = Set<(Str, [Slip])>(), positions = Set<BankPosition>()
  for at in among {
    // Replies with the same topic and the same slips get the same question.
    marked = replies[at]
    if advised.add((marked.topic, marked.slips())) and @question_for(pupil, marked) is some(found) {
      positions.add(found)
    }
  }

  first_of_each(positions.keys().sorted(), position => @bank.entries.value_at(position).content)
}

fn shortlist(bank: Bank, slips: [Slip]) -> Shortlist {
  claim is_shortlist(result, bank, slips)

  var all = List<Candidate>()
  for at in 0..bank.entries.size {
    if candidate(at, bank.entries.value_at(at), slips) is some(found) { all.push(found) }
  }

  all.sort_by(each => (-each.pairs, each.is_weak, each.length))
  prove lists_every_sum(all, bank, slips)
  in_bank = first_of_each(all, each => each.sum)
  in_topics = first_of_each(all, each => (each.sum, bank.entries.value_at(each.at).topic[..]))
  by_topic = in_topics.group_by(each => Text(bank.entries.value_at(each.at).topic))
  prove every _, on_topic in by_topic {
    every each in on_topic { in_topics.has(each) }
  }

  Shortlist { all: in_bank, by_topic }
}

// Keeps the first item that has each key.
fn first_of_each<T: Copy + Equal, K: Key + Copy>(items: [T], key: fn(T) -> K) -> List<T> {
  claim result.all_distinct(key) and every kept in result { items.has(kept) }
  claim every item in items {
    any kept in result { key(kept) == key(item) }
  }

  var seen = Set<K>(), firsts = List<T>()
  for item in items {
    invariant firsts.all_distinct(key) and every kept in firsts { seen.has(key(kept)) }
    invariant every known in seen {
      any kept in firsts { key(kept) == known }
    }

    if seen.add(key(item)) { firsts.push(item) }
  }

  firsts
}

fn candidate(at: BankPosition, entry: Entry, slips: [Slip]) -> Candidate? {
  claim (result is not none) == is_separating(entry, slips)
  claim if result is some(found) { found.at == at and entry.content == :workable(found.sum) }

  :workable(sum) = entry.content else return none
  answers = slips.filter_map(slip => answer_under(slip, sum))
  pairs = count_differing_pairs(answers)

  if pairs == 0 { return none }

  is_weak = answers.any(answer => sum.is_answered_by(answer))
  Candidate { at, sum, pairs, is_weak, length: entry.text.char_count() }
}

fn count_differing_pairs(answers: [Answer]) -> Size {
  claim (result == 0) == every one in answers {
    every other in answers { is_same(one, other) }
  }

  var pairs: Size = 0
  for done, answer in answers {
    invariant (pairs == 0) == every one in answers[..done] {
      every other in answers[..done] { is_same(one, other) }
    }

    pairs += answers[..done].count(other => not other.equals(answer))
  }

  pairs
}

// The topic counts for less than the number of pairs, and for more than the rest.
fn choose(shortlist: Shortlist, topic: Str, answered_sums: Set<Sum>) -> BankPosition? {
  best = try first_new(shortlist.all, answered_sums)
  if shortlist.by_topic.get(topic) is some(on_topic)
      and first_new(on_topic, answered_sums) is some(nearer)
      and nearer.pairs == best.pairs {
    return nearer.at
  }

  best.at
}

fn first_new(candidates: [Candidate], answered_sums: Set<Sum>) -> Candidate? {
  candidates.first_where(each => not answered_sums.has(each.sum))
}
