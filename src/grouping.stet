// Sorts the marked replies into groups, one for each slip and a few for the rest. A reply is known
// by its position in the list of all of them.
import ./marking { Marked, Outcome }
import ./reply { Sender }
import ./slip { Slip }

// none means every topic, or every class. `last_tries` leaves out the earlier ones.
pub data Filter { topic: Text? = none, class: Text? = none, last_tries: Bool = false }

pub type Heading = slip(Slip) | unexplained | unreadable | set_aside | right

pub data Group { heading: Heading, members: List<Size> }

// The replies that give the same answer to the same question.
pub type Case = List<Size> where it.size > 0

pub spec fn is_wanted(filter: Filter, marked: Marked) -> Bool {
  is_in_topic_and_class(filter, marked) and not (filter.last_tries and marked.is_earlier_try)
}

pub spec fn is_in_topic_and_class(filter: Filter, marked: Marked) -> Bool {
  (filter.topic is none or filter.topic == marked.topic)
    and (filter.class is none or filter.class == marked.reply.sender.class)
}

pub spec fn is_under(heading: Heading, outcome: Outcome) -> Bool {
  match heading {
    :slip(slip) => outcome is :diagnosed(found) and found.slips.has(slip)
    :unexplained => outcome is :diagnosed(found) and not found.is_right and found.slips.is_empty()
    :right => outcome is :diagnosed(found) and found.is_right
    :unreadable => outcome is :unreadable
    :set_aside => outcome is :unworkable(_) | :not_in_bank
  }
}

pub spec fn is_same_case(one: Marked, other: Marked) -> Bool {
  one.reply.question_id == other.reply.question_id
    and one.outcome == other.outcome
    and (one.outcome is :diagnosed(_) or one.reply.answer == other.reply.answer)
}

pub spec fn is_one_case(case: Case, replies: [Marked]) -> Bool {
  case[0] < replies.size and every at in case {
    at < replies.size and is_same_case(replies[at], replies[case[0]])
  }
}

// How many pupils sent these replies. Each is counted at their first.
pub spec fn senders(replies: [Marked], among: [Size]) -> Int {
  last = among.last() else return 0
  earlier = among[..among.size - 1]
  is_known = any at in earlier {
    replies.get(at) is some(one)
      and replies.get(last) is some(other)
      and one.reply.sender == other.reply.sender
  }

  senders(replies, earlier) + if is_known { 0 } else { 1 }
}

// Every outcome has a heading to go under. This names one, for the proof that no reply goes
// missing.
pub spec fn a_heading_for(outcome: Outcome) -> Heading {
  claim is_under(result, outcome)

  :diagnosed(found) = outcome
    else return if outcome is :unreadable { :unreadable } else { :set_aside }
  if found.is_right {
    :right
  } else if found.slips.is_empty() {
    :unexplained
  } else {
    :slip(found.slips[0])
  }
}

pub fn Filter.allows(self, marked: Marked) -> Bool {
  claim result == is_wanted(self, marked)

  if @last_tries and marked.is_earlier_try { return false }
  if @topic is some(topic) and topic != marked.topic { return false }
  if @class is some(class) and class != marked.reply.sender.class { return false }
  true
}

pub fn Heading.as_slip(self) -> Slip? {
  if self is :slip(slip) { slip } else { none }
}

fn Heading.covers(self, outcome: Outcome) -> Bool {
  claim result == is_under(self, outcome)

  match outcome {
    :diagnosed(found) => match self {
      :slip(slip) => found.slips.has(slip)
      :unexplained => not found.is_right and found.slips.is_empty()
      :right => found.is_right
      :unreadable | :set_aside => false
    }
    :unreadable => self is :unreadable
    :unworkable(_) | :not_in_bank => self is :set_aside
  }
}

// Returns the groups that have any replies: the slips, commonest first, and then the rest.
pub fn group(replies: [Marked], filter: Filter) -> List<Group> {
  // A group has only replies that belong under its heading, and that the filter allows.
  claim every group in result {
    every at in group.members {
      at < replies.size
        and is_wanted(filter, replies[at])
        and is_under(group.heading, replies[at].outcome)
    }
  }

  // A reply is under every heading that it belongs under, so under each slip that fits it.
  claim every heading: Heading {
    every at, marked in replies {
      if is_wanted(filter, marked) and is_under(heading, marked.outcome) {
        any group in result { group.heading == heading and group.members.has(at) }
      }
    }
  }

  // No reply goes missing.
  claim every at, marked in replies {
    if is_wanted(filter, marked) {
      any group in result { group.members.has(at) }
    }
  }

  // No reply is counted twice under a heading, and no heading has two groups or an empty one.
  claim every group in result {
    group.members.size > 0
      and group.members.size == replies.count(
        marked => is_wanted(filter, marked) and is_under(group.heading, marked.outcome)
      )
  }

  claim result.all_distinct(group => group.heading)

  prove every marked in replies { is_under(a_heading_for(marked.outcome), marked.outcome) }
  var groups =
    all_headings().map(heading => Group { heading, members: members(replies, filter, heading) })
  groups.retain(each => not each.members.is_empty())
  groups.sort_by(each => if each.heading is :slip(_) { -each.members.size } else { 0 })
  groups
}

fn all_headings() -> List<Heading> {
  claim every heading: Heading { result.has(heading) }
  claim result.all_distinct(heading => heading)

  Slip.all.map(slip => Heading.slip(slip)) + [:unexplained, :unreadable, :set_aside, :right]
}

fn members(replies: [Marked], filter: Filter, heading: Heading) -> List<Size> {
  claim every at in result {
    at < replies.size and is_wanted(filter, replies[at]) and is_under(heading, replies[at].outcome)
  }

  claim every at, marked in replies {
    if is_wanted(filter, marked) and is_under(heading, marked.outcome) { result.has(at) }
  }

  claim result.size
    == replies.count(marked => is_wanted(filter, marked) and is_under(heading, marked.outcome))

  var found = List<Size>()
  for at, marked in replies {
    if heading.covers(marked.outcome) and filter.allows(marked) { found.push(at) }
  }

  found
}

// Splits a group into its cases, the commonest first.
pub fn Group.cases(self, replies: [Marked]) -> List<Case> {
  // Each of the group's replies is in a case, and the cases have no more than those.
  claim every at in @members {
    any case in result { case.has(at) }
  }

  claim every case in result {
    every at in case { @members.has(at) }
  }

  claim result.sum(case => case.size) == @members.size

  // Any reply of a case can stand for the rest, and no answer is split between two cases.
  claim every case in result { is_one_case(case, replies) }

  claim every case in result {
    every at in @members {
      if is_same_case(replies[at], replies[case[0]]) { case.has(at) }
    }
  }

  var by_answer = Map<(Str, Str, read Outcome), List<Size>>()
  for done, at in @members {
    invariant by_answer.values().sum(same => same.size) == done
    invariant every key, same in by_answer {
      same.size > 0 and every each in same {
        @members.has(each) and each < replies.size and case_key(replies[each]) == key
      }
    }

    invariant every each in @members[..done] {
      by_answer.get(case_key(replies[each])) is some(same) and same.has(each)
    }

    by_answer.get_or_insert(case_key(replies[at]), []).push(at)
  }

  var cases: List<Case> = by_answer.values().map(same => Case(same))
  cases.sort_by(case => -case.size)
  cases
}

// An opened slip shows one reply's working for its whole case, so `Group.cases` has to prove that
// they all have the same outcome. One answer to one id is always marked alike, but nothing in a
// Marked says so. With the outcome in the key, the proof doesn't need that.
fn case_key(marked: Marked) -> (Str, Str, read Outcome) {
  (marked.reply.question_id, marked.answer_text(), marked.outcome)
}

pub fn count_pupils(replies: [Marked], among: [Size]) -> Size {
  claim result == senders(replies, among)

  var seen = Set<read Sender>()
  for done, at in among {
    // The set has just the senders so far, so it grows only at a pupil's first reply.
    invariant seen.size == senders(replies, among[..done])
    invariant every each in among[..done] {
      each < replies.size and seen.has(replies[each].reply.sender)
    }

    invariant every sender in seen {
      any each in among[..done] { replies[each].reply.sender == sender }
    }

    seen.add(replies[at].reply.sender)
  }

  seen.size
}
