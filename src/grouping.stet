// Sorts the marked replies into groups, one for each slip and a few for the rest. A reply is known
// by its position in the list of all of them.
import ./marking { Marked, Outcome }
import ./slip { Slip }

// none means every topic, or every class.
pub data Filter { topic: Text? = none, class: Text? = none }

pub type Heading = slip(Slip) | unexplained | unreadable | set_aside | right

pub data Group { heading: Heading, members: List<Size> }

// The replies that give the same answer to the same question.
pub type Case = List<Size> where it.size > 0

spec fn is_wanted(filter: Filter, marked: Marked) -> Bool {
  (filter.topic is none or filter.topic == marked.topic)
    and (filter.class is none or filter.class == marked.reply.class)
}

spec fn is_under(heading: Heading, outcome: Outcome) -> Bool {
  match heading {
    :slip(slip) => outcome is :diagnosed(found) and found.slips.has(slip)
    :unexplained => outcome is :diagnosed(found) and not found.is_right and found.slips.is_empty()
    :right => outcome is :diagnosed(found) and found.is_right
    :unreadable => outcome is :unreadable
    :set_aside => outcome is :unworkable(_) | :not_in_bank
  }
}

// Every outcome has a heading to go under. This names one, for the proof that no reply goes
// missing.
spec fn a_heading_for(outcome: Outcome) -> Heading {
  claim is_under(result, outcome)

  :diagnosed(found) = outcome
    else return if outcome is :unreadable { :unreadable } else { :set_aside }
  if found.is_right {
    :right
  } else if found.slips.is_empty() {
    :unexplained
  } else {
    :slip(found.slips[0])
  }
}

pub fn Filter.allows(self, marked: Marked) -> Bool {
  claim result == is_wanted(self, marked)

  if @topic is some(topic) and topic != marked.topic { return false }
  if @class is some(class) and class != marked.reply.class { return false }
  true
}

fn Heading.covers(self, outcome: Outcome) -> Bool {
  claim result == is_under(self, outcome)

  match outcome {
    :diagnosed(found) => match self {
      :slip(slip) => found.slips.has(slip)
      :unexplained => not found.is_right and found.slips.is_empty()
      :right => found.is_right
      :unreadable | :set_aside => false
    }
    :unreadable => self is :unreadable
    :unworkable(_) | :not_in_bank => self is :set_aside
  }
}

// Returns the groups that have any replies: the slips, commonest first, and then the rest.
pub fn group(replies: [Marked], filter: Filter) -> List<Group> {
  // A group has only replies that belong under its heading, from the chosen topic and class.
  claim every group in result {
    every at in group.members {
      at < replies.size
        and is_wanted(filter, replies[at])
        and is_under(group.heading, replies[at].outcome)
    }
  }

  // A reply is under every heading that it belongs under, so under each slip that fits it.
  claim every heading: Heading {
    every at, marked in replies {
      if is_wanted(filter, marked) and is_under(heading, marked.outcome) {
        any group in result { group.heading == heading and group.members.has(at) }
      }
    }
  }

  // No reply goes missing.
  claim every at, marked in replies {
    if is_wanted(filter, marked) {
      any group in result { group.members.has(at) }
    }
  }

  prove every marked in replies { is_under(a_heading_for(marked.outcome), marked.outcome) }
  var groups =
    all_headings().map(heading => Group { heading, members: members(replies, filter, heading) })
  groups.retain(each => not each.members.is_empty())
  groups.sort_by(each => if each.heading is :slip(_) { -each.members.size } else { 0 })
  groups
}

fn all_headings() -> List<Heading> {
  claim every heading: Heading { result.has(heading) }

  Slip.all.map(slip => Heading.slip(slip)) + [:unexplained, :unreadable, :set_aside, :right]
}

fn members(replies: [Marked], filter: Filter, heading: Heading) -> List<Size> {
  claim every at in result {
    at < replies.size and is_wanted(filter, replies[at]) and is_under(heading, replies[at].outcome)
  }

  claim every at, marked in replies {
    if is_wanted(filter, marked) and is_under(heading, marked.outcome) { result.has(at) }
  }

  var found = List<Size>()
  for at, marked in replies {
    if heading.covers(marked.outcome) and filter.allows(marked) { found.push(at) }
  }

  found
}

// Splits a group into its cases, the commonest first.
pub fn Group.cases(self, replies: [Marked]) -> List<Case> {
  var by_answer = Map<(Text, Text), List<Size>>()
  for at in @members {
    by_answer.get_or_insert((replies[at].reply.question, replies[at].answer_text()), []).push(at)
  }

  var cases: List<Case> = by_answer.values().map(same => Case(same))
  cases.sort_by(case => -case.size)
  cases
}

pub fn count_pupils(replies: [Marked], among: [Size]) -> Size {
  Set.of(among.map(at => replies[at].pupil())).size
}
