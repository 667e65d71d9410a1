// A group that the tutor has opened: its cases, the one that's selected and the slip that's shown.
import ./answer { is_same }
import ./bank { Bank }
import ./grouping { Case, Group, Heading, is_one_case, is_under }
import ./marking { Marked, can_show }
import ./methods { carry_out }
import ./pupil { Register, Verdict, sums_answered_by_senders }
import ./slip { Slip }
import ./suggestion { Audience, Suggestion, suggest }

// Another slip that fits the case, and a question that would tell it from the one that's shown.
pub data Rival { slip: Slip, suggestion: Suggestion? }

pub type Popup =
  | questions
  | senders
  // Several slips fit the case, so each of its replies has a verdict.
  | weighed_senders(Frozen<List<Verdict>>)

pub type Review {
  pub readonly bank: Frozen<Bank>,
  pub readonly replies: Frozen<List<Marked>>,
  pub readonly heading: Heading,
  pub readonly cases: Frozen<List<Case>>,
  pub readonly selected: Size = 0,
  // One of the slips that fit the selected case, or none if none does.
  pub readonly shown: Slip? = none,
  // These are kept because finding them works through the whole bank.
  pub readonly rivals: List<Rival> = [],
  pub popup: Popup? = none,
}
  claim @selected < @cases.size
  claim every case in @cases.value {
    is_one_case(case, @replies.value) and is_under(@heading, @replies[case[0]].outcome)
  }

  // Every slip that fits the case is either shown or a rival, and no other slip is.
  claim names_just(@replies[@cases[@selected][0]].slips(), @shown, @rivals)

  // A rival's question is from this bank, and tells that rival from the slip that's shown.
  claim every rival in @rivals { is_advice(rival, @shown, @bank.value) }

  // It has none only if the bank has none.
  claim every rival in @rivals {
    every _, entry in @bank.entries {
      if rival.suggestion is none
          and @shown is some(slip)
          and entry.content is :workable(sum)
          and carry_out(slip, sum) is some(one)
          and carry_out(rival.slip, sum) is some(other) {
        is_same(one.answer, other.answer)
      }
    }
  }

  // Moving about in a review never changes which replies it has.
  claim every method {
    @heading == old @heading
      and identical(@cases, old @cases)
      and identical(@replies, old @replies)
      and identical(@bank, old @bank)
  }

spec fn names_just(slips: [Slip], shown: Slip?, rivals: [Rival]) -> Bool {
  slip = shown else return slips.size == 0 and rivals.size == 0
  slips.has(slip) and rivals.map(rival => rival.slip) == slips.filter(other => other != slip)
}

spec fn is_advice(rival: Rival, shown: Slip?, bank: Bank) -> Bool {
  found = rival.suggestion else return true
  found.first.slip == shown
    and found.second.slip == rival.slip
    and any _, entry in bank.entries { entry == found.entry }
}

// The slip that's shown gives the answer of every pupil who is listed under it.
pub proof fn shows_their_working(review: Review, at: Size) {
  require review.cases[review.selected].has(at)
  claim if review.shown is some(slip) {
    review.replies[at].outcome is :diagnosed(diagnosis)
      and carry_out(slip, diagnosis.sum) is some(working)
      and is_same(working.answer, diagnosis.answer)
  }
}

// The review has all of the group's replies, and only those.
pub spec fn is_review_of(review: Review, group: Group) -> Bool {
  review.heading == group.heading
    and review.cases.value.sum(case => case.size) == group.members.size
    and (every at in group.members {
      any case in review.cases.value { case.has(at) }
    })
    and every case in review.cases.value {
      every at in case { group.members.has(at) }
    }
}

pub fn Review.new(group: Group, bank: Frozen<Bank>, replies: Frozen<List<Marked>>) -> Review {
  proved require every at in group.members {
    at < replies.size and is_under(group.heading, replies[at].outcome)
  }

  claim is_review_of(result, group)
    and identical(result.replies, replies)
    and identical(result.bank, bank)

  cases = group.cases(replies.value)
  shown = group.heading.as_slip()
  rivals = find_rivals(cases[0], shown, bank.value, replies.value)
  Review { bank, replies, heading: group.heading, cases: Frozen.of(cases), shown, rivals }
}

// A reply that stands for a case, since all of its replies have the same diagnosis.
pub fn Review.example(self, case: Size) -> read Marked { @replies[@cases[case][0]] }

pub fn Review.select(edit self, case: Size) {
  claim @selected == case

  @show(case, @heading.as_slip())
}

pub fn Review.show_other_slip(edit self, by: Int) {
  if @shown is some(slip) { @show(@selected, @example(@selected).slip_after(slip, by)) }
}

pub fn Review.list_senders(edit self) {
  @popup = if @rivals.is_empty() {
    :senders
  } else {
    :weighed_senders(Frozen.of(Register(@bank.value, @replies.value).verdicts(@cases[@selected])))
  }
}

fn Review.show(edit self, case: Size, shown: Slip?) {
  proved require case >= @cases.size or can_show(shown, @replies[@cases[case][0]])

  @rivals = find_rivals(@cases[case], shown, @bank.value, @replies.value)
  @selected = case
  @shown = shown
}

fn find_rivals(case: Case, shown: Slip?, bank: Bank, replies: [Marked]) -> List<Rival> {
  first = shown else return []
  others = replies[case[0]].slips().filter(slip => slip != first)
  if others.is_empty() { return [] }

  audience = Audience {
    topic: replies[case[0]].topic,
    answered_sums: sums_answered_by_senders(case, replies),
  }

  others.map(slip => Rival { slip, suggestion: suggest(bank, first, slip, audience) })
}
