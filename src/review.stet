// A group that the tutor has opened: its cases, the one that's selected and the slip that's shown.
import ./bank { Bank }
import ./grouping { Case, Group, Heading }
import ./marking { Marked }
import ./slip { Slip }
import ./suggestion { Audience, Suggestion, suggest }

// Another slip that fits the case, and a question that would tell it from the one that's shown.
pub data Rival { slip: Slip, suggestion: Suggestion? }

pub type Popup = questions | pupils

pub type Review {
  pub readonly bank: Frozen<Bank>,
  pub readonly replies: Frozen<List<Marked>>,
  pub readonly heading: Heading,
  pub readonly cases: Frozen<List<Case>>,
  pub readonly selected: Size = 0,
  // One of the slips that fit the selected case, or none if none does.
  pub readonly shown: Slip? = none,
  // These are kept because finding them works through the whole bank.
  pub readonly rivals: List<Rival> = [],
  pub popup: Popup? = none,
}

pub fn Review.new(group: Group, bank: Frozen<Bank>, replies: Frozen<List<Marked>>) -> Review {
  var review = Review {
    bank,
    replies,
    heading: group.heading,
    cases: Frozen.of(group.cases(replies.value)),
  }

  review.select(0)
  review
}

// A reply that stands for a case, since all of its replies have the same diagnosis.
pub fn Review.example(self, case: Size) -> read Marked { @replies[@cases[case][0]] }

pub fn Review.select(edit self, case: Size) {
  @selected = case
  if @heading is :slip(slip) { @show(slip) }
}

// Moves on or back through the slips that fit, and goes round at the ends.
pub fn Review.show_other_slip(edit self, by: Int) {
  slips = @example(@selected).slips()
  at = slips.find(@shown else return) else panic("the slip that's shown fits the case")
  @show(slips[(at + by).floor_mod(slips.size)])
}

fn Review.show(edit self, shown: Slip) {
  others = @example(@selected).slips().filter(slip => slip != shown)
  @shown = shown
  @rivals = []
  if others.is_empty() { return }

  audience = @audience()
  @rivals =
    others.map(slip => Rival { slip, suggestion: suggest(@bank.value, shown, slip, audience) })
}

fn Review.audience(self) -> Audience {
  pupils = Set.of(@cases[@selected].map(at => @replies[at].pupil()))
  var answered = Set<Text>()
  for marked in @replies.value {
    if pupils.has(marked.pupil()) { answered.add(marked.reply.question) }
  }

  Audience { topic: @example(@selected).topic, answered }
}
