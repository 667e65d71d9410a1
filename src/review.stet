// A group that the tutor has opened: its cases, the one that's selected and the slip that's shown.
import ./grouping { Case, Group, Heading }
import ./marking { Marked }
import ./slip { Slip }

pub type Review {
  pub readonly heading: Heading,
  pub readonly cases: Frozen<List<Case>>,
  pub readonly selected: Size = 0,
  // One of the slips that fit the selected case, or none if none does.
  pub readonly shown: Slip?,
}

pub fn Review.new(group: Group, replies: [Marked]) -> Review {
  Review {
    heading: group.heading,
    cases: Frozen.of(group.cases(replies)),
    shown: slip_of(group.heading),
  }
}

fn slip_of(heading: Heading) -> Slip? {
  if heading is :slip(slip) { slip } else { none }
}

// A reply that stands for the selected case, since all of them have the same diagnosis.
pub fn Review.example(self, replies: [Marked]) -> read Marked { replies[@cases[@selected][0]] }

pub fn Review.select(edit self, case: Size) {
  if case == @selected { return }
  @selected = case
  @shown = slip_of(@heading)
}

// Moves on or back through the slips that fit, and goes round at the ends.
pub fn Review.show_other_slip(edit self, replies: [Marked], by: Int) {
  slips = @example(replies).slips()
  at = slips.find(@shown else return) else panic("the slip that's shown fits the case")
  @shown = slips[(at + by).floor_mod(slips.size)]
}
