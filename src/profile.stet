// A pupil whom the tutor has opened: their replies, the selected one and the slip that's shown.
import ./bank { Bank }
import ./follow_up { Adviser }
import ./marking { Marked }
import ./pupil { Pupil }
import ./slip { Slip }
import ./weighing { Evidence, evidence_among }

pub type Profile {
  pub readonly bank: Frozen<Bank>,
  pub readonly replies: Frozen<List<Marked>>,
  pub readonly pupil: Frozen<Pupil>,
  // Their replies in the chosen topic and class.
  pub readonly chosen: Frozen<List<Size>>,
  pub readonly selected: Size,
  // One of the slips that fit the selected reply, or none if none does.
  pub readonly shown: Slip?,
  // These are kept because finding them works through all of the pupil's answers, and the bank.
  pub readonly evidence: Frozen<List<Evidence>>,
  pub readonly to_ask: Size?,
}

pub fn Profile.new(
  bank: Frozen<Bank>,
  replies: Frozen<List<Marked>>,
  pupil: Frozen<Pupil>,
  chosen: Frozen<List<Size>>,
  selected: Size = 0,
) -> Profile {
  marked = replies[chosen[selected]]
  slips = marked.slips()
  var adviser = Adviser(bank)
  Profile {
    bank,
    replies,
    pupil,
    chosen,
    selected,
    shown: pupil.in_the_running(slips).first() else slips.first(),
    evidence: Frozen.of(evidence_among(pupil.clues, slips)),
    to_ask: adviser.question_for(pupil.value, marked),
  }
}

pub fn Profile.reply(self, row: Size) -> read Marked { @replies[@chosen[row]] }

pub fn Profile.select(edit self, row: Size) {
  self = Profile(@bank, @replies, @pupil, @chosen, row)
}

// Moves on or back through the slips that fit, and goes round at the ends.
pub fn Profile.show_other_slip(edit self, by: Int) {
  slips = @reply(@selected).slips()
  at = slips.find(@shown else return) else panic("the slip that's shown fits the reply")
  @shown = slips[(at + by).floor_mod(slips.size)]
}
