// A pupil whom the tutor has opened: their replies, the selected one and the slip that's shown.
import ./bank { Bank, BankPosition }
import ./follow_up { Adviser, is_worth_asking }
import ./marking { Marked, can_show }
import ./pupil { Pupil, running_of }
import ./slip { Slip }
import ./weighing { Evidence, evidence_among }

pub type Profile {
  pub readonly bank: Frozen<Bank>,
  pub readonly replies: Frozen<List<Marked>>,
  pub readonly pupil: Frozen<Pupil>,
  // Their replies that the filter allows.
  pub readonly chosen: Frozen<List<Size>>,
  pub readonly selected: Size,
  // One of the slips that fit the selected reply, or none if none does.
  pub readonly shown: Slip?,
  // These are kept because finding them works through all of the pupil's answers, and the bank.
  pub readonly evidence: Frozen<List<Evidence>>,
  pub readonly to_ask: BankPosition?,
}
  claim @selected < @chosen.size and @chosen[@selected] < @replies.size
  claim can_show(@shown, @replies[@chosen[@selected]])
  claim if @to_ask is some(at) {
    is_worth_asking(at, @bank.value, @pupil.value, @replies[@chosen[@selected]])
  }

  // Moving about never changes whose replies these are.
  claim every method {
    identical(@pupil, old @pupil)
      and identical(@chosen, old @chosen)
      and identical(@replies, old @replies)
      and identical(@bank, old @bank)
  }

pub spec fn shows_likeliest(profile: Profile) -> Bool {
  slips = profile.replies[profile.chosen[profile.selected]].slips()
  if running_of(profile.pupil.value, slips) is [likeliest] {
    profile.shown == likeliest
  } else {
    true
  }
}

pub fn Profile.new(
  bank: Frozen<Bank>,
  replies: Frozen<List<Marked>>,
  pupil: Frozen<Pupil>,
  chosen: Frozen<List<Size>>,
  selected: Size = 0,
) -> Profile {
  claim identical(result.pupil, pupil)
    and identical(result.chosen, chosen)
    and identical(result.replies, replies)
    and identical(result.bank, bank)

  claim result.selected == selected and shows_likeliest(result)

  marked = replies[chosen[selected]]
  slips = marked.slips()
  var adviser = Adviser(bank)
  Profile {
    bank,
    replies,
    pupil,
    chosen,
    selected,
    shown: pupil.in_the_running(slips).first() else slips.first(),
    evidence: Frozen.of(evidence_among(pupil.clues, slips)),
    to_ask: adviser.question_for(pupil.value, marked),
  }
}

pub fn Profile.reply(self, row: Size) -> read Marked { @replies[@chosen[row]] }

pub fn Profile.select(edit self, row: Size) {
  claim @selected == row and shows_likeliest(self)

  self = Profile(@bank, @replies, @pupil, @chosen, row)
}

pub fn Profile.show_other_slip(edit self, by: Int) {
  if @shown is some(slip) { @shown = @reply(@selected).slip_after(slip, by) }
}
