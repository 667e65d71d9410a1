// The list of pupils: a row for each who has a reply that the filter allows.
import ./bank { Bank }
import ./follow_up { Adviser, FollowUp, is_worth_asking }
import ./grouping { Filter, is_wanted }
import ./marking { Marked }
import ./names { ranks }
import ./profile { Profile, shows_likeliest }
import ./pupil { Pupil, Register, is_everyone, is_up_to_date }
import ./saving { Saved }
import ./slip { Slip }

// `chosen` has the pupil's replies that the filter allows, and the rest is about just those.
// `main_slips` is in alphabetical order, and has several if they tie.
pub data Row {
  pupil: Frozen<Pupil>,
  chosen: List<Size>,
  right: Size,
  wrong: Size,
  undecided: Size,
  main_slips: List<Slip>,
}

pub type Roster {
  pub readonly bank: Frozen<Bank>,
  pub readonly replies: Frozen<List<Marked>>,
  // Every pupil, whatever the filter, by class and then by name.
  pupils: Frozen<List<Frozen<Pupil>>>,
  pub readonly rows: Frozen<List<Row>>,
  pub selected: Size = 0,
  pub profile: Profile? = none,
  // How the last try at saving these rows' questions ended.
  pub saved: Saved? = none,
}
  claim is_everyone(@pupils.value, @replies.value)
  claim every row in @rows.value { is_up_to_date(row.pupil.value, @replies.value) }

// A row has just its pupil's replies that the filter allows, and none of those is left out.
pub spec fn is_list_of(rows: [Row], replies: [Marked], filter: Filter) -> Bool {
  (every row in rows {
    every at in row.chosen {
      row.pupil.sent.has(at) and at < replies.size and is_wanted(filter, replies[at])
    }
  })
    and every at, marked in replies {
      if is_wanted(filter, marked) {
        any row in rows { row.chosen.has(at) }
      }
    }
}

pub fn Roster.new(bank: Frozen<Bank>, replies: Frozen<List<Marked>>, filter: Filter) -> Roster {
  claim identical(result.replies, replies) and identical(result.bank, bank)
  claim is_list_of(result.rows.value, replies.value, filter)

  pupils = all_pupils(bank.value, replies.value)
  rows = rows_for(pupils, replies.value, filter)
  Roster { bank, replies, pupils: Frozen.of(pupils), rows: Frozen.of(rows) }
}

pub fn Roster.open_selected(edit self) {
  claim identical(self, Roster { ..old self, profile: @profile })
  claim @profile is some(profile)
    and identical(profile.pupil, @rows[@selected].pupil)
    and profile.chosen.value == @rows[@selected].chosen
    and identical(profile.replies, @replies)
    and identical(profile.bank, @bank)
    and shows_likeliest(profile)

  row = @rows[@selected]
  @profile = Profile(@bank, @replies, row.pupil, Frozen.of(row.chosen))
}

// The tutor's pupil stays selected, and stays open, if they have any replies left.
pub fn Roster.narrow(edit self, filter: Filter) {
  claim identical(@replies, old @replies) and is_list_of(@rows.value, @replies.value, filter)

  before = @rows.get(@selected)?.pupil.sender
  @rows = Frozen.of(rows_for(@pupils.value, @replies.value, filter))
  kept = @rows.find_where(row => row.pupil.sender == before)
  @selected = kept else 0
  @saved = none
  if @profile is not none and kept is not none { @open_selected() } else { @profile = none }
}

// The questions to ask, in the order of the rows.
pub fn Roster.follow_ups(self) -> List<FollowUp> {
  claim every each in result {
    any row in @rows.value {
      identical(row.pupil, each.pupil) and any at in row.chosen {
        at < @replies.size
          and is_worth_asking(each.to_ask, @bank.value, row.pupil.value, @replies[at])
      }
    }
  }

  // A pupil is never asked a sum that they've tried, under any id.
  claim every each in result {
    every marked in @replies.value {
      if marked.reply.sender == each.pupil.sender and marked.outcome is :diagnosed(tried) {
        @bank.entries.value_at(each.to_ask).content != :workable(tried.sum)
      }
    }
  }

  var adviser = Adviser(@bank), found = List<FollowUp>()
  for row in @rows.value {
    for to_ask in adviser.questions_for(row.pupil.value, row.chosen, @replies.value) {
      found.push(FollowUp { pupil: row.pupil, to_ask })
    }
  }

  found
}

fn all_pupils(bank: Bank, replies: [Marked]) -> List<Frozen<Pupil>> {
  claim is_everyone(result, replies)

  var pupils = Register(bank, replies).everyone()
  classes = ranks(pupils.map(pupil => pupil.sender.class[..]))
  names = ranks(pupils.map(pupil => pupil.sender.name[..]))
  pupils.sort_by(pupil => (classes[pupil.sender.class], names[pupil.sender.name]))
  pupils
}

fn rows_for(pupils: [Frozen<Pupil>], replies: [Marked], filter: Filter) -> List<Row> {
  proved require is_everyone(pupils, replies)
  claim is_list_of(result, replies, filter)
  claim every row in result { is_up_to_date(row.pupil.value, replies) }

  var rows = pupils.filter_map(pupil => row_for(pupil, replies, filter))
  rows.sort_by(row => -row.wrong)
  rows
}

fn row_for(pupil: Frozen<Pupil>, replies: [Marked], filter: Filter) -> Row? {
  chosen = pupil.sent.filter(at => filter.allows(replies[at]))
  if chosen.is_empty() { return none }
  Row {
    pupil,
    right: chosen.count(at => replies[at].outcome is :diagnosed(found) and found.is_right),
    wrong: chosen.count(at => replies[at].outcome is :diagnosed(found) and not found.is_right),
    undecided: chosen.count(at => pupil.is_undecided(replies[at].slips())),
    main_slips: main_slips(pupil.value, chosen, replies),
    chosen,
  }
}

// The slips that are likeliest on the most questions.
fn main_slips(pupil: Pupil, chosen: [Size], replies: [Marked]) -> List<Slip> {
  var question_ids = Map<Slip, Set<Str>>()
  for at in chosen {
    slip = pupil.likeliest(replies[at].slips()) else continue
    question_ids.get_or_insert(slip, Set()).add(replies[at].reply.question_id)
  }

  most = question_ids.map((_, ids) => ids.size).max() else return []
  question_ids.keys().filter(slip => question_ids[slip].size == most).sorted_by(slip => slip.title)
}
