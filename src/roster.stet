// The list of pupils: a row for each who has a reply in the chosen topic and class.
import ./bank { Bank }
import ./follow_up { Adviser, FollowUp }
import ./grouping { Filter }
import ./marking { Marked }
import ./names { ranks }
import ./profile { Profile }
import ./pupil { Pupil, sent_by_pupil }
import ./saving { Saved }
import ./slip { Slip }
import ./weighing { RightAnswers }

// `chosen` has the pupil's replies in the chosen topic and class, and the rest is about just those.
// `main_slips` is in alphabetical order, and has several if they tie.
pub data Row {
  pupil: Frozen<Pupil>,
  chosen: List<Size>,
  right: Size,
  wrong: Size,
  undecided: Size,
  main_slips: List<Slip>,
}

pub type Roster {
  pub readonly bank: Frozen<Bank>,
  pub readonly replies: Frozen<List<Marked>>,
  // Every pupil, whatever the filter, by class and then by name.
  pupils: Frozen<List<Frozen<Pupil>>>,
  pub readonly rows: Frozen<List<Row>>,
  pub selected: Size = 0,
  pub profile: Profile? = none,
  // How the last try at saving these rows' questions ended.
  pub saved: Saved? = none,
}

pub fn Roster.new(bank: Frozen<Bank>, replies: Frozen<List<Marked>>, filter: Filter) -> Roster {
  pupils = all_pupils(bank.value, replies.value)
  rows = rows_for(pupils, replies.value, filter)
  Roster { bank, replies, pupils: Frozen.of(pupils), rows: Frozen.of(rows) }
}

pub fn Roster.open_selected(edit self) {
  row = @rows[@selected]
  @profile = Profile(@bank, @replies, row.pupil, Frozen.of(row.chosen))
}

// The tutor's pupil stays selected, and stays open, if they have any replies left.
pub fn Roster.narrow(edit self, filter: Filter) {
  before = @rows.get(@selected)?.pupil
  @rows = Frozen.of(rows_for(@pupils.value, @replies.value, filter))
  kept = @rows.find_where(
    row => before is some(pupil) and row.pupil.name == pupil.name and row.pupil.class == pupil.class
  )
  @selected = kept else 0
  @saved = none
  if @profile is not none and kept is not none { @open_selected() } else { @profile = none }
}

// The questions to ask, in the order of the rows.
pub fn Roster.follow_ups(self) -> List<FollowUp> {
  var adviser = Adviser(@bank), found = List<FollowUp>()
  for row in @rows.value {
    for question in adviser.questions_for(row.pupil.value, row.chosen, @replies.value) {
      found.push(FollowUp { pupil: row.pupil, question })
    }
  }

  found
}

fn all_pupils(bank: Bank, replies: [Marked]) -> List<Frozen<Pupil>> {
  right_answers = RightAnswers(bank)
  var pupils = sent_by_pupil(replies)
    .map((sender, sent) => Frozen.of(Pupil(sender, sent, replies, right_answers)))
  classes = ranks(pupils.map(pupil => pupil.class[..]))
  names = ranks(pupils.map(pupil => pupil.name[..]))
  pupils.sort_by(pupil => (classes[pupil.class], names[pupil.name]))
  pupils
}

fn rows_for(pupils: [Frozen<Pupil>], replies: [Marked], filter: Filter) -> List<Row> {
  var rows = pupils.filter_map(pupil => row_for(pupil, replies, filter))
  rows.sort_by(row => -row.wrong)
  rows
}

fn row_for(pupil: Frozen<Pupil>, replies: [Marked], filter: Filter) -> Row? {
  chosen = pupil.sent.filter(at => filter.allows(replies[at]))
  if chosen.is_empty() { return none }
  Row {
    pupil,
    right: chosen.count(at => replies[at].outcome is :diagnosed(found) and found.is_right),
    wrong: chosen.count(at => replies[at].outcome is :diagnosed(found) and not found.is_right),
    undecided: chosen.count(at => pupil.is_undecided(replies[at].slips())),
    main_slips: main_slips(pupil.value, chosen, replies),
    chosen,
  }
}

// The slips that are likeliest on the most questions.
fn main_slips(pupil: Pupil, chosen: [Size], replies: [Marked]) -> List<Slip> {
  var questions = Map<Slip, Set<Str>>()
  for at in chosen {
    slip = pupil.likeliest(replies[at].slips()) else continue
    questions.get_or_insert(slip, Set()).add(replies[at].reply.question)
  }

  most = questions.map((_, ids) => ids.size).max() else return []
  questions.keys().filter(slip => questions[slip].size == most).sorted_by(slip => slip.title)
}
