// What the tutor is looking at. This module knows nothing about the screen.
import ./bank { Bank }
import ./grouping { Filter, Group, Heading, count_pupils, is_under, is_wanted, senders }
import ./marking { Marked }
import ./names { distinct_names }
import ./review { Review, is_review_of }
import ./roster { Roster, is_list_of }
import ./tries { has_earlier_tries_noted, has_one_topic_per_question }

// `shared` counts the replies that another slip fits too.
pub data Summary { group: Group, pupils: Size, shared: Size }

// A reply that several slips fit is counted once here, though it's in several rows.
pub data Totals { replies: Size, explained: Size }

pub type Facet = topic | class

pub data Picker { facet: Facet, selected: Size }

// The state is copied at each key, so the large parts are frozen.
pub type App {
  bank: Frozen<Bank>,
  pub readonly replies: Frozen<List<Marked>>,
  topics: Frozen<List<Text>>,
  classes: Frozen<List<Text>>,
  pub readonly filter: Filter = Filter {},
  pub readonly summaries: Frozen<List<Summary>>,
  pub readonly totals: Totals,
  pub selected: Size = 0,
  pub review: Review? = none,
  // The list of pupils, while it's shown in place of the slips.
  pub roster: Roster? = none,
  pub picker: Picker? = none,
}
  claim has_earlier_tries_noted(@replies.value) and has_one_topic_per_question(@replies.value)
  claim is_overview(@summaries.value, @replies.value, @filter)
  claim @totals.replies == @replies.value.count(marked => is_wanted(@filter, marked))
  claim @totals.explained == @replies.value.count(
    marked => is_wanted(@filter, marked)
      and marked.outcome is :diagnosed(found)
      and found.slips.size > 0
  )

  // Whatever a reply's topic and class are, the tutor can choose them.
  claim every marked in @replies.value {
    @topics.has(marked.topic) and @classes.has(marked.reply.sender.class)
  }

// Each heading has one row, with just those of its replies that the filter allows, counted once.
spec fn is_overview(rows: [Summary], replies: [Marked], filter: Filter) -> Bool {
  rows.all_distinct(row => row.group.heading)
    and (every row in rows { is_row(row, replies, filter) })
    and every heading: Heading {
      every at, marked in replies {
        if is_wanted(filter, marked) and is_under(heading, marked.outcome) {
          any row in rows { row.group.heading == heading and row.group.members.has(at) }
        }
      }
    }
}

spec fn is_row(row: Summary, replies: [Marked], filter: Filter) -> Bool {
  Group { heading, members } = row.group
  members.size > 0
    and (every at in members {
      at < replies.size
        and is_wanted(filter, replies[at])
        and is_under(heading, replies[at].outcome)
    })
    and members.size
      == replies.count(marked => is_wanted(filter, marked) and is_under(heading, marked.outcome))
    and row.pupils == senders(replies, members)
    and row.shared == members.count(
      at => at < replies.size and replies[at].outcome is :diagnosed(found) and found.slips.size > 1
    )
}

// If a review is open, it's of the selected row, as the filter now has it.
spec fn reviews_selected_row(app: App) -> Bool {
  review = app.review else return true
  app.summaries.get(app.selected) is some(row)
    and is_review_of(review, row.group)
    and identical(review.replies, app.replies)
    and identical(review.bank, app.bank)
}

spec fn lists_chosen_pupils(app: App) -> Bool {
  roster = app.roster else return true
  is_list_of(roster.rows.value, roster.replies.value, app.filter)
}

pub fn App.new(take bank: Bank, take replies: List<Marked>) -> App {
  proved require has_earlier_tries_noted(replies) and has_one_topic_per_question(replies)
  claim result.replies.value == old replies and result.filter == Filter {} and result.review is none

  App {
    topics: Frozen.of(distinct_names(replies.map(marked => marked.topic[..]))),
    classes: Frozen.of(distinct_names(replies.map(marked => marked.reply.sender.class[..]))),
    summaries: Frozen.of(summarize(replies, Filter {})),
    totals: add_up(replies, Filter {}),
    bank: Frozen.of(bank),
    replies: Frozen.of(replies),
  }
}

pub fn App.open_selected(edit self) {
  claim @review is not none and reviews_selected_row(self)
  claim identical(self, App { ..old self, review: @review })

  @review = Review(@summaries[@selected].group, @bank, @replies)
}

// Pupils are weighed here and not as the files load, so that the program starts quickly.
pub fn App.switch_list(edit self) {
  claim lists_chosen_pupils(self) and identical(self, App { ..old self, roster: @roster })
  claim if @roster is some(roster) {
    identical(roster.replies, @replies) and identical(roster.bank, @bank)
  }

  @roster = if @roster is none { Roster(@bank, @replies, @filter) } else { none }
}

// The first choice is none, which means all of them.
pub fn App.choices(self, facet: Facet) -> List<Text?> {
  claim result.has(none)
  claim every marked in @replies.value {
    result.has(if facet is :topic { marked.topic } else { marked.reply.sender.class })
  }

  var choices: List<Text?> = [none]
  for name in (if facet is :topic { @topics } else { @classes }).value { choices.push(name) }
  choices
}

pub fn App.open_picker(edit self, facet: Facet) {
  current = if facet is :topic { @filter.topic } else { @filter.class }
  selected = @choices(facet).find(current) else panic("the filter was one of the choices")
  @picker = Picker { facet, selected }
}

pub fn App.narrow(edit self, facet: Facet, choice: Text?) {
  claim @filter.topic == if facet is :topic { choice } else { old @filter.topic }
  claim @filter.class == if facet is :class { choice } else { old @filter.class }
  claim @filter.last_tries == old @filter.last_tries
  claim identical(@replies, old @replies) and reviews_selected_row(self)
  claim lists_chosen_pupils(self)

  @picker = none
  @set_filter(match facet {
    :topic => Filter { ..@filter, topic: choice }
    :class => Filter { ..@filter, class: choice }
  })
}

// Switches between all replies and last tries.
pub fn App.switch_tries(edit self) {
  claim @filter == Filter { ..old @filter, last_tries: not old @filter.last_tries }
  claim identical(@replies, old @replies) and reviews_selected_row(self)
  claim lists_chosen_pupils(self)

  @set_filter(Filter { ..@filter, last_tries: not @filter.last_tries })
}

// The tutor's slip stays selected, and stays open, if it has any replies left.
fn App.set_filter(edit self, take filter: Filter) {
  claim @filter == old filter
  claim identical(@replies, old @replies) and reviews_selected_row(self)
  claim lists_chosen_pupils(self)

  heading = @summaries.get(@selected)?.group.heading
  @filter = filter
  @summaries = Frozen.of(summarize(@replies.value, @filter))
  @totals = add_up(@replies.value, @filter)
  kept = @summaries.find_where(summary => summary.group.heading == heading)
  @selected = kept else 0
  if @review is not none and kept is not none { @open_selected() } else { @review = none }
  if edit @roster is some(roster) { roster.narrow(@filter) }
}

fn summarize(replies: [Marked], filter: Filter) -> List<Summary> {
  claim is_overview(result, replies, filter)

  grouping.group(replies, filter).map(group => Summary {
    group,
    pupils: count_pupils(replies, group.members),
    shared: group.members.count(at => replies[at].slips().size > 1),
  })
}

fn add_up(replies: [Marked], filter: Filter) -> Totals {
  Totals {
    replies: replies.count(marked => filter.allows(marked)),
    explained: replies.count(marked => not marked.slips().is_empty() and filter.allows(marked)),
  }
}
