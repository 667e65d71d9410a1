// What the tutor is looking at. This module knows nothing about the screen.
import ./bank { Bank }
import ./grouping { Filter, Group, count_pupils }
import ./marking { Marked }

// `shared` counts the replies that another slip fits too.
pub data Summary { group: Group, pupils: Size, shared: Size }

// The state is copied at each key, so the large parts are frozen.
pub type App {
  pub readonly bank: Frozen<Bank>,
  pub readonly replies: Frozen<List<Marked>>,
  pub readonly filter: Filter = Filter {},
  pub readonly summaries: Frozen<List<Summary>>,
  pub selected: Size = 0,
}

pub fn App.new(take bank: Bank, take replies: List<Marked>) -> App {
  summaries = summarize(replies, Filter {})
  App { bank: Frozen.of(bank), replies: Frozen.of(replies), summaries: Frozen.of(summaries) }
}

fn summarize(replies: [Marked], filter: Filter) -> List<Summary> {
  grouping.group(replies, filter).map(group => Summary {
    group,
    pupils: count_pupils(replies, group.members),
    shared: group.members.count(at => replies[at].slips().size > 1),
  })
}
