// Last tries: finds the tries that a later one replaces, and proves what l then leaves.
import ./app { App }
import ./grouping { is_in_topic_and_class, is_under, is_wanted }
import ./marking { Marked }
import ./reply { Sender }

// Both are answers that one named pupil gave to one question.
spec fn are_tries_at_one_question(one: Marked, other: Marked) -> Bool {
  one.outcome is :diagnosed(_)
    and other.outcome is :diagnosed(_)
    and one.reply.sender.name.size > 0
    and one.reply.sender == other.reply.sender
    and one.reply.question_id == other.reply.question_id
}

// A reply is an earlier try just when another try at its question is further down the file.
pub spec fn has_earlier_tries_noted(replies: [Marked]) -> Bool {
  every at, marked in replies {
    marked.is_earlier_try
      == any later in at + 1..replies.size { are_tries_at_one_question(marked, replies[later]) }
  }
}

// So narrowing to a topic never parts a pupil's tries at a question.
pub spec fn has_one_topic_per_question(replies: [Marked]) -> Bool {
  every one in replies {
    every other in replies {
      if one.reply.question_id == other.reply.question_id { one.topic == other.topic }
    }
  }
}

pub fn note_earlier_tries(edit replies: List<Marked>) {
  claim has_earlier_tries_noted(replies)

  // Nothing else about them changes.
  claim replies.size == (old replies).size
  claim every at, marked in replies {
    marked == Marked { ..(old replies)[at], is_earlier_try: marked.is_earlier_try }
  }

  for at, is_earlier in find_earlier_tries(replies) { replies[at].is_earlier_try = is_earlier }
}

// For each reply, whether it's an earlier try.
fn find_earlier_tries(replies: [Marked]) -> List<Bool> {
  claim result.size == replies.size
  claim every at, marked in replies {
    result[at]
      == any later in at + 1..replies.size { are_tries_at_one_question(marked, replies[later]) }
  }

  var is_earlier = List.filled(replies.size, false), tried_later = Set<(read Sender, Str)>()
  for at, marked in reverse replies {
    invariant every key: (Sender, Text) {
      tried_later.has(key) == any later in at..replies.size {
        is_try(replies[later])
          and replies[later].reply.sender == key.0
          and replies[later].reply.question_id == key.1
      }
    }

    invariant every each in at..replies.size {
      is_earlier[each] == any later in each + 1..replies.size {
        are_tries_at_one_question(replies[each], replies[later])
      }
    }

    is_earlier[at] =
      is_try(marked) and not tried_later.add((marked.reply.sender, marked.reply.question_id))
  }

  is_earlier
}

// A reply with a blank name may be from anyone, and one that wasn't marked puts nothing right.
fn is_try(marked: Marked) -> Bool {
  not marked.reply.sender.name.is_empty() and marked.outcome is :diagnosed(_)
}

// With l on, just one of a named pupil's tries at a question is left, and it's their last. `at` is
// any of them.
pub proof fn leaves_just_the_last_try(app: App, at: Size) {
  require app.filter.last_tries, at < app.replies.size
  require app.replies[at].reply.sender.name.size > 0, app.replies[at].outcome is :diagnosed(_)
  require is_in_topic_and_class(app.filter, app.replies[at])
  claim any last in 0..app.replies.size {
    are_tries_at_one_question(app.replies[at], app.replies[last])
      and every other, marked in app.replies.value {
        if are_tries_at_one_question(app.replies[at], marked) {
          other <= last and is_wanted(app.filter, marked) == (other == last)
        }
      }
  }

  last = last_try(app.replies.value, at, app.replies.size)
  prove every other, marked in app.replies.value {
    if are_tries_at_one_question(app.replies[at], marked) {
      other <= last and marked.is_earlier_try == (other != last)
    }
  }
}

// Where the last of the tries at this reply's question is, among those before `end`.
spec fn last_try(replies: [Marked], at: Int, end: Int) -> Int {
  require 0 <= at < end <= replies.size
  claim at <= result < end
  claim result == at or are_tries_at_one_question(replies[at], replies[result])
  claim every later in result + 1..end {
    not are_tries_at_one_question(replies[at], replies[later])
  }

  if end - 1 == at or are_tries_at_one_question(replies[at], replies[end - 1]) { return end - 1 }
  last_try(replies, at, end - 1)
}

// A reply in the chosen topic and class is left out only while l is on, and only if it's a try. So
// switching l off brings them all back.
pub proof fn leaves_out_only_tries(app: App, at: Size) {
  require at < app.replies.size, is_in_topic_and_class(app.filter, app.replies[at])
  require not app.filter.last_tries
    or app.replies[at].reply.sender.name.size == 0
    or app.replies[at].outcome is not :diagnosed(_)
  claim is_wanted(app.filter, app.replies[at])
  claim any row in app.summaries.value { row.group.members.has(at) }

  prove is_under(grouping.a_heading_for(app.replies[at].outcome), app.replies[at].outcome)
}
