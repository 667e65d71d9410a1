import ./fixtures { marked_replies }

fn grouped(filter: Filter) -> List<(Heading, List<Size>)> {
  group(marked_replies(), filter).map(each => (each.heading, each.members))
}

test "the commonest slip is first, and a reply is under each slip that fits it" {
  expect grouped(Filter {}) == [
    (:slip(:smaller_from_larger), [0, 1, 2]),
    (:slip(:zero_minus_digit), [0, 1]),
    (:slip(:forgets_carry), [3]),
    (:slip(:adds_bottoms), [7]),
    (:unexplained, [5]),
    (:unreadable, [6]),
    (:set_aside, [8, 9]),
    (:right, [4]),
  ]
}

test "narrowing by topic and class together" {
  expect grouped(Filter { topic: "Addition", class: "4 East" })
    == [(:slip(:forgets_carry), [3]), (:right, [4])]
  expect grouped(Filter { topic: "Fractions", class: "4 East" }).is_empty()
  expect group([], Filter {}).is_empty()
}

test "last tries leaves out the earlier ones, within a topic and a class too" {
  rows = fixtures.sent_by("Amina", "A1,75 S3,24 A1,85") + "Amina,4 West,A1,75"
  (_, replies) = fixtures.load(fixtures.questions, rows)
  expect group(replies, Filter { last_tries: true }).map(each => each.members) == [[3], [1], [2]]
  expect group(replies, Filter { topic: "Addition", class: "4 East", last_tries: true })
    == [Group { heading: :right, members: [2] }]
}

test "one answer is one case, however it was worded" {
  replies = marked_replies()
  expect group(replies, Filter {})[0].cases(replies) == [[0, 1], [2]]
}

test "a group's cases have each of its replies once" {
  replies = marked_replies()
  for each in group(replies, Filter {}) {
    expect each.cases(replies).flat_map(case => case).sorted() == each.members
  }
}

test "a pupil is a name in a class" { expect count_pupils(marked_replies(), [0, 2, 3]) == 2 }
