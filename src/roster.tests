import ./fixtures { rival_questions, sent_by }
import ./pupil_model { Inbox, Texter, is_same_sum, question_rows, receive, reply_rows }

fn roster_of(rows: Str, filter: Filter = Filter {}, questions: Str = rival_questions) -> Roster {
  (bank, replies) = fixtures.load(questions, rows)
  Roster(Frozen.of(bank), Frozen.of(replies), filter)
}

fn listed(roster: Roster) -> List<Text> {
  roster.rows.map(row => "{row.pupil.sender.name}/{row.pupil.sender.class}")
}

test "classes and names are sorted with their numbers in order, and in any case" {
  senders = ["P 10,G 4", "amina,G 10", "p 9,G 4", "Baraka,G 10", ",G 4"]
  expect listed(roster_of(senders.map(sender => "{sender},A1,85").join("\n")))
    == ["/G 4", "p 9/G 4", "P 10/G 4", "amina/G 10", "Baraka/G 10"]
}

test "a class is listed together, whatever its capitals" {
  expect listed(roster_of("C,4a,A1,85\nB,4A,A1,85\nA,4a,A1,85")) == ["A/4a", "B/4a", "C/4a"]
}

test "the main slip goes by questions, and not by replies" {
  expect roster_of(sent_by("Amina", "A1,75 A1,75 A1,75 S3,26 S1,28")).rows[0].main_slips
    == [:smaller_from_larger]
}

test "a reply that wasn't marked is neither right nor wrong" {
  row = roster_of(sent_by("Amina", "A1,hello Z9,5")).rows[0]
  expect (row.chosen.size, row.right, row.wrong, row.undecided) == (2, 0, 0, 0)
}

test "an answer is undecided if no slip is in the running" {
  roster = roster_of(fixtures.circle_replies, Filter {}, fixtures.circle_questions)
  expect not roster.rows[0].pupil.is_undecided(roster.replies[1].slips())
  expect roster.rows[0].undecided == 1
}

test "narrowing keeps a pupil selected, unless they have no replies left" {
  var roster = roster_of(fixtures.two_grades)
  roster.selected = 3
  roster.narrow(Filter { topic: "Addition" })
  expect listed(roster)[roster.selected] == "Baraka/Grade 4"
  roster.narrow(Filter { topic: "Subtraction" })
  expect roster.selected == 0 and listed(roster) == ["Zawadi/Grade 10", "Otieno/Grade 4"]
}

test "the rows are those of the plain model" (
  inbox: Inbox,
  by_topic: Bool,
  by_class: Bool,
  last_tries: Bool,
) {
  all = receive(inbox)
  filter = pupil_model.filter_for(all[0], by_topic, by_class, last_tries)
  rows = roster_of(reply_rows(all), filter, question_rows()).rows.map(row => pupil_model.Line {
    sender: Texter.all.first_where(
      each => each.pupil == row.pupil.sender.name and each.class == row.pupil.sender.class
    ) else panic("only they sent replies"),
    counts: (row.right, row.wrong, row.undecided),
    main_slips: row.main_slips,
  })

  expect rows == pupil_model.lines(all, filter)
}

test "the questions to ask are those of the plain model" (
  inbox: Inbox,
  by_topic: Bool,
  by_class: Bool,
  last_tries: Bool,
) {
  all = receive(inbox)
  filter = pupil_model.filter_for(all[0], by_topic, by_class, last_tries)
  expected = pupil_model.lines(all, filter).flat_map(line => {
    asked =
      pupil_model.chosen(all, line.sender, filter).filter_map(sent => pupil_model.to_ask(all, sent))
    pupil_model.Asked.all
      .filter(each => asked.has(each))
      .filter(each => not asked.any(other => Int(other) < Int(each) and is_same_sum(other, each)))
      .map(each => "{line.sender.pupil}/{line.sender.class}/{Int(each)}")
  })

  follow_ups = roster_of(reply_rows(all), filter, question_rows()).follow_ups()
  expect follow_ups.map(each => "{each.pupil.sender.name}/{each.pupil.sender.class}/{each.to_ask}")
    == expected
}

test "a pupil's questions are in the bank's order, and not their replies'" {
  expect roster_of(sent_by("Amina", "P1,3.12 S1,28")).follow_ups().map(each => each.to_ask)
    == [3, 6]
}

test "the same slips on two topics get a question from each" {
  questions = "S1,One,50 - 38\nS2,Two,60 - 38\nS3,One,52 - 38\nS4,Two,62 - 38"
  roster = roster_of(sent_by("Amina", "S1,28 S2,38"), Filter {}, questions)
  expect roster.follow_ups().map(each => each.to_ask) == [2, 3]
}

test "an earlier try that's left out is still weighed" {
  row = roster_of(sent_by("Amina", "S1,28 S4,538 S4,462"), Filter { last_tries: true }).rows[0]
  expect row.chosen == [0, 2] and (row.right, row.wrong, row.undecided) == (1, 1, 0)
  expect row.main_slips == [:smaller_from_larger]
}
