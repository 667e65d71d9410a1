// Takes a tutor through every group, answer and slip, and compares each screen with a plain list of
// replies. It has fewer questions and answers than pupil_model, so that replies often share a line.
import system { FakeDisk }
import /src/app { App }
import /src/fixtures { app_with }
import /src/grouping { Heading }
import /src/methods { carry_out, correct_working }
import /src/slip { Slip }
import /src/slip_model
import /src/sum { Sum }
import /src/working { Working }
import ./look
import ./screens { choose, down, home, right, row_of, whole_screen }

with Fs, Disk, FileInfo, FileControl = FakeDisk.new()

table TourQuestion | topic: Str | text: Str {
  first            | "Take"     | "50 - 35"
  second           | "Take"     | "50 - 25"
  third            | "Add"      | "17 + 8"
}

// These are right, unexplained, or fit up to three slips, depending on the question.
table TourAnswer | number: Int {
  fifteen        | 15
  twenty_five    | 25
  thirty_five    | 35
}

type Class = east | west
type Name = amina | baraka
data TourReply { pupil: Name, class: Class, asked: TourQuestion, sent: TourAnswer, is_worded: Bool }
type TourReplies = List<TourReply> where 1 <= it.size <= 8

fn TourReply.message(self) -> Text { "{if @is_worded { "Ans." } else { "" }}{@sent.number}" }

fn TourReply.sum(self) -> Sum {
  Sum.read(@asked.text) catch _ { panic("it's a sum") }
}

fn TourReply.is_right(self) -> Bool {
  @sent.number == if @asked is :first { 15 } else { 25 }
}

fn TourReply.slips(self) -> List<Slip> {
  sum = @sum()
  Slip.all.filter(
    slip => not @is_right()
      and slip_model.answer(slip, sum.operation, sum.operands) is some((top, bottom))
      and top == @sent.number * bottom
  )
}

fn TourReply.headings(self) -> List<Heading> {
  if @is_right() { return [:right] }
  if @slips().is_empty() { [:unexplained] } else { @slips().map(slip => Heading.slip(slip)) }
}

// Whether l is pressed before narrowing, and after it.
table TriesKey | before: Str | after: Str | ends_on: Bool {
  unused       | ""          | ""         | false
  first        | "l"         | ""         | true
  last         | ""          | "l"        | true
  twice        | "l"         | "l"        | false
}

// Every one of these replies is a try.
fn last_tries(replies: [TourReply]) -> List<TourReply> {
  Map.of(replies, each => ((each.pupil, each.class, each.asked), each)).values()
}

test "the tutor is shown each reply under every slip that fits it, with that slip's working" (
  replies: TourReplies,
  narrows_to: (Bool, Bool),
  tries_key: TriesKey,
) {
  rows = TourQuestion.all.map(asked => "{asked.name},{asked.topic},{asked.text}")
  app = app_with(
    rows.join("\n"),
    replies
      .map(each => "{each.pupil.name},{each.class.name},{each.asked.name},{each.message()}")
      .join("\n"),
  )

  // The topic and the class that are chosen are those of the first reply.
  (by_topic, by_class) = narrows_to
  var keys: Text = tries_key.before
  if by_topic { keys += choose("t", replies.map(each => each.asked.topic)) }
  if by_class { keys += choose("c", replies.map(each => each.class.name)) }
  keys += tries_key.after
  wanted = (if tries_key.ends_on { last_tries(replies) } else { replies }).filter(
    each => (not by_topic or each.asked.topic == replies[0].asked.topic)
      and (not by_class or each.class == replies[0].class)
  )

  overview = whole_screen(keys, app)
  explained = wanted.count(each => not each.slips().is_empty())
  expect overview.contains(" {wanted.size.with_noun("reply", "replies")}, {explained} explained")

  for heading in Set.of(wanted.flat_map(each => each.headings())) {
    members = wanted.filter(each => each.headings().has(heading))
    pupils = Set.of(members.map(each => (each.class, each.pupil))).size
    shared = members.count(each => each.slips().size > 1)
    counts = "{members.size} {pupils}{if shared > 0 { " {shared}" } else { "" }}"
    row = row_of(overview, "{look.title(heading)} {counts} ")
    check_group(keys + home + down.repeat(row) + "\r", app, heading, members)
  }
}

fn check_group(keys: Str, app: App, heading: Heading, members: [TourReply]) {
  opened = whole_screen(keys, app)
  for _, case in members.group_by(each => (each.asked, each.sent)) {
    (asked, sent, slips) = (case[0].asked, case[0].sent.number, case[0].slips())
    fitting = if slips.is_empty() { "" } else { "{slips.size} " }
    at_case =
      keys + down.repeat(row_of(opened, "{asked.name} {asked.text} {sent} {case.size} {fitting}│"))

    senders = whole_screen(at_case + "p", app)
    for sender in case {
      line = "{sender.pupil.name} {sender.class.name} {sender.message()} "
      expect senders.count(line) == case.count(each => each == sender)
    }

    :slip(first) = heading else {
      expect not whole_screen(at_case, app).contains("✗")
      continue
    }

    for turn in 0..slips.size {
      slip = slips[((slips.find(first) else panic("it fits")) + turn) % slips.size]
      screen = whole_screen(at_case + right.repeat(turn), app)
      if slips.size > 1 {
        expect screen.contains("slips fit: {slips.map(each => each.title).join(" · ")} ")
      }

      expect screen.contains(side_by_side(slip, case[0].sum(), sent))
      expect screen.count("Ask ") + screen.count("No question in the bank") == slips.size - 1
    }
  }
}

fn side_by_side(slip: Slip, sum: Sum, sent: Int) -> Text {
  (left, correct) = (carry_out(slip, sum) else panic("it fits"), correct_working(sum))
  var rows: List<Text> = ["│ {slip.title} │ Correct working │"]
  for at in 0..max(left.steps.size, correct.steps.size) {
    rows.push("│ {step_cell(left, at)}│ {step_cell(correct, at)}│")
  }

  rows.push("│ → {sent} │ → {correct.answer.text} │")
  rows.join("\n")
}

fn step_cell(working: Working, at: Size) -> Text {
  step = working.steps.get(at) else return ""
  "{if step.is_mistake { "✗ " } else { "" }}{step.text} "
}
