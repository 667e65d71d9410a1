import ./fixtures { app_with }
import ./pupil_model

// Each question that an opened slip suggests, and that s would save.
fn all_advice(rows: Str, last_tries: Bool) -> List<Text> {
  var app = app_with(pupil_model.question_rows(), rows), advice = List<Text>()
  if last_tries { app.switch_tries() }
  for row in 0..app.summaries.count(summary => summary.group.heading is :slip(_)) {
    app.selected = row
    app.open_selected()
    var review = app.review.take() else panic("it was opened")
    for case in 0..review.cases.size {
      review.select(case)
      advice.push("{review.rivals.map(rival => rival.suggestion?.entry.id else "nothing")}")
    }
  }

  app.switch_list()
  roster = app.roster else panic("it was switched to")
  advice + roster.follow_ups()
    .map(each => "{each.pupil.sender.name}/{each.pupil.sender.class}: {each.to_ask}")
}

test "messages with no answer change nothing that's suggested or asked" (
  inbox: pupil_model.Inbox,
  last_tries: Bool,
) {
  // Everyone sends one to every question, before their answers and after.
  chatter = pupil_model.Texter.all.flat_map(
    sender => pupil_model.Asked.all.map(asked => pupil_model.Texted {
      sender,
      asked,
      says: :no_answer,
    })
  )
  expect all_advice(
    pupil_model.reply_rows(pupil_model.receive(chatter + inbox + chatter)),
    last_tries,
  ) == all_advice(pupil_model.reply_rows(pupil_model.receive(inbox)), last_tries)
}
