// What the screen shows, and what each key does.
import extra/term_ui as ui
import ./app { App }
import ./view/look
import ./view/opened
import ./view/opened_pupil
import ./view/overview
import ./view/picker
import ./view/pupil_list

// This runs again after every key, so the state may change only inside a handler.
pub fn show(edit app: App) {
  title_bar(app)
  if edit app.review is some(review) {
    ui.with_size((_, rows) => opened.show(edit review, rows))
    if ui.is_pressed(:escape, help: "back") { app.review = none }
  } else if edit app.roster is some(roster) {
    if edit roster.profile is some(profile) {
      ui.with_size((width, rows) => opened_pupil.show(edit profile, width, rows))
      if ui.is_pressed(:escape, help: "back") { roster.profile = none }
    } else {
      pupil_list.show(edit roster)
      if ui.is_pressed(:char('v'), help: "slips") { app.switch_list() }
    }
  } else {
    overview.show(edit app)
    if ui.is_pressed(:char('v'), help: "pupils") { app.switch_list() }
  }

  if ui.is_pressed(:char('t'), help: "topic") { app.open_picker(:topic) }
  if ui.is_pressed(:char('c'), help: "class") { app.open_picker(:class) }
  tries = if app.filter.last_tries { "all replies" } else { "last tries" }
  if ui.is_pressed(:char('l'), help: tries) { app.switch_tries() }
  if ui.is_pressed(:char('q'), help: "quit") { ui.quit() }
  ui.key_help()

  if app.picker is some(open) { picker.show(edit app, open) }
}

fn title_bar(app: App) {
  ui.row(gap: 2, padding: (1, 0), () => {
    ui.label("Why that wrong answer", style: look.heading)
    if app.filter.last_tries { ui.label("Last tries", style: look.advice) }
    (topic, class) = (look.choice(:topic, app.filter.topic), look.choice(:class, app.filter.class))
    ui.label("{topic} · {class}", style: look.heading, align: :right, width: :fill)
  })
}
