// What the screen shows, and what each key does.
import extra/term_ui as ui
import extra/tui
import ./app { App }
import ./view/look
import ./view/opened
import ./view/opened_pupil
import ./view/overview
import ./view/picker
import ./view/pupil_list

// This runs again after every key, so the state may change only inside a handler.
pub fn show(edit app: App) {
  title_bar(app)
  if edit app.review is some(review) {
    ui.with_size((_, rows) => opened.show(edit review, rows))
    if ui.is_pressed(:escape, help: "back") { app.review = none }
  } else if edit app.roster is some(roster) {
    if edit roster.profile is some(profile) {
      ui.with_size((width, rows) => opened_pupil.show(edit profile, width, rows))
      if ui.is_pressed(:escape, help: "back") { roster.profile = none }
    } else {
      pupil_list.show(edit roster)
      if ui.is_pressed(:char('v'), help: "slips") { app.switch_list() }
    }
  } else {
    overview.show(edit app)
    if ui.is_pressed(:char('v'), help: "pupils") { app.switch_list() }
  }

  if ui.is_pressed(:char('t'), help: "topic") { app.open_picker(:topic) }
  if ui.is_pressed(:char('c'), help: "class") { app.open_picker(:class) }
  tries = if app.filter.last_tries { "all replies" } else { "last tries" }
  if ui.is_pressed(:char('l'), help: tries) { app.switch_tries() }
  if ui.is_pressed(:char('q'), help: "quit") { ui.quit() }
  ui.key_help()

  if app.picker is some(open) { picker.show(edit app, open) }
}

fn title_bar(app: App) {
  ui.row(gap: 2, padding: (1, 0), () => {
    ui.label("Why that wrong answer", style: look.heading)
    if app.filter.last_tries { ui.label("Last tries", style: look.advice) }
    (topic, class) = (look.choice(:topic, app.filter.topic), look.choice(:class, app.filter.class))
    ui.with_size(height: :fixed(1), (width, _) => {
      ui.label(both_within(topic, class, width), style: look.heading, align: :right)
    })
  })
}

// Each name may have half of the room, and any that the other leaves. On a screen of 80 columns,
// half is at least 20.
fn both_within(topic: Str, class: Str, width: Size) -> Text {
  // A tab's width would depend on where it fell.
  (left, right) = (topic.replace("\t", " "), class.replace("\t", " "))
  room = max(width - tui.display_width(" · "), 0)
  right_room = min(tui.display_width(right), max(room / 2, room - tui.display_width(left)))
  "{tui.truncate(left, room - right_room)} · {tui.truncate(right, right_room)}"
}
