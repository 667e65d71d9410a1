// The dialog that narrows the replies to a topic or a class.
import extra/term_ui as ui
import /src/app { App, Picker }
import ./look

const max_rows = 12

pub fn show(edit app: App, picker: Picker) {
  ui.dialog("picker", "Choose a {picker.facet.name}", () => {
    choices = app.choices(picker.facet)
    height: ui.Length = :fixed(min(choices.size, max_rows))
    selected = ui.list("choices", choices.size, picker.selected, height: height, at => {
      ui.label(look.choice(picker.facet, choices[at]))
    })

    app.picker = Picker { ..picker, selected }

    if ui.is_pressed(:enter, help: "choose") { app.narrow(picker.facet, choices[selected]) }
    if ui.is_pressed(:escape, help: "cancel") { app.picker = none }
  })
}
