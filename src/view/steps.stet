// Two workings side by side, a step to a row.
import extra/term_ui as ui
import extra/tui { Style }
import /src/working { Working }
import ./look

// `ending` is the last line, which gives the answer.
pub data Side { title: Text, working: Working, ending: Text, style: Style }

pub fn side_by_side(left: Side, right: Side) {
  in_two_columns(left, right, side => line("", side.title, Style { ..side.style, bold: true }))
  for at in 0..max(left.working.steps.size, right.working.steps.size) {
    in_two_columns(left, right, side => {
      step = side.working.steps.get(at) else return ui.spacer()

      // The cross shows a mistake even where there's no color.
      if step.is_mistake { line("✗", step.text, look.wrong) } else { line("", step.text, Style {}) }
    })
  }

  in_two_columns(left, right, side => line("→", side.ending, Style { ..side.style, bold: true }))
}

fn in_two_columns(left: Side, right: Side, draw: fn(Side)) {
  ui.row(height: :fit, gap: 1, () => {
    ui.row(width: :fill, () => draw(left))
    ui.separator()
    ui.row(width: :fill, () => draw(right))
  })
}

fn line(mark: Str, text: Str, style: Style) {
  ui.label(mark, style: style, width: :fixed(2))
  ui.text(text, style: style, width: :fill)
}
