// The first screen's other list: every pupil, and how they did.
import extra/term_ui as ui
import extra/tui { Style }
import /src/roster { Roster, Row }
import /src/saving { Saved }
import /src/slip { Slip }
import ./look

pub fn show(edit roster: Roster) {
  rows = roster.rows
  ui.panel(rows.size.with_noun("pupil", "pupils"), height: :fill, padding: (1, 0), () => {
    if rows.is_empty() { return ui.text("There are no replies here.") }
    ui.with_size((width, _) => {
      roster.selected = ui.table_list(
        "pupils",
        columns(width),
        rows.size,
        roster.selected,
        (row, column) => { cell(rows[row], column) },
      )
    })

    ui.separator()
    ui.column(height: :fixed(3), () => in_full(rows[roster.selected]))
    if ui.is_pressed(:enter, help: "open") { roster.open_selected() }
  })

  if ui.is_pressed(:char('s'), help: "save") {
    roster.saved = saving.save(roster.follow_ups(), roster.bank.value)
  }

  if roster.saved is some(saved) { report(saved) }
}

fn report(saved: Saved) {
  match saved {
    :written(name, rows) =>
      ui.text("Saved {rows.with_noun("row", "rows")} to {name}.", style: look.right)
    :nothing_to_ask =>
      ui.text("There's nothing to ask, so no file was saved.", style: look.uncertain)
    :failed(why) => ui.text("Couldn't save {why}.", style: look.wrong)
    :left_unfinished(why) => ui.text(
      "Couldn't save {why}. Don't use that file, which couldn't be removed.",
      style: look.wrong,
    )
  }
}

// A long name or class is cut short, so that it can't crowd out the rest.
fn columns(width: Size) -> List<ui.TableColumn> {
  [
    ui.TableColumn { title: "Pupil", width: :at_most(width / 4) },
    ui.TableColumn { title: "Class", width: :at_most(width / 7) },
    ui.TableColumn { title: "Right", width: :fit, align: :right },
    ui.TableColumn { title: "Wrong", width: :fit, align: :right },
    ui.TableColumn { title: "Undecided", width: :fit, align: :right },
    ui.TableColumn { title: "Main slip", width: :fill },
  ]
}

fn cell(row: Row, column: Size) {
  match column {
    0 => ui.label(look.name_or_none(row.pupil.sender.name, "name"))
    1 => ui.label(look.name_or_none(row.pupil.sender.class, "class"))
    2 => ui.label(row.right.with_commas(), align: :right)
    3 => ui.label(row.wrong.with_commas(), align: :right)
    4 => ui.label(
      row.undecided.with_commas(),
      style: if row.undecided > 0 { look.uncertain } else { Style {} },
      align: :right,
    )
    else => main_slip(row.main_slips)
  }
}

// If there isn't room for both, the title is cut short and the count is kept.
fn main_slip(tied: [Slip]) {
  first = tied.first() else return ui.label("")
  if tied.size == 1 { return ui.label(first.title) }

  more = " +{tied.size - 1}"
  ui.with_size((width, _) => ui.row(() => {
    ui.label(first.title, width: :at_most(max(width - more.size, 0)))
    ui.label(more)
  }))
}

fn in_full(row: Row) {
  ui.text(look.sender(row.pupil.sender), style: look.heading)
  if not row.main_slips.is_empty() {
    ui.text("Main slip: {row.main_slips.map(slip => slip.title).join(" · ")}")
  }
}
