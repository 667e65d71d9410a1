// The first screen: every slip that was found, and how common it is.
import extra/term_ui as ui
import extra/tui { Style }
import /src/app { App, Summary, Totals }
import /src/grouping { Heading }
import ./look

const bar_width = 10

const columns = [
  ui.TableColumn { title: "Slip", width: :fill },
  ui.TableColumn { title: "Replies", width: :fixed(7), align: :right },
  ui.TableColumn { title: "Pupils", width: :fixed(6), align: :right },
  ui.TableColumn { title: "Shared", width: :fixed(6), align: :right },
  ui.TableColumn { title: "", width: :fixed(bar_width) },
]

pub fn show(edit app: App) {
  summaries = app.summaries
  ui.panel(title(app.totals), height: :fill, padding: (1, 0), () => {
    commonest = summaries.first() else return ui.text("There are no replies here.")
    app.selected = ui.table_list("slips", columns, summaries.size, app.selected, (row, column) => {
      cell(summaries[row], column, commonest.group.members.size)
    })

    ui.separator()
    ui.column(height: :fixed(3), () => explain(summaries[app.selected]))
    if ui.is_pressed(:enter, help: "open") { app.open_selected() }
  })
}

fn title(totals: Totals) -> Text {
  replies = totals.replies.with_noun("reply", "replies")
  "{replies}, {totals.explained.with_commas()} explained by a slip"
}

fn cell(summary: Summary, column: Size, most_replies: Size) {
  (heading, replies) = (summary.group.heading, summary.group.members.size)
  match column {
    0 => ui.label(look.title(heading), style: style_of(heading))
    1 => ui.label(replies.with_commas(), align: :right)
    2 => ui.label(summary.pupils.with_commas(), align: :right)
    3 if summary.shared > 0 =>
      ui.label(summary.shared.with_commas(), style: look.uncertain, align: :right)
    4 if heading is :slip(_) =>
      ui.label("■".repeat((replies * bar_width).ceil_div(most_replies)), style: look.wrong)
    else => ui.label("")
  }
}

fn style_of(heading: Heading) -> Style {
  match heading {
    :slip(_) => Style {}
    :unexplained => look.uncertain
    :unreadable | :set_aside => look.muted
    :right => look.right
  }
}

fn explain(summary: Summary) {
  ui.text(look.description(summary.group.heading))
  if summary.shared > 0 {
    ui.label(
      "Shared: another slip also fits {summary.shared.with_commas()} of these replies.",
      style: look.uncertain,
    )
  }
}
