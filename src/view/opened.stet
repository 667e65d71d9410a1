// An opened group: its cases above, and the selected one's working below.
import extra/term_ui as ui
import extra/tui { Style }
import /src/pupil { Verdict }
import /src/review { Popup, Review }
import ./look
import ./marked_reply
import ./rivals

const columns = [
  ui.TableColumn { title: "Id", width: :at_most(10) },
  ui.TableColumn { title: "Question", width: :fill },
  ui.TableColumn { title: "Answer", width: :fill },
  ui.TableColumn { title: "Replies", width: :fixed(7), align: :right },
  ui.TableColumn { title: "Slips that fit", width: :fixed(14), align: :right },
]

// `rows` is the height that there is for both parts.
pub fn show(edit review: Review, rows: Size) {
  ui.autofocus("cases")
  case_list(edit review, rows)

  example = review.example(review.selected)
  marked_reply.panel(example, review.bank.value, review.selected, () => {
    if example.slips().size > 1 {
      marked_reply.name_slips(example.slips(), review.shown)
      ui.separator()
    }

    marked_reply.explain(example, review.shown)
    rivals.summarize(review.rivals)
  })

  if not review.rivals.is_empty() {
    marked_reply.left_and_right(by => review.show_other_slip(by))
    if ui.is_pressed(:char('a'), help: "ask") { review.popup = :questions }
  }

  if ui.is_pressed(:char('p'), help: "pupils") { review.list_senders() }
  if review.popup is some(popup) { show_popup(edit review, popup, rows) }
  marked_reply.tab_between_panel_and("cases")
}

// It's no taller than what it covers, so the top line stays in sight.
fn show_popup(edit review: Review, popup: Popup, rows: Size) {
  title = match popup {
    :questions => "What to ask next"
    :senders | :weighed_senders(_) => "Who sent this answer"
  }

  ui.dialog("popup", title, width: :fill, height: :fixed(rows), () => {
    match popup {
      :questions => ui.scroll("questions", () => rivals.work_through(review.rivals))
      :senders => senders(review, verdicts: none)
      :weighed_senders(verdicts) => senders(review, verdicts.value[..])
    }

    if ui.is_pressed(:escape, help: "close") { review.popup = none }
  })
}

// Without verdicts, their column is left out.
fn senders(review: Review, verdicts: [Verdict]?) {
  case = review.cases[review.selected]
  ui.with_size((width, _) => {
    verdict_title: Str? = if verdicts is none { none } else { "Likeliest slip" }
    sender_row("Pupil", "Class", "Message", verdict_title, width, look.heading)
    ui.scroll_list("senders", case.size, at => {
      reply = review.replies[case[at]].reply
      verdict: Str? = if verdicts is some(all) { verdict_text(all[at]) } else { none }
      sender_row(reply.sender.name, reply.sender.class, reply.answer, verdict, width, Style {})
    })
  })
}

fn verdict_text(verdict: Verdict) -> Str {
  match verdict {
    :likeliest(slip) => slip.title
    :undecided => "Undecided"
  }
}

// Each cell wraps, and the message keeps its share of a narrow screen. A verdict takes half the
// row.
fn sender_row(name: Str, class: Str, message: Str, verdict: Str?, width: Size, style: Style) {
  room = if verdict is none { width } else { width / 2 }
  ui.row(height: :fit, gap: 1, style: style, () => {
    ui.text(look.one_line(name), width: :fixed(room / 3))
    ui.text(look.one_line(class), width: :fixed(room / 4))
    ui.text(look.paragraph(message), width: if verdict is none { :fill } else { :fixed(room / 3) })
    if verdict is some(words) { ui.text(words, width: :fill) }
  })
}

fn case_list(edit review: Review, rows: Size) {
  cases = review.cases
  height = marked_reply.list_height(cases.size, rows)
  ui.panel(look.title(review.heading), height: height, padding: (1, 0), () => {
    selected = ui.table_list("cases", columns, cases.size, review.selected, (row, column) => {
      example = review.example(row)
      fitting = example.slips().size
      match column {
        0 => marked_reply.id_cell(example)
        1 => marked_reply.question_cell(example, review.bank.value)
        2 => ui.label(look.one_line(example.answer_text()))
        3 => ui.label(cases[row].size.with_commas(), align: :right)
        _ if fitting == 0 => ui.label("")
        else => ui.label(
          "{fitting}",
          style: if fitting > 1 { look.uncertain } else { Style {} },
          align: :right,
        )
      }
    })

    if selected != review.selected { review.select(selected) }
  })
}
