// An opened group: its cases above, and the selected one's working below.
import extra/term_ui as ui
import extra/tui { Run, Style }
import /src/answer { Answer }
import /src/bank { Bank }
import /src/diagnosis { Diagnosis }
import /src/marking { Marked }
import /src/methods { carry_out, correct_working }
import /src/review { Popup, Review }
import /src/slip { Slip }
import /src/working { Working }
import ./look
import ./rivals
import ./steps { Side }

const columns = [
  ui.TableColumn { title: "Id", width: :at_most(10) },
  ui.TableColumn { title: "Question", width: :fill },
  ui.TableColumn { title: "Answer", width: :fill },
  ui.TableColumn { title: "Replies", width: :fixed(7), align: :right },
  ui.TableColumn { title: "Slips that fit", width: :fixed(14), align: :right },
]

// `rows` is the height that there is for both parts.
pub fn show(edit review: Review, rows: Size) {
  ui.autofocus("cases")
  case_list(edit review, max(rows / 3 - 3, 1))

  example = review.example(review.selected)
  title = "{question_text(example, review.bank.value)}, answered {example.answer_text()}"
  ui.panel(look.one_line(title), height: :fill, padding: (1, 0), () => {
    // Each case starts at the top.
    ui.component("{review.selected}", () => ui.scroll("working", () => {
      explain(example, review.shown)
      rivals.summarize(review.rivals)
    }))
  })

  if not review.rivals.is_empty() {
    if ui.is_pressed(:right, help: "slip") { review.show_other_slip(1) }
    if ui.is_pressed(:left) { review.show_other_slip(-1) }
    if ui.is_pressed(:char('a'), help: "ask") { review.popup = :questions }
  }

  if ui.is_pressed(:char('p'), help: "pupils") { review.list_senders() }
  if review.popup is some(popup) { show_popup(edit review, popup) }

  is_on_cases = ui.has_focus("cases")
  if ui.is_pressed(:tab, help: if is_on_cases { "scroll" } else { "list" }) {
    ui.focus(if is_on_cases { "working" } else { "cases" })
  }
}

fn show_popup(edit review: Review, popup: Popup) {
  title = match popup {
    :questions => "What to ask next"
    :pupils(_) => "Who sent this answer"
  }

  ui.dialog("popup", title, width: :fill, height: :fill, () => {
    match popup {
      :questions => ui.scroll("questions", () => rivals.work_through(review.rivals))
      :pupils(likeliest) => ui.with_size((width, _) => {
        senders(review.cases[review.selected], review.replies.value, likeliest, width)
      })
    }

    if ui.is_pressed(:escape, help: "close") { review.popup = none }
    ui.key_help()
  })
}

fn senders(case: [Size], replies: [Marked], likeliest: Frozen<List<Slip?>>?, width: Size) {
  verdict_title: Str? = if likeliest is none { none } else { "Likeliest slip" }
  sender_row("Pupil", "Class", "Message", verdict_title, width, look.heading)
  ui.scroll_list("senders", case.size, at => {
    reply = replies[case[at]].reply
    verdict: Str? = if likeliest is some(slips) { slips[at]?.title else "Undecided" } else { none }
    sender_row(reply.pupil, reply.class, reply.answer, verdict, width, Style {})
  })
}

// Each cell wraps, and the message keeps its share of a narrow screen. A verdict takes half the
// row.
fn sender_row(pupil: Str, class: Str, message: Str, verdict: Str?, width: Size, style: Style) {
  room = if verdict is none { width } else { width / 2 }
  ui.row(height: :fit, gap: 1, style: style, () => {
    ui.text(look.one_line(pupil), width: :fixed(room / 3))
    ui.text(look.one_line(class), width: :fixed(room / 4))
    ui.text(look.paragraph(message), width: if verdict is none { :fill } else { :fixed(room / 3) })
    if verdict is some(words) { ui.text(words, width: :fill) }
  })
}

fn case_list(edit review: Review, max_rows: Size) {
  cases = review.cases
  height: ui.Length = :fixed(min(cases.size, max_rows) + 3)  // with the border and the header
  ui.panel(look.title(review.heading), height: height, padding: (1, 0), () => {
    selected = ui.table_list("cases", columns, cases.size, review.selected, (row, column) => {
      example = review.example(row)
      fitting = example.slips().size
      match column {
        0 => ui.label(look.one_line(example.reply.question))
        1 => ui.label(look.one_line(question_text(example, review.bank.value)))
        2 => ui.label(look.one_line(example.answer_text()))
        3 => ui.label(cases[row].size.with_commas(), align: :right)
        _ if fitting == 0 => ui.label("")
        else => ui.label(
          "{fitting}",
          style: if fitting > 1 { look.uncertain } else { Style {} },
          align: :right,
        )
      }
    })

    if selected != review.selected { review.select(selected) }
  })
}

fn question_text(marked: Marked, bank: Bank) -> Str {
  bank.entries.get(marked.reply.question)?.text else "Unknown question"
}

fn explain(marked: Marked, shown: Slip?) {
  match marked.outcome {
    :diagnosed(diagnosis) => if shown is some(slip) {
      with_slip(diagnosis, slip)
    } else {
      without_slip(diagnosis)
    }
    :unreadable => {
      message = look.paragraph(marked.reply.answer)
      ui.text("No single answer could be found in this message:\n“{message}”")
    }
    :unworkable(why) => ui.text("This question can't be worked here, because {why.reason}.")
    :not_in_bank =>
      ui.text("The bank has no question with the id “{look.one_line(marked.reply.question)}”.")
  }
}

fn with_slip(diagnosis: Diagnosis, slip: Slip) {
  if diagnosis.slips.size > 1 { name_slips(diagnosis.slips, slip) }

  working = carry_out(slip, diagnosis.question) else panic("a slip that fits has a working")
  steps.side_by_side(
    Side {
      title: slip.title,
      ending: as_sent(working.answer, diagnosis.answer),
      working,
      style: look.wrong,
    },
    correct_side(diagnosis),
  )
}

fn name_slips(slips: [Slip], shown: Slip) {
  var runs: List<Run> = [Run { text: "{slips.size} slips fit: ", style: look.uncertain }]
  for at, slip in slips {
    if at > 0 { runs.push(Run { text: " · " }) }
    runs.push(Run { text: slip.title, style: Style { ..look.uncertain, underline: slip == shown } })
  }

  ui.styled_text(runs)
  ui.separator()
}

// No steps are made up for the pupil, so that side has only the answer.
fn without_slip(diagnosis: Diagnosis) {
  pupils = Side {
    title: if diagnosis.is_right {
      "The answer is right"
    } else {
      "No known slip gives this answer"
    },
    working: Working { steps: [], answer: diagnosis.answer },
    ending: diagnosis.answer.text,
    style: if diagnosis.is_right { look.right } else { look.uncertain },
  }

  steps.side_by_side(pupils, correct_side(diagnosis))
}

fn correct_side(diagnosis: Diagnosis) -> Side {
  working = correct_working(diagnosis.question)
  Side { title: "Correct working", ending: working.answer.text, working, style: look.right }
}

fn as_sent(worked: Answer, sent: Answer) -> Text {
  if worked.text == sent.text { sent.text } else { "{worked.text}, sent as {sent.text}" }
}
