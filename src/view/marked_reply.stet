// What an opened slip and an opened pupil share: a list of replies, the panel below it that
// explains the selected one, and their keys.
import extra/term_ui as ui
import extra/tui { Run, Style }
import /src/answer { Answer }
import /src/bank { Bank }
import /src/diagnosis { Diagnosis }
import /src/marking { Marked }
import /src/methods { carry_out, correct_working }
import /src/slip { Slip }
import /src/working { Working }
import ./look
import ./steps { Side }

// The height of the list's panel, with its border and header, if both share this many rows.
pub fn list_height(items: Size, rows: Size) -> ui.Length {
  :fixed(min(items, max(rows / 3 - 3, 1)) + 3)
}

// The first two cells of a reply's row in the list.
pub fn id_cell(marked: Marked) { ui.label(look.one_line(marked.reply.question_id)) }

pub fn question_cell(marked: Marked, bank: Bank) {
  ui.label(look.one_line(question_text(marked, bank)))
}

// `selected` is the reply's place in the list, so that each starts at the top.
pub fn panel(marked: Marked, bank: Bank, selected: Size, children: fn()) {
  title = "{question_text(marked, bank)}, answered {marked.answer_text()}"
  ui.panel(look.one_line(title), height: :fill, padding: (1, 0), () => {
    ui.component("{selected}", () => ui.scroll("working", children))
  })
}

pub fn tab_between_panel_and(list: Str) {
  is_on_list = ui.has_focus(list)
  if ui.is_pressed(:tab, help: if is_on_list { "scroll" } else { "list" }) {
    ui.focus(if is_on_list { "working" } else { list })
  }
}

// `show_other_slip` is told how far to move through the slips that fit.
pub fn left_and_right(show_other_slip: fn(Int)) {
  if ui.is_pressed(:right, help: "slip") { show_other_slip(1) }
  if ui.is_pressed(:left) { show_other_slip(-1) }
}

fn question_text(marked: Marked, bank: Bank) -> Str {
  bank.entries.get(marked.reply.question_id)?.text else "Unknown question"
}

pub fn explain(marked: Marked, shown: Slip?) {
  match marked.outcome {
    :diagnosed(diagnosis) => if shown is some(slip) {
      with_slip(diagnosis, slip)
    } else {
      without_slip(diagnosis)
    }
    :unreadable => {
      message = look.paragraph(marked.reply.answer)
      ui.text("No single answer could be found in this message:\n“{message}”")
    }
    :unworkable(why) => ui.text("This question can't be worked here, because {why.reason}.")
    :not_in_bank =>
      ui.text("The bank has no question with the id “{look.one_line(marked.reply.question_id)}”.")
  }
}

fn with_slip(diagnosis: Diagnosis, slip: Slip) {
  working = carry_out(slip, diagnosis.sum) else panic("a slip that fits has a working")
  steps.side_by_side(
    Side {
      title: slip.title,
      ending: as_sent(working.answer, diagnosis.answer),
      working,
      style: look.wrong,
    },
    correct_side(diagnosis),
  )
}

pub fn name_slips(slips: [Slip], shown: Slip?) {
  var runs: List<Run> = [Run { text: "{slips.size} slips fit: ", style: look.uncertain }]
  for at, slip in slips {
    if at > 0 { runs.push(Run { text: " · " }) }
    runs.push(Run { text: slip.title, style: Style { ..look.uncertain, underline: slip == shown } })
  }

  ui.styled_text(runs)
}

// No steps are made up for the pupil, so that side has only the answer.
fn without_slip(diagnosis: Diagnosis) {
  pupils = Side {
    title: if diagnosis.is_right {
      "The answer is right"
    } else {
      "No known slip gives this answer"
    },
    working: Working { steps: [], answer: diagnosis.answer },
    ending: diagnosis.answer.text,
    style: if diagnosis.is_right { look.right } else { look.uncertain },
  }

  steps.side_by_side(pupils, correct_side(diagnosis))
}

fn correct_side(diagnosis: Diagnosis) -> Side {
  working = correct_working(diagnosis.sum)
  Side { title: "Correct working", ending: working.answer.text, working, style: look.right }
}

fn as_sent(worked: Answer, sent: Answer) -> Text {
  if worked.text == sent.text { sent.text } else { "{worked.text}, sent as {sent.text}" }
}
