// An opened pupil: their replies above, and below, the selected one's working and how it's weighed.
import extra/term_ui as ui
import extra/tui { Style }
import /src/bank { Bank, Entry }
import /src/marking { Marked }
import /src/methods { answer_under }
import /src/profile { Profile }
import /src/pupil { Pupil }
import /src/slip { Slip }
import /src/weighing { Evidence }
import ./look
import ./marked_reply

// `rows` is the height that there is for both parts.
pub fn show(edit profile: Profile, width: Size, rows: Size) {
  ui.autofocus("replies")
  reply_list(edit profile, width, rows)

  marked = profile.reply(profile.selected)
  several_fit = marked.slips().size > 1
  marked_reply.panel(marked, profile.bank.value, profile.selected, () => {
    if several_fit {
      marked_reply.name_slips(marked.slips(), profile.shown)
      verdict(profile, marked.slips())
      ui.separator()
    }

    marked_reply.explain(marked, profile.shown)
    if several_fit {
      ui.separator()
      evidence(profile.evidence.value, profile.pupil.value, profile.bank.value)
    }

    // The list may have had to cut the message short.
    if marked.reply.answer != marked.answer_text() {
      ui.text("The message was “{look.paragraph(marked.reply.answer)}”.", style: look.muted)
    }
  })

  if several_fit {
    marked_reply.left_and_right(by => profile.show_other_slip(by))
  }

  marked_reply.tab_between_panel_and("replies")
}

fn reply_list(edit profile: Profile, width: Size, rows: Size) {
  columns = [
    ui.TableColumn { title: "Id", width: :at_most(width / 8) },
    ui.TableColumn { title: "Question", width: :at_most(width / 4) },
    ui.TableColumn { title: "Message", width: :at_most(width / 4) },
    ui.TableColumn { title: "Result", width: :fill },
  ]

  count = profile.chosen.size
  height = marked_reply.list_height(count, rows)
  ui.panel(look.sender(profile.pupil.sender), height: height, padding: (1, 0), () => {
    selected = ui.table_list("replies", columns, count, profile.selected, (row, column) => {
      marked = profile.reply(row)
      match column {
        0 => marked_reply.id_cell(marked)
        1 => marked_reply.question_cell(marked, profile.bank.value)
        2 => ui.label(look.one_line(marked.reply.answer))
        else => {
          (words, style) = result_of(marked, profile.pupil.value)
          ui.label(words, style: style)
        }
      }
    })

    if selected != profile.selected { profile.select(selected) }
  })
}

fn result_of(marked: Marked, pupil: Pupil) -> (Text, Style) {
  match marked.outcome {
    :diagnosed(found) if found.is_right => ("Right", look.right)
    :diagnosed(found) => match found.slips {
      [] => (look.title(:unexplained), look.uncertain)
      [only] => (only.title, Style {})
      else => if pupil.likeliest(found.slips) is some(slip) {
        ("Likeliest: {slip.title}", Style {})
      } else {
        ("Undecided", look.uncertain)
      }
    }
    :unreadable => (look.title(:unreadable), look.muted)
    :unworkable(_) | :not_in_bank => (look.title(:set_aside), look.muted)
  }
}

fn verdict(profile: Profile, slips: [Slip]) {
  running = profile.pupil.in_the_running(slips)
  if profile.to_ask is some(at) { return ask(profile.bank.entries.value_at(at), running) }

  words = match running {
    [likeliest] => "Likeliest: {likeliest.title}."
    [] => "Undecided, with no question to ask: each slip is behind another."
    _ if profile.pupil.sender.name.is_empty() =>
      "Undecided, with no question to ask: the reply has no name."
    else => "Undecided, with no question to ask: no new one in the bank tells apart "
      + "{running.map(slip => "“{slip.title}”").join(" and ")}."
  }

  ui.text(words, style: look.advice)
}

fn ask(entry: Entry, running: [Slip]) {
  :workable(sum) = entry.content else panic("a question to ask can be worked")
  ui.text("Undecided. {look.ask(entry)}", style: look.advice)
  for slip in running {
    if answer_under(slip, sum) is some(answer) {
      ui.text("“{slip.title}” gives {look.prediction(answer, sum)}.")
    } else {
      ui.text("“{slip.title}” can't be made on it.")
    }
  }
}

fn evidence(pairs: [Evidence], pupil: Pupil, bank: Bank) {
  if pupil.sender.name.is_empty() { return ui.text("Replies with no name favour nothing.") }
  if pairs.is_empty() {
    return ui.text("No question favours one of these slips over another.")
  }

  for pair in pairs {
    questions = pair.answers.map(
      (id, answers) => "{look.question(bank.entries[id])}, answered {answers.keys().join(" and ")}"
    )
    count = pair.answers.size.with_noun("question favours", "questions favour")
    ui.text("{count} “{pair.favoured.title}” over “{pair.other.title}”: {questions.join("; ")}.")
  }
}
