// The questions that would tell the slip that's shown from the others that fit.
import extra/term_ui as ui
import extra/tui { Run }
import /src/review { Rival }
import /src/suggestion { Prediction, Suggestion }
import /src/sum { Sum }
import ./look
import ./steps { Side }

pub fn summarize(rivals: [Rival]) {
  if not rivals.is_empty() { ui.separator() }
  for rival in rivals {
    suggestion = rival.suggestion else {
      say_none_separates(rival)
      continue
    }

    here = outcome(suggestion.first, suggestion.sum)
    there = outcome(suggestion.second, suggestion.sum)
    ui.styled_text([
      ask(suggestion),
      Run { text: " This slip gives {here}, but “{rival.slip.title}” gives {there}." },
    ])
  }
}

// Works each suggested question under both of its slips.
pub fn work_through(rivals: [Rival]) {
  for at, rival in rivals {
    if at > 0 { ui.separator() }
    suggestion = rival.suggestion else {
      say_none_separates(rival)
      continue
    }

    ui.styled_text([ask(suggestion)])
    steps.side_by_side(
      side(suggestion.first, suggestion.sum),
      side(suggestion.second, suggestion.sum),
    )
  }
}

fn say_none_separates(rival: Rival) {
  ui.text(
    "No question in the bank tells this slip from “{rival.slip.title}”.",
    style: look.uncertain,
  )
}

fn ask(suggestion: Suggestion) -> Run {
  Run { text: look.ask(suggestion.entry), style: look.advice }
}

fn side(prediction: Prediction, sum: Sum) -> Side {
  Side {
    title: prediction.slip.title,
    working: prediction.working,
    ending: outcome(prediction, sum),
    style: if sum.is_answered_by(prediction.working.answer) { look.right } else { look.wrong },
  }
}

fn outcome(prediction: Prediction, sum: Sum) -> Text {
  look.prediction(prediction.working.answer, sum)
}
