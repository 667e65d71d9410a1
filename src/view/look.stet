// The styles and the words that the screens share.
import extra/tui { Style }
import /src/answer { Answer }
import /src/app { Facet }
import /src/bank { Entry }
import /src/grouping { Heading }
import /src/reply { Sender }
import /src/slip
import /src/sum { Sum }

pub const heading = Style { bold: true }
pub const muted = Style { dim: true }
pub const wrong = Style { color: :red }
pub const right = Style { color: :green }
pub const advice = Style { color: :cyan, bold: true }
pub const uncertain = Style { color: :yellow }

pub fn title(group: Heading) -> Str {
  match group {
    :slip(made) => made.title
    :unexplained => "Unexplained"
    :unreadable => "No answer found in the message"
    :set_aside => "Set aside"
    :right => "Right answers"
  }
}

pub fn description(group: Heading) -> Str {
  match group {
    :slip(made) => slip.description(made)
    :unexplained => "These answers are wrong, and no known slip gives them exactly."
    :unreadable => "These messages have no number, or could mean more than one. Some may only repeat the question."
    :set_aside => "These reply to a question that can't be worked here, or isn't in the bank."
    :right => "These have the right value, in any form."
  }
}

pub fn choice(facet: Facet, name: Text?) -> Text {
  match name {
    none => if facet is :topic { "All topics" } else { "All classes" }
    some(given) => name_or_none(given, facet.name)
  }
}

pub fn question(entry: Entry) -> Text { one_line("{entry.id} ({entry.text})") }

pub fn ask(entry: Entry) -> Text { "Ask {question(entry)}." }

// What a slip gives for a question that could be asked next.
pub fn prediction(answer: Answer, sum: Sum) -> Text {
  if sum.is_answered_by(answer) { "{answer.text} (right)" } else { answer.text }
}

pub fn sender(who: Sender) -> Text {
  "{name_or_none(who.name, "name")} · {name_or_none(who.class, "class")}"
}

pub fn name_or_none(name: Str, kind: Str) -> Text {
  if name.is_empty() { "No {kind}" } else { one_line(name) }
}

// A cell of either file may have line breaks. A label or a title would draw each as a question
// mark, and a paragraph does that to a CR by itself.
pub fn paragraph(cell: Str) -> Text { cell.replace("\r\n", "\n").replace("\r", "\n") }

pub fn one_line(cell: Str) -> Text { paragraph(cell).replace("\n", " ") }
