// The question bank.
import ./sheet { BadSheet }
import ./sum { Sum, Unworkable }

// A bank also holds questions that this program can't work, such as word problems.
pub type Content = workable(Sum) | unworkable(Unworkable)

pub data Entry { id: Text, topic: Text, text: Text, content: Content }

// The entries are in the file's order, under their ids.
pub data Bank { entries: Map<Text, Entry> }

// Where an entry is in that order.
pub type BankPosition = Size

pub fn Bank.read(text: Str) -> Bank fails BadSheet {
  // The id and the text that the tutor is told to ask are those of the sum that was worked.
  claim if succeeds {
    every id, entry in result.entries {
      entry.id == id
        and if entry.content is :workable(sum) {
          Sum.read(entry.text) returns worked and worked == sum
        } else {
          true
        }
    }
  }

  var entries = Map<Text, Entry>()
  for row in sheet.read_rows(text, ["id", "topic", "question"]) {
    [id, topic, question] = row else panic("a row has a cell for each name")
    if id.is_empty() {
      fail BadSheet { message: "the question {question} has no id" }
    }

    if entries.has(id) { fail BadSheet { message: "two questions have the id {id}" } }

    content: Content = Content.workable(Sum.read(question)) catch why { :unworkable(why) }
    entries[id] = Entry { id, topic, text: question, content }
  }

  Bank { entries }
}
