// The question bank.
import csv
import ./question { Question, Unworkable }
import ./sheet { BadSheet }

// A bank also holds questions that this program can't work, such as word problems.
pub type Content = workable(Question) | unworkable(Unworkable)

pub data Entry { id: Text, topic: Text, text: Text, content: Content }

// The entries are in the file's order, under their ids.
pub data Bank { entries: Map<Text, Entry> }

data Row { id: Text, topic: Text, question: Text }
Row is csv.Csv

pub fn Bank.read(text: Str) -> Bank fails BadSheet {
  // The id and the text that the tutor is told to ask are those of the question that was worked.
  claim if succeeds {
    every id, entry in result.entries {
      entry.id == id
        and if entry.content is :workable(question) {
          Question.read(entry.text) returns worked and worked == question
        } else {
          true
        }
    }
  }

  var entries = Map<Text, Entry>(), rows = sheet.read_rows<Row>(text)
  for edit row in rows {
    sheet.trim(edit row.id)
    sheet.trim(edit row.topic)
    sheet.trim(edit row.question)

    if row.id.is_empty() {
      fail BadSheet { message: "the question {row.question} has no id" }
    }

    if entries.has(row.id) {
      fail BadSheet { message: "two questions have the id {row.id}" }
    }

    content: Content = Content.workable(Question.read(row.question)) catch why { :unworkable(why) }
    entries[row.id] = Entry { id: row.id, topic: row.topic, text: row.question, content }
  }

  Bank { entries }
}
