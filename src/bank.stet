// The question bank.
import csv
import ./question { Question, Unworkable }
import ./sheet { BadSheet }

// A bank also holds questions that this program can't work, such as word problems.
pub type Content = workable(Question) | unworkable(Unworkable)

pub data Entry { id: Text, topic: Text, text: Text, content: Content }

// The entries are in the file's order, under their ids.
pub data Bank { entries: Map<Text, Entry> }

data Row { id: Text, topic: Text, question: Text }
Row is csv.Csv

pub fn Bank.read(text: Str) -> Bank fails BadSheet {
  var entries = Map<Text, Entry>()
  for row in sheet.read_rows<Row>(text) {
    if row.id.is_empty() {
      fail BadSheet { message: "the question {row.question} has no id" }
    }

    if entries.has(row.id) {
      fail BadSheet { message: "two questions have the id {row.id}" }
    }

    content: Content = Content.workable(Question.read(row.question)) catch why { :unworkable(why) }
    entries[row.id] = Entry { id: row.id, topic: row.topic, text: row.question, content }
  }

  Bank { entries }
}
