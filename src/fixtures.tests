// A small bank and its replies, for the tests of several modules.
import unicode
import ./app { App }
import ./bank { Bank }
import ./grouping { Filter, Heading, group }
import ./intake { mark_all }
import ./marking { Marked }
import ./reply { Reply, Sender, read_replies }

pub const questions = """
  id,topic,question
  A1,Addition,47 + 38
  S1,Subtraction,50 - 38
  S2,Subtraction,58 - 32
  S3,Subtraction,52 - 38
  S4,Subtraction,620 - 158
  F1,Fractions,1/4 + 1/4
  W1,Stories,Two cows and three goats
  """

pub const replies = """
  pupil,class,question,answer
  Amina,4 East,S1,28
  Baraka,4 West,S1,Ans: 28
  Amina,4 West,S3,26
  Amina,4 East,A1,75
  Chebet,4 East,A1,85
  Daudi,4 West,A1,99
  Daudi,4 West,S1,sijui
  Esther,10 North,F1,1/4
  Esther,10 North,W1,5
  Esther,10 North,Z9,5
  """

pub fn small_bank() -> Bank {
  Bank.read(questions) catch e { panic("{e.message}") }
}

pub fn marked_replies() -> List<Marked> {
  mark_all(read_replies(replies) catch e { panic("{e.message}") }, small_bank())
}

// Several slips often fit an answer to one of these.
pub const whole_number_questions = """
  S1,Subtraction,50 - 38
  S2,Subtraction,70 - 45
  S3,Subtraction,52 - 38
  S4,Subtraction,620 - 158
  A1,Addition,47 + 38
  """

// The same, with a topic on which other slips compete.
pub const rival_questions = """
  {whole_number_questions}
  P1,Decimals,2.7 + 1.5
  P2,Decimals,2.75 + 1.58
  """

// Here only 52 - 38 tells apart the two slips that give 28 for S1, and it's both S3 and S9.
pub const revision_questions = """
  S1,Subtraction,50 - 38
  S3,Subtraction,52 - 38
  S9,Revision,52−38
  A1,Addition,47 + 38
  """

pub const two_grades = """
  Zawadi,Grade 10,S1,28
  Zawadi,Grade 10,S2,35
  Otieno,Grade 4,A1,75
  Otieno,Grade 4,S3,24
  Otieno,Grade 4,S1,12
  Baraka,Grade 4,A1,hello
  "Njeri, M",Grade 4,P1,3.12
  "Njeri, M",Grade 4,A1,99
  """

// Three slips fit the first of these replies, and each of them is behind one of the others.
pub const circle_questions = """
  P3,,0.5 + 0.5
  P1,,2.7 + 1.5
  P2,,2.75 + 1.58
  A1,,47 + 38
  A2,,15 + 16
  A3,,25 + 16
  A4,,35 + 16
  """

pub const circle_replies = """
  Juma,4 East,P3,0.1
  Juma,4 East,P1,3.12
  Juma,4 East,A1,715
  Juma,4 East,A2,31
  Juma,4 East,A3,41
  Juma,4 East,A4,51
  """

// Loads the rows of the two files, which have no headers here.
pub fn load(question_rows: Str, reply_rows: Str) -> (Bank, List<Marked>) {
  bank = Bank.read("id,topic,question\n{question_rows}")
  sent = read_replies("pupil,class,question,answer\n{reply_rows}")
  (bank, mark_all(sent, bank))
}

pub fn app_with(question_rows: Str, reply_rows: Str) -> App {
  (bank, marked) = load(question_rows, reply_rows)
  App(bank, marked)
}

// The rows for a pupil in 4 East, from each question's id and its message, as in "S1,28 S4,538".
pub fn sent_by(name: Str, answers: Str) -> Text {
  answers.words().map(answer => "{name},4 East,{answer}\n").join("")
}

// The program with no replies but Amina's, which are written as for `sent_by`.
pub fn amina_sends(answers: Str, question_rows: Str = rival_questions) -> App {
  app_with(question_rows, sent_by("Amina", answers))
}

pub fn two_grades_app() -> App { app_with(rival_questions, two_grades) }

pub fn amina_puts_it_right() -> App {
  app_with(rival_questions, "Amina,4 East,A1,75\nJuma,4 East,A1,75\nAmina,4 East,A1,85")
}

pub fn amina_asks_again() -> App {
  app_with(revision_questions, "Amina,4 East,S1,28\nAmina,4 East,S3,please resend")
}

// The answer that a message is taken for, and every group that the reply is in.
pub fn filed(asked: Str, message: Str) -> (Text, List<Heading>) {
  bank = Bank.read("id,topic,question\nQ1,,\"{asked}\"\n")
  reply = Reply { sender: Sender { name: "Amina", class: "4" }, question_id: "Q1", answer: message }
  marked = mark_all([reply], bank)
  (marked[0].answer_text(), group(marked, Filter {}).map(found => found.heading))
}

// Space that may be left between two parts of a message, or in an empty cell.
pub table Gap | text: Str {
  nothing     | ""
  space       | " "
  spaces      | "  "
  no_break    | "\u{a0}"
  line_break  | "\n"
}

pub type Capitals = as_given | all_small | all_large

pub table Spacing | text: Str {
  one             | " "
  two             | "  "
  no_break        | "\u{a0}"
  tab             | "\t"
  line_break      | " \r\n"
  wide            | "\u{3000}"
}

// A way to type a name that leaves it the same name.
pub data Spelling { capitals: Capitals, spacing: Spacing, splits_accents: Bool }

pub fn Spelling.of(self, name: Str) -> Text {
  cased = match @capitals {
    :as_given => Text(name)
    :all_small => unicode.lower(name)
    :all_large => unicode.upper(name)
  }

  (if @splits_accents { unicode.nfd(cased) } else { cased }).replace(" ", @spacing.text)
}
