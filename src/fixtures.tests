// A small bank and its replies, for the tests of several modules.
import ./bank { Bank }
import ./marking { Marked }

pub const questions = """
  id,topic,question
  A1,Addition,47 + 38
  S1,Subtraction,50 - 38
  S2,Subtraction,58 - 32
  S3,Subtraction,52 - 38
  S4,Subtraction,620 - 158
  F1,Fractions,1/4 + 1/4
  W1,Stories,Two cows and three goats
  """

pub const replies = """
  pupil,class,question,answer
  Amina,4 East,S1,28
  Baraka,4 West,S1,Ans: 28
  Amina,4 West,S3,26
  Amina,4 East,A1,75
  Chebet,4 East,A1,85
  Daudi,4 West,A1,99
  Daudi,4 West,S1,sijui
  Esther,10 North,F1,1/4
  Esther,10 North,W1,5
  Esther,10 North,Z9,5
  """

pub fn small_bank() -> Bank {
  Bank.read(questions) catch e { panic("{e.message}") }
}

pub fn marked_replies() -> List<Marked> {
  marking.mark_all(marking.read_replies(replies) catch e { panic("{e.message}") }, small_bank())
}
