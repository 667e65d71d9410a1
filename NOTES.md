# Notes

## Open questions
- **Should a pupil who sends the division back be marked right?** `612/3` is a right answer to
  612 ÷ 3, since it has the right value. It could be listed as having no answer instead.
- **Should `Ans.5` be blamed on a slip when 0.5 is right?** The point is punctuation, so for 1.5 ÷ 3
  it's 5, under "Ignores the decimal point", and `Ans.06` for 0.3 × 0.2 is an unexplained 6. A message
  that would be right with its point could be listed as meaning two things instead, but that would be
  an exception to rule 7.
- **Should these slips be tried on more questions?** Their descriptions don't settle what a pupil
  would write, so they aren't tried, and a tutor may miss an explanation:
  - "Writes a column's whole total" and "Lines numbers up on the left", on decimals. So 2.7 + 1.5 =
    3.12 is only under "Works each side of the point apart".
  - "Works each side of the point apart", beside a whole number. 2.5 × 3 = 6.15 is unexplained.
  - "Ignores the decimal point", in a product. 0.3 × 0.2 = 6 is unexplained.
  - "Writes the products side by side" in a long multiplication, and "Multiplies column by column" on
    numbers of unequal length.
- **May a suggested question be of a kind that only one of the two slips is about?** Taken as no. So
  2.7 + 1.5 isn't offered to tell "Works each side of the point apart" from "Keeps the point where it
  was", which is about products, and the screen can say that no question tells them apart. The other
  slip could be taken to get such a question right instead.
- **Are `75/85`, or `204` with `1/2` on the next line, two answers?** They're taken as a fraction and
  a mixed number. The second could be listed as having no single answer instead.

## Rules that must always hold
1. A slip is offered only if carrying it out gives exactly the pupil's answer.
2. When several slips fit an answer, I see them all.
3. An answer that no slip gives stays unexplained, and a right answer is never blamed on a slip.
4. A suggested question comes from the bank, and gives different answers under the two slips.
5. No reply goes missing, and narrowing shows just the topic and class that I chose.
6. The working that I'm shown is the working that gave the answer, and the correct working is
   correct.
7. Punctuation after an opening word never changes the pupil's number, or the groups that the reply
   is in. README.md says which marks are punctuation.
8. A point or a minus that belongs to the number is never lost.
9. A message that offers two answers isn't guessed at.

## Other rules
- Answers are compared by exact value, so 1/3 fits a slip that gives 2/6. Nothing is rounded, so 0.33
  isn't 1/3.
- "Writes the remainder as a decimal" fits only an answer that's written with a point. For 17 ÷ 5 it
  fits 3.2, but not 3 r 1 or 3 1/5, which have the same value.
- Two slips are never combined on one answer. An answer that would take two stays unexplained.
- An answer is right if it has the right value, so 2/4 is right for 1/4 + 1/4, simplified or not.
- A remainder counts only if it's less than the divisor. 2 r 7 is a wrong answer to 17 ÷ 5, and 3 r 0
  is 3.
- An answer with no value, such as 2/0, fits only a slip that gives those very numbers.
- Each opening word may have its own mark, so `Ans. is-85` is 85. A second mark after the same word
  is left for the number, so `Ans.-14` and `Ans.:-14` are -14, and `Ans..6` is 0.6.
- The minus sign `−` is never punctuation, so `Ans−14` is -14. A line break or a no-break space counts
  as a space beside a mark.
- A message with a number too long for 64 bits is listed as having no answer, and is never cut short.
- A slip that would leave the pupil stuck, with nothing to borrow or a number below zero, fits
  nothing. In fractions, though, the smaller top or bottom is taken from the larger.
- Under any slip with a carry, the leftmost column's total is written in full, so forgetting the
  carry in 75 + 48 gives 113.
- "Thinks 0 take away 7 is 7" also applies to a 0 that was left by lending.
- In a multiplication the longer number goes on top, or the first if they're as long as each other.
- "Divides each digit by itself" needs a divisor of one digit. If that doesn't go into the first
  digit, the first two are taken together, so 138 ÷ 4 gives 32.
- Every row of the replies counts, even a second one from the same pupil. A pupil is a name in a class.
- Ids, topics, classes and names are compared as they're spelled, apart from spaces around them.
  A tab, a line break or a no-break space counts as a space.
- A question's decimal needs a digit before its point, and a slash divides only between spaces. So
  `.5 + .25` and `84/4` are set aside.
- Two decimals are set aside if they need more than nine columns once their points are lined up.
- A reply to a question that isn't in the bank is under "No topic".
- One of the two slips may get a suggested question right, since the two answers still differ. A slip
  that the numbers give no chance, as equal bottoms give "Keeps the larger bottom", gets it right.
- A question is suggested only if both slips can be made on it. So it's of an operation and a kind of
  number that both are about, and leaves neither pupil stuck.
- A suggestion is chosen from the whole bank, whatever the filter. It prefers, in this order, a
  question that none of the answer's senders has replied to, one on the same topic, one that both
  slips get wrong, and a shorter one. A tie goes to the earlier one in the bank.
- The program exits with 0 after q, 1 if it can't use a file or the terminal, 2 for a wrong command
  line and 130 after Ctrl-C.
