# Notes

## Rules that must always hold
1. A slip is offered only if carrying it out gives exactly the pupil's answer. An answer that no
   slip gives stays unexplained, and a right answer is never blamed on a slip.
2. When several slips fit an answer, they're all shown, even if one of them is likeliest. The
   likeliest is always one that fits.
3. The working that's shown is the working that gave the answer, and the correct working is correct.
4. A question that's suggested or asked is from the bank, and gives different answers under two
   slips that fit. For a pupil, both of those are in the running.
5. An opened pupil and s never ask a sum that the pupil has tried, under any id. An opened slip only
   prefers a new sum, so it may suggest one that its senders have tried, if the bank has no other.
6. Every reply in the chosen topic and class is counted, even a repeated one, and no other reply is.
   The one exception is while l is on, when a named pupil has just their last try at each question.
7. Which slip is likeliest depends only on what that pupil sent, and never on other pupils, t, c, l,
   the order of the rows or repeated rows. Neither it, nor what the pupil is asked, is changed by a
   message with no answer. Nor are they, or any count, changed by the capitals or spacing of a name
   or a class, or by how an accent is typed.
8. Punctuation after an opening word never changes the pupil's number, or the groups that the reply
   is in, and a point or a minus that belongs to the number is never lost.
9. A message that offers two answers isn't guessed at.
10. A pupil who only sends back a division of whole numbers that goes exactly is neither right nor
    blamed for a slip. A reply that repeats a division of whole numbers or decimals before an `=` is
    in the same groups, whether it has ÷ or a slash.
11. Empty rows never change what's loaded.
12. Saving never overwrites anything, and a save that fails leaves no file.

## Other rules
### Loading the files
- The header decides what separates the cells. A row whose cells are all empty or spaces is passed
  over, above the header too, though an error's line number counts it.
- A file is refused if one of its columns is missing or repeated, if a row is broken, or if the bank
  has a blank or repeated id.
- Ids and topics are compared as they're spelled, apart from spaces around them. There, and in names
  and classes, a tab, a line break or a no-break space counts as a space.
- Two names, or two classes, may differ in the kind or number of spaces between their words, but
  `MaryAnne` isn't `Mary Anne`. Each is shown and saved as it's first spelled, whatever t, c and l
  leave. A name's first spelling is the first in its own class, so `Amina` in 4 East may be listed
  beside `amina` in 4 West.
- In the bank, a decimal needs a digit before its point, and a slash divides only between spaces. So
  `.5 + .25` and `84/4` are set aside. A reply that repeats a division of whole numbers or decimals
  may space its slash in any way.
- Two decimals are set aside if they need more than nine columns once their points are lined up.
- Two questions are the same sum if they have the same numbers in the same order, and the same
  operation, however the spaces, thousands commas and sign are written. But `2.5 + 1.3` isn't
  `2.50 + 1.30`, and `1/2 + 1/3` isn't `2/4 + 1/3`, since a slip can answer them differently.
- A reply to a question that isn't in the bank is under "No topic".

### Reading a message
- The opening words are `the`, `my`, `answer`, `ans`, `jibu`, `is` and `ni`. One `.`, `-` or `:-`
  after each is punctuation, so `Ans.85`, `Ans - 85`, `Ans:-85` and `Ans. is-85` are all 85.
- A `.` or `-` belongs to the number if it has a space before it and touches what follows, as in
  `Ans .6` and `Ans -14`. So does a second mark after one word, so `Ans.-14` and `Ans.:-14` are -14,
  and `Ans..6` is 0.6.
- The minus sign `−` is never punctuation, so `Ans−14` is -14. A line break or a no-break space
  counts as a space beside a mark.
- `75/85` is a fraction, and `204` with `1/2` on the next line is a mixed number. Neither is two
  answers.
- If a division of whole numbers goes exactly, a fraction of its own two numbers, in their order, is
  no answer. So `612/3` is none for 612 ÷ 3, but `408/2` is right, and so is `3/4` for 3 ÷ 4.
- A message with a number too long for 64 bits is listed as having no answer, and is never cut
  short. That holds even if a slip gives it, as working each side apart does for 99999999.9 ×
  99999999.

### Marking, and the slips
- Answers are compared by exact value, so 2/4 is right for 1/4 + 1/4, and 1/3 fits a slip that gives
  2/6. Nothing is rounded, so 0.33 isn't 1/3. An answer with no value, such as 2/0, fits only a slip
  that gives those very numbers.
- A remainder counts only if it's less than the divisor. 2 r 7 is a wrong answer to 17 ÷ 5, and 3 r
  0 is 3.
- Two slips are never combined on one answer. An answer that would take two stays unexplained.
- A slip that would leave the pupil stuck, with nothing to borrow or a number below zero, fits
  nothing. In fractions, though, the smaller top or bottom is taken from the larger.
- Under any slip with a carry, the leftmost column's total is written in full, so forgetting the
  carry in 75 + 48 gives 113.
- "Writes a column's whole total" lines up the points of decimals, and puts the point between the
  total of the ones and the total of the tenths. So 2.7 + 1.5 gives 3.12, and 27.5 + 15.2 gives
  312.7.
- "Works each side of the point apart" applies to a decimal and a whole number too, in either order,
  and never to a division. In a product the whole number multiplies each side, so 2.5 × 3 gives
  6.15. Otherwise it has 0 after its point, so 2.5 + 3 comes out right, and 5 − 2.3 leaves the pupil
  stuck. The answer has at least as many places as the decimal, so 2.05 × 3 comes out right.
- "Ignores the decimal point" puts no point back in a product, so 0.3 × 0.2 gives 6. In a sum or a
  difference it does, so 42 for 2.7 + 1.5 is unexplained.
- "Lines numbers up on the left" isn't tried on decimals, "Writes the products side by side" on a
  long multiplication, or "Multiplies column by column" on numbers of unequal length.
- "Thinks 0 take away 7 is 7" also applies to a 0 that was left by lending.
- In a multiplication the longer number goes on top, or the first if they're as long as each other.
- "Divides each digit by itself" needs a divisor of one digit. If that doesn't go into the first
  digit, the first two are taken together, so 138 ÷ 4 gives 32.
- "Writes the remainder as a decimal" fits only an answer that's written with a point. For 17 ÷ 5 it
  fits 3.2, but not 3 r 1 or 3 1/5, which have the same value.

### An opened slip's suggestion
- A question is suggested only if both slips can be made on it. So it's of an operation and a kind
  of number that both are about, and leaves neither pupil stuck.
- One of the two slips may get a suggested question right, since the two answers still differ. A
  slip that the numbers give no chance, as equal bottoms give "Keeps the larger bottom", gets it
  right.
- A suggestion is chosen from the whole bank, whatever the filter, for just the senders that p
  lists. It prefers, in this order, a sum to which none of them has sent a right, explained or
  unexplained answer, one on the same topic, one that both slips get wrong, a shorter one and an
  earlier one.

### Last tries
- A try is a named pupil's reply that's right, explained or unexplained, and the last is the one
  furthest down the file. Any other reply replaces nothing, and is never left out.
- l works together with t and c. It leaves earlier tries out of the groups, the totals, the list
  that p opens, a pupil's row and an opened pupil's replies. One may still be shown as favouring a
  slip.
- Last tries go by a question's id, and not by its sum. So do an opened slip's lines and the count
  for a main slip.

### Weighing a pupil's answers
- A sum *favours* one slip over another if the pupil sent it a wrong answer that only the first of
  the two fits, or the right answer where the first gives that and the second gives a wrong one. A
  slip that can't be made on the sum gives neither. Replies with a blank name favour nothing.
- A sum favours a slip once each way, however often it was answered and under however many ids. It's
  listed under the id of the first reply in which it did, with each of the answers that did.
- A slip is *behind* another if fewer sums favour it over that one than the other way round. Those
  behind none are *in the running*, and if just one is, it's likeliest. Only an answer that several
  slips fit can be undecided, so an unexplained one isn't.
- Every slip that fits can be behind another, in a circle. Then none is in the running, the answer
  is undecided, and there's no question to ask.
- In an opened pupil, an answer starts with the working of the first slip in the running, if any is.
- A pupil's row and main slip come from the replies that t, c and l leave. Wrong includes the
  undecided and the unexplained, and a question that was answered in two ways can count for two
  slips.
- Each class's replies with a blank name are in one row, "No name", and are asked nothing.

### Asking and saving
- An undecided answer gets one question, from the whole bank: the one that tells apart the most
  pairs of slips in the running, even if some other slip there can't be made on it. Ties go to the
  answer's topic, then to one that none of those slips gets right, then to the shorter, then to the
  earlier.
- s saves a sum once for a pupil, under the earliest in the bank of the ids that were chosen for
  them.
- If there's nothing to ask, or writing fails, s says so and leaves no file. If the disk won't even
  remove the unfinished file, it says that.
- The saved cells are unaltered, the lines end in LF, and there's no byte-order mark. A name that a
  folder or a link has isn't free.

### The screen
- Left and Right go back and on through the slips that fit, and round at the ends.
- Narrowing, or pressing l, keeps a slip or a pupil selected, and open, if it has any replies left.
  An open one goes back to its first answer.
- The top line has the topic and the class, and "Last tries" while l is on. Each of the two may have
  half of the room, and any that the other leaves, and is shortened with "…" to fit. At 80 columns
  or more, one of 16 columns or fewer is never shortened.
- The dialogs of p and a leave the top line in sight. The lists of t and c may cover it, but only on
  a terminal of 15 rows or fewer.
- The program exits with 0 after q, 1 if it can't load a file or use the terminal, 2 for a wrong
  command line and 130 after Ctrl-C.
