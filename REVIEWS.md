# Reviews

## 2027-01-09, of 98f026f
**No bug found.**

### What was tried
All of it was through the built program, on a terminal.
- About 110 messages at the edges of the reading rules: punctuation, two answers, remainders, mixed
  numbers and divisions that are sent back.
- Files that are empty, cut short, joined together, swapped, badly quoted, not UTF-8, piped, reached
  through a link, or removed while in use.
- Saving twice, beside links, a folder and a pipe with the same names, in a removed folder, and with
  a write that fails.
- A model written afresh from README.md and NOTES.md, on 40 random banks of subtractions. Each pupil's
  counts, main slip and saved questions agreed with it, with and without l and t.
- 120 runs of random keys, clicks and resizes down to 1 × 1, half of them with odd text and the
  longest numbers. None panicked or hung.
- 200,000 replies, from one pupil, 20, 5,000, 200,000 or no name, with a bank of 10,000 questions.
  Loading took under a second, and opening, p, l, v and s each took under half a second.

### For the owner to decide
Each of these was seen. None breaks a written rule, but each could hurt a user. The likeliest to
matter are first.

1. **Two pupils with one name in a class are one pupil.** If two Aminas in a class send 75 and then 85
   to 47 + 38, l hides the first one's slip, and nobody follows her up. In the other direction,
   `Amina` and `amina` are two pupils, so her 85 doesn't replace her 75. Should the replies have a
   column that tells pupils apart, such as a phone number?
2. **A correction with any other word in it isn't read.** After `75` and then `85 sorry` to 47 + 38,
   the pupil is still under "Forgets the carry" with l on. `85 thanks`, `Ans: 47+38=85`, `38+47=85`
   and `Jibu: ni 85` have no answer either. Should more be understood?
3. **Some right answers are marked wrong, or blamed.** `Ans.5` for 1.5 ÷ 3 is under "Ignores the
   decimal point", as README.md warns. For 47 + 38, `Ans: - 85` and `Ans. - 85` are read as -85, and
   `Ans..85` as 0.85. `0.333...` for 1 ÷ 3 is wrong, and `1.2...` for 11 ÷ 9 is under "Writes the
   remainder as a decimal". Should these be listed as having no answer?
4. **Sending back a division that has a remainder is right.** After `3.2` and then `17/5` to 17 ÷ 5,
   l shows the pupil as having put it right, though they may only have copied the question.
5. **One sum under two ids is two questions.** With `52 - 38` as both S3 and S9, a pupil who has
   replied to S3 is asked S9, and s saves it. One who sends 26 to both has it counted twice, which
   outweighs a 478 for 620 - 158 and makes a slip likeliest where it would be undecided.
6. **Two answers with just a comma between them can be one number.** After `425` and then `315,425`
   to 268 + 157, l shows one wrong answer in place of the right one.
7. **An export that doesn't quote its cells can lose replies with no warning.** If one message starts
   with `"` and a later one ends with it, the rows from one to the other become one message, as CSV
   has it. Five rows loaded as two replies, with commas or with tabs. Any other stray quote that was
   tried stopped the whole file from loading.
8. **Replies with no name count as one pupil for each class.** Five of them under a slip show as
   "Pupils 1", so the slip looks rarer than it may be.
9. **A long topic hides the chosen class.** At 80 columns, with l on and the topic "Addition of
   two-digit numbers with regrouping, week 3", nothing on the first screen says that the replies are
   narrowed to a class.
10. **A no-break space isn't a space in the middle of a cell.** With one, `1 1/2` has no answer and
    `17 / 5` in the bank is set aside. `4 East` becomes a second class that looks like the first.

## 2027-01-09, of 4ccb73d
**One small bug found.** This review looked where the one above didn't, and its ten gaps still stand.

### The bug
**An empty row above the header stops a file from loading.** A spreadsheet writes a blank first row
as a line of commas. With `A1,Addition,47 + 38` in the bank, give these replies:

    ,,,
    pupil,class,question,answer
    Amina,4 East,A1,75

- **Right answer:** one reply, under "Forgets the carry". README.md says "Empty rows are passed
  over". The same row is passed over below the header, and so is a wholly blank line above it.
- **What it did:** it exited with 1, and said `why-wrong: "r.csv": it has no column called pupil`,
  though the file has that column. A first line with just a space does the same, and `,,` above the
  bank's header gives "it has no column called id". Nothing is lost, and deleting the row gets past it.

### What was tried
All of it was through the release, which is what README.md tells a user to build, on a terminal.
- All 36 slips, on 24 random banks that mix the four signs, whole numbers, decimals and fractions of
  up to nine digits, with 54,000 replies in all. A separate model agreed on each group's count, about
  400 suggested questions, and each pupil's row and saved questions, with and without l. It was
  written after reading the code, so it could share a misreading of a slip.
- Exports with a byte-order mark, other line endings and encodings, blank rows and columns, and
  control characters or terminal escapes in the cells. Each escape was shown harmlessly.
- Ctrl-C, Ctrl-Z and `fg`, SIGTERM, SIGINT, SIGHUP, a closed terminal, no terminal and pasted text.
  The terminal was put back whenever there was one, and pasted letters weren't taken as keys.
- 50 runs of random keys and wheel turns, typed slowly and in bursts. Each pair ended on the same screen.
- Scrolling long lists, workings and messages, and keeping the selected pupil in sight after l.
- 200,000 replies to a mixed bank of 10,000 questions, 200,000 different answers and classes, 200,000
  senders of one answer, and a message of 1 MB. Loading took under two seconds, and each key under one.

### For the owner to decide
Each of these was seen, and none breaks a written rule. The likeliest to matter are first.

1. **s can save a question that's far above the pupil.** A Grade 2 pupil who sent 28 to 50 - 38 was
   given `912.25 - 387.68` from "Grade 7 decimals", even with t on "Grade 2 subtraction". It was the
   only new question that told the slips apart. The saved file doesn't show the topic, and goes to the
   texting service. Should a question from another topic be flagged, or left out?
2. **`please resend` uses up a question.** If Amina sends 28 to 50 - 38, and `please resend` to
   52 - 38, she's never asked 52 - 38. If no other question would do, she stays undecided, and s says
   that there's nothing to ask. Should only a try count as having replied?
3. **An opened slip can suggest a question that its senders have all answered, and doesn't say so.**
   After Amina's 28 to 50 - 38 and 26 to 52 - 38, it still says "Ask S3 (52 - 38)", if the bank has no
   other. Her 26 has already settled it.
4. **Long topics look the same in the list that t opens.** It cuts them at 44 characters, even on a
   terminal of 160 columns. So "Addition of two-digit numbers with regrouping, week 3" and the same
   for week 4 can't be told apart until one is chosen.
5. **One bad byte in one message stops the whole file from loading.** An emoji that a gateway has cut
   in half is enough. The error is "it isn't UTF-8 text", with no line number to find it by.
6. **What a phone types can hide an answer, or split a pupil.** `1½`, `85👍` and `85` with a zero-width
   space have no answer. `Wanjirũ` is two pupils who look the same, if its ũ is one character in one
   row and a u with a combining mark in another.
