# Reviews

## 2027-01-09, of 98f026f
**No bug found.**

### What was tried
All of it was through the built program, on a terminal.
- About 110 messages at the edges of the reading rules: punctuation, two answers, remainders, mixed
  numbers and divisions that are sent back.
- Files that are empty, cut short, joined together, swapped, badly quoted, not UTF-8, piped, reached
  through a link, or removed while in use.
- Saving twice, beside links, a folder and a pipe with the same names, in a removed folder, and with
  a write that fails.
- A model written afresh from README.md and NOTES.md, on 40 random banks of subtractions. Each pupil's
  counts, main slip and saved questions agreed with it, with and without l and t.
- 120 runs of random keys, clicks and resizes down to 1 × 1, half of them with odd text and the
  longest numbers. None panicked or hung.
- 200,000 replies, from one pupil, 20, 5,000, 200,000 or no name, with a bank of 10,000 questions.
  Loading took under a second, and opening, p, l, v and s each took under half a second.

### For the owner to decide
Each of these was seen. None breaks a written rule, but each could hurt a user. The likeliest to
matter are first.

1. **Two pupils with one name in a class are one pupil.** If two Aminas in a class send 75 and then 85
   to 47 + 38, l hides the first one's slip, and nobody follows her up. In the other direction,
   `Amina` and `amina` are two pupils, so her 85 doesn't replace her 75. Should the replies have a
   column that tells pupils apart, such as a phone number?
2. **A correction with any other word in it isn't read.** After `75` and then `85 sorry` to 47 + 38,
   the pupil is still under "Forgets the carry" with l on. `85 thanks`, `Ans: 47+38=85`, `38+47=85`
   and `Jibu: ni 85` have no answer either. Should more be understood?
3. **Some right answers are marked wrong, or blamed.** `Ans.5` for 1.5 ÷ 3 is under "Ignores the
   decimal point", as README.md warns. For 47 + 38, `Ans: - 85` and `Ans. - 85` are read as -85, and
   `Ans..85` as 0.85. `0.333...` for 1 ÷ 3 is wrong, and `1.2...` for 11 ÷ 9 is under "Writes the
   remainder as a decimal". Should these be listed as having no answer?
4. **Sending back a division that has a remainder is right.** After `3.2` and then `17/5` to 17 ÷ 5,
   l shows the pupil as having put it right, though they may only have copied the question.
5. **One sum under two ids is two questions.** With `52 - 38` as both S3 and S9, a pupil who has
   replied to S3 is asked S9, and s saves it. One who sends 26 to both has it counted twice, which
   outweighs a 478 for 620 - 158 and makes a slip likeliest where it would be undecided.
6. **Two answers with just a comma between them can be one number.** After `425` and then `315,425`
   to 268 + 157, l shows one wrong answer in place of the right one.
7. **An export that doesn't quote its cells can lose replies with no warning.** If one message starts
   with `"` and a later one ends with it, the rows from one to the other become one message, as CSV
   has it. Five rows loaded as two replies, with commas or with tabs. Any other stray quote that was
   tried stopped the whole file from loading.
8. **Replies with no name count as one pupil for each class.** Five of them under a slip show as
   "Pupils 1", so the slip looks rarer than it may be.
9. **A long topic hides the chosen class.** At 80 columns, with l on and the topic "Addition of
   two-digit numbers with regrouping, week 3", nothing on the first screen says that the replies are
   narrowed to a class.
10. **A no-break space isn't a space in the middle of a cell.** With one, `1 1/2` has no answer and
    `17 / 5` in the bank is set aside. `4 East` becomes a second class that looks like the first.
