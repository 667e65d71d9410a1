# Notes

## Open questions
- **Is 1/3 "exactly the pupil's answer" when a slip gives 2/6?** Taken as yes: answers are compared
  by exact value, since pupils are taught to simplify. Nothing is rounded, so 0.33 isn't 1/3.
- **May one of two slips give the right answer to a suggested question?** Taken as yes, since the
  two answers still differ. A question that both get wrong is preferred.
- **Should two slips be tried together on one answer?** Taken as no. Enough slips in a row could
  explain nearly anything, so such an answer stays unexplained.

## Rules that must always hold
1. A slip is offered only if carrying it out gives exactly the pupil's answer.
2. When several slips fit an answer, I see them all.
3. An answer that no slip gives stays unexplained, and a right answer is never blamed on a slip.
4. A suggested question comes from the bank, and gives different answers under the two slips.
5. No reply goes missing, and narrowing shows just the topic and class that I chose.
6. The working that I'm shown is the working that gave the answer, and the correct working is
   correct.
