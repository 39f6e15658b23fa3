# Notes

## Open questions
- **Is a change of capitals a change of answer?** Here it isn't. A review accepts "co" for "CO", so
  rewriting one as the other keeps the history. That suits a phrase that moves to the start of a
  sentence, but can't tell mW from MW.
- **Does deleting a phrase and typing it again elsewhere count as moving it?** Here it doesn't: a
  phrase moves by cut and paste. The same words, such as "30 days", often answer different
  questions, and a new fact shouldn't inherit an old one's long wait.
- **Is "art" in "start" an exact copy?** Here it is, so the whole word is hidden. An answer of one
  common letter therefore hides much of the page.

## Rules that must always hold
1. Moving a phrase, or rewording what's around it, keeps its history.
2. Changing an answer starts it afresh.
3. While I'm asked for an answer, no exact copy of it is on the screen, except what I type.
4. A phrase that I miss comes back sooner than if I'd got it right.
5. A review asks every phrase that's due, once, and no others. No phrase is put off for ever.
6. What I've written and answered is never lost silently, and a file that the program can't read
   is never overwritten.
