# Notes

## Rules that must always hold
1. Moving a phrase, or rewording what's around it, keeps its history.
2. A rewrite keeps a phrase's history exactly when the new text is that phrase's answer or one of
   its other answers. Any other change of answer starts it afresh, with no other answers.
3. While I'm asked, the screen has no exact copy of an answer that this blank accepts, its own,
   another or its list's, except what I type.
4. A miss that stands comes back sooner than a right answer would.
5. A review asks every phrase that's due, and no others. Each answer that I check gives exactly one
   phrase exactly one result, and overruling changes only that result. No phrase gets two results in
   a review, or is put off for ever.
6. What I've written and answered is never lost silently, and a file that the program can't read
   is never overwritten, except by Ctrl-O once the warning has offered that.
7. A clue is the start of its blank's own phrase, and has three letters at most.
8. Asking for a clue records nothing, and changes neither my notes nor what I've typed.
9. From the start of a review until I leave it myself, no key changes the text of my notes.
10. Undo can bring back anything that I've deleted since opening the notes or last checking an
    answer.
11. While a list has another open blank, a miss is only overruled by the same key twice in a row,
    and the first press names the phrase that gets the credit. Two presses that arrive together
    overrule before that name is drawn, and Ctrl-Z takes that back.

## Other rules that a user would notice
**Writing**
- A phrase is on one line, and can't hold another. A line break that's typed in one goes after it.
- Backspace and Delete step over a phrase's bracket, and remove the phrase once it's empty. A phrase
  that's empty, or has only spaces and invisible characters, is never asked, and can be grouped but
  not given another answer.
- A history only moves by cut and paste. A copy starts with the history that the original had then,
  and has its own from then on. Unmarking a phrase, or deleting it and typing it again, ends it.
- The clipboard is the program's own, and is saved with the notes. The terminal's pastes are plain.
- A selection takes the whole of any phrase that it touches.
- Ctrl-G is one step of undo, and keeps the selection. A phrase stays grouped when it's rewritten.
- Undo never takes back a result. A typed word is undone with the space or line break before it, or
  with a Ctrl-K or Ctrl-U just before it. A run of Backspaces goes on through brackets and lines,
  and a run of Deletes only within one phrase. Moving the cursor ends a word or a run.
- A paste that the terminal sends as plain keys counts as typing, and one of over 16 MB takes more
  than one step of undo.
- A message takes the status row until the next key. So do a review's totals, once I've left it.

**Answers**
- After a digit, a lowered digit is typed as in 101_2, and a raised bracket begins a power. Raised
  letters are an ordinal's ending, whichever the digit, if together they spell st, nd, rd or th in
  any capitals. So 2ⁿᵈˣ and the French 1ᵉʳ are powers.
- A sign's typed form goes for all its spellings: "ohm" for ω as well as Ω, and "u" for a Greek mu.
  Two single quotes are the same as a double one, since ′′ is the same as ″.
- The old wording that a rewrite makes another answer is spelled as it was when the phrase was last
  reviewed, or its other answers were last changed. A line break in another answer is a space.
- An answer that Ctrl-E refuses is cleared, and one that's typed but not added is dropped. While the
  other answers are open, Ctrl-Z only takes back what was changed there.

**Reviewing**
- Days are those of the local time zone. A wait counts from the day of the answer, even if that's
  overruled after midnight. If the last result is dated two or more days ahead, the phrase is due.
- Enter on an empty blank records nothing, and skipping a blank drops what was typed in it.
- A grouped phrase counts toward its line's list whether or not it's due. After an answer fills
  another blank of its list, Tab and Shift-Tab go back to mine, as Enter does.
- A review draws no brackets, and braces only around open blanks. Ctrl-Z never suspends it.
- Only an exact copy of an answer that its blank accepts stops a clue, so [Tuesday] with the other
  answer "tue" gets `Tue…`. An invisible character in a clue is drawn as it is in the page, and
  isn't a letter. Ctrl-N leaves the page where it's scrolled to.

**Hiding an answer**
- Copies of every open question's answers are covered, whatever their typography, spaces or line
  breaks. A copy inside a word, as "art" is in "start", covers the whole word. A copy that's whole
  words may also differ in capitals, accents and hyphens, or in any way that would still be right,
  as "+/-5 %" does from "±5%".
- Near a blank, only its answers' telling words count. A word is telling if it has a digit, or has
  three bytes or more and isn't a common one such as "the". Longer words that begin with one are
  covered too. Accents don't count in the first six letters, and a digit isn't one of them.
- The current answers are the current blank's own, its other answers, and those of its list's open
  blanks. The program's own words give one away if they have an exact copy of it, or whole words
  that would be right. So "solid" gives away [Solid], but "review" not [E]. Then:
  - The title, the keys and the four margin words all go, even if the one that has it isn't on the
    screen. The dots and the colored bars stay.
  - The hint after Enter on an empty blank goes, and so does a clue's "clue:" or its "…".
  - A warning about saving still shows, with the answer left out.
- A current answer is also left out where the drawing would spell it, as with a tab's spaces, a dot,
  a brace, or the blank before "id" for [_id].
- Underscores give away a current answer that has only underscores and spaces, in any typography, or
  has eight in a row. Blanks are then drawn with ▪, or the next sign that no current answer has.

**Saving and quitting**
- If a save fails, the bottom row says why and it's tried again. If another program changes the
  file, that's noticed at the next change or at Ctrl-S, and nothing more is saved until Ctrl-O
  overwrites it. A removed file is written again at those times, and on quitting.
- Ctrl-Q, a signal, and Ctrl-C with nothing selected all save and quit, Ctrl-C with the exit code
  130. If that save fails, Ctrl-Q has to be pressed twice, and the program prints the file's
  contents and exits with 1, or by its signal. With nothing unsaved, a file that was replaced or
  can't be looked at is left alone with no warning, and new notes make no file.
- `--print` fails if the file is missing. On a terminal it shows a control character as ?, as the
  screen does, and otherwise it prints the exact text.
