# Notes

## Open questions
- **Should two presses that arrive together overrule a miss in a list?** The screen is drawn after
  all the keys that have arrived, so a double Ctrl-A over a slow connection can overrule before the
  question is seen, against rule 11. Here it does, since the same key pressed next is to overrule.
  The result then shows the phrase, and Ctrl-Z takes it back. The alternative is to ignore a second
  press that comes very soon after the first.

## Rules that must always hold
1. Moving a phrase, or rewording what's around it, keeps its history.
2. A rewrite keeps a phrase's history exactly when the new text is that phrase's answer or one of
   its other answers. Any other change of answer starts it afresh, with no other answers.
3. While I'm asked, the screen has no exact copy of an answer that this blank accepts, its own,
   another or its list's, except what I type.
4. A miss that stands comes back sooner than a right answer would.
5. A review asks every phrase that's due, and no others. Each answer that I check gives exactly one
   phrase exactly one result, and overruling changes only that result. No phrase gets two results in
   a review, or is put off for ever.
6. What I've written and answered is never lost silently, and a file that the program can't read
   is never overwritten, except by Ctrl-O once the warning has offered that.
7. A clue is the start of its blank's own phrase, and has three letters at most.
8. Asking for a clue records nothing, and changes neither my notes nor what I've typed.
9. From the start of a review until I leave it myself, no key changes the text of my notes.
10. Undo can bring back anything that I've deleted since opening the notes or last checking an
    answer.
11. While a list has another open blank, a miss is only overruled after I've been shown which phrase
    gets the credit.

## Other rules that a user would notice
- An answer is right whatever its capitals (but for a unit's m or M), extra spaces or typography
  (’ for ', – for -, ² for 2). Accents, punctuation and spelling count. After a digit, a power or a
  fraction is typed as in 10^5 and 1 1/2, and a lowered digit as in 101_2.
- An ordinal's raised ending is all the raised letters after a digit, whichever digit that is, if
  they spell st, nd, rd or th in any capitals. Any others are a power, as in 2ⁿᵈˣ or the French 1ᵉʳ,
  and so is a raised bracket, as in 2⁽ⁿ⁺¹⁾.
- A sign's typed form, which README.md lists, goes for all its spellings: "ohm" for ω as well as Ω,
  and "u" for a Greek mu. Two single quotes are the same as a double one, since ′′ is the same as ″.
- An answer that's changed and then changed back, to any wording that it accepted, has its history
  and its other answers again, unless it was reviewed or given another answer in between.
- The old wording that a rewrite makes another answer is spelled as it was when the phrase was last
  reviewed, or its other answers were last changed.
- Other answers go wherever the history does. A line break in one is a space. A phrase that's empty
  can't be given one.
- An answer that Ctrl-E refuses is cleared, and one that's typed but not added is dropped. While the
  other answers are open, Ctrl-Z only takes back what was changed there.
- An overruled result keeps the date of the miss, even after midnight.
- Ctrl-G keeps the selection. An empty phrase can be grouped, and a grouped phrase counts toward its
  line's list whether or not it's due.
- A review draws braces only around open blanks, just as it draws no brackets.
- After an answer fills another blank of its list, Tab and Shift-Tab go back to mine, as Enter does.
- A message takes the status row until the next key. So do a review's totals, once I've left it.
- A phrase that's deleted and typed again starts afresh. It moves by cut and paste.
- A phrase is on one line, and can't hold another. A line break that's typed in one goes after it.
- A selection takes the whole of any phrase that it touches.
- Backspace and Delete step over a phrase's bracket, and remove the phrase once it's empty. A phrase
  that's empty, or has only spaces and invisible characters, is never asked.
- A copy of a phrase starts with the history that the original had when it was copied, and has its
  own from then on. Unmarking a phrase ends its history, unless that's undone.
- The clipboard is the program's own, and is saved with the notes, so a phrase can be cut in one
  sitting and pasted in the next. Text from the terminal's paste is plain.
- Undo goes back as far as the last answer that was checked, so it never takes back a result. In a
  review Ctrl-Z only takes back an overruling, and it never suspends the program.
- A typed word is undone with the space or line break before it, or with a Ctrl-K or Ctrl-U just
  before it. A run of Backspaces goes on through brackets and lines. Each Delete is a step of its
  own, except within one phrase. Moving the cursor ends a word or a run.
- A paste that the terminal sends as plain keys is undone as typing is, and one of over 16 MB takes
  more than one step.
- A new phrase is due at once. Days are those of the local time zone, and a wait counts from the day
  of the answer. If the last result is dated two or more days ahead, the phrase is due.
- An exact copy counts inside a word too, as "art" does in "start", and the whole word is covered.
- A checked answer is shown in full, even if a later blank shares it.
- Copies of every open answer are covered, not just the current one's, whatever their typography,
  spaces or line breaks. A copy that's whole words may also differ in capitals, accents and hyphens.
  Whole words that would be marked right are copies too, with their signs: "+/-5 %" for "±5%".
- An open question's other answers are covered as its own is, in all of these ways.
- Within 25 words of a blank, its answer's telling words are covered too, as are their other forms
  ("duties" for "duty") and longer words that begin with them. Common words such as "the" aren't
  telling, and nor are those of one or two letters.
- Accents don't count in the first six letters of a nearby word, and a digit isn't one of them.
- The current answers are all that the current blank accepts: its own, its other answers, and those
  of its list's open blanks. In the program's own words, an exact copy of one counts, and so do
  whole words that would be marked right. So "solid" gives away [Solid], but "review" not [E].
- If a current answer is in the review's title, its row of keys or any of the four margin words, on
  the screen or not, none of those shows while its question is open. The dots and the colored bars
  stay, and every key works.
- An underscore gives away a current answer that's only underscores and spaces, in any typography,
  or that has eight in a row. Blanks are then drawn with ▪, or the next sign that no current answer
  has. For an answer such as [_id] they stay underscores, and one that would spell it is left out.
- The hint after Enter on an empty blank isn't shown if it has a current answer.
- A clue never spells a current answer, and only an exact copy stops it. So [Tuesday] with the other
  answer "tue" gets `Tue…`.
- A clue leaves out its "clue:" or its "…" if that would give away a current answer. It isn't
  shortened for an answer that only another blank accepts.
- An invisible character in a clue, such as a soft hyphen, is drawn as it is in the page, and isn't
  a letter. Ctrl-N leaves the page where it's scrolled to.
- A warning about saving always shows, with the current answers left out. They're also left out
  where the way that the screen is drawn would spell one, as with a tab's spaces, a dot or a brace.
- Enter on an empty blank records nothing, and skipping a blank drops what was typed in it.
- If a save fails, the bottom row says why and it's tried again. Ctrl-Q then has to be pressed twice.
  If the program ends unsaved, it prints the file's contents and exits with 1, or by its signal.
- If another program changes the file, nothing more is saved until Ctrl-O overwrites it. That's
  noticed at the next change, or at Ctrl-S. A file that has been removed is then written again.
- Quitting, by Ctrl-Q, Ctrl-C or a signal, writes a removed file again too, and if it can't, that's
  a failed save. With nothing unsaved, it leaves alone a file that was replaced or can't be looked
  at, with no warning. New notes that weren't changed make no file.
- `--print` fails if the file is missing. On a terminal it shows a control character as ?, as the
  screen does, and otherwise it prints the exact text.
- Ctrl-C with nothing selected saves and quits, with the exit code 130.
