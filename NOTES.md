# Notes

## Open questions
- **Is the MW in "5 MW×2" a unit?** Here it isn't, so "5 mW×2" is the same answer. × is the same as
  x, and "MWx" isn't a unit, so the two rules can't both hold there. "5 MW × 2" and "2×5 MW" are
  told from mW. The alternative is for × to end a unit, and then "5 MWx2" is a miss for "5 MW×2".

## Rules that must always hold
1. Moving a phrase, or rewording what's around it, keeps its history.
2. Changing an answer starts it afresh. A rewrite keeps a phrase's history exactly when a review
   would accept the new text for the old.
3. While I'm asked for an answer, no exact copy of it is on the screen, except what I type.
4. A phrase that I miss comes back sooner than if I'd got it right.
5. A review asks every phrase that's due, once, and no others. No phrase is put off for ever.
6. What I've written and answered is never lost silently, and a file that the program can't read
   is never overwritten, except by Ctrl-O once the warning has offered that.

## Other rules that a user would notice
- An answer is right whatever its capitals (but for a unit's m or M), extra spaces or typography
  (’ for ', – for -, ² for 2). Accents, punctuation and spelling count. After a digit, a power or a
  fraction is typed as in 10^5 and 1 1/2, and a lowered digit as in 101_2.
- A sign's typed form, which README.md lists, goes for all its spellings: "ohm" for ω as well as Ω,
  and "u" for a Greek mu. Two single quotes are the same as a double one, since ′′ is the same as ″.
- An answer that's changed and then changed back has its history again, unless it was reviewed in
  between.
- A phrase that's deleted and typed again starts afresh. It moves by cut and paste.
- A phrase is on one line, and can't hold another. A line break that's typed in one goes after it.
- A selection takes the whole of any phrase that it touches.
- Backspace and Delete step over a phrase's bracket, and remove the phrase once it's empty. A phrase
  that's empty, or has only spaces and invisible characters, is never asked.
- A copy of a phrase starts with the history that the original had when it was copied, and has its
  own from then on. Unmarking a phrase ends its history, unless that's undone.
- The clipboard is the program's own, and is saved with the notes, so a phrase can be cut in one
  sitting and pasted in the next. Text from the terminal's paste is plain.
- Undo goes back as far as the last answer that was checked, so it never takes back a result.
  Ctrl-Z does nothing in a review, and never suspends the program.
- A new phrase is due at once. Days are those of the local time zone, and a wait counts from the day
  of the answer. If the last result is dated two or more days ahead, the phrase is due.
- An exact copy counts inside a word too, as "art" does in "start", and the whole word is covered.
- A checked answer is shown in full, even if a later blank shares it.
- Copies of every open answer are covered, not just the current one's, whatever their typography,
  spaces or line breaks. A copy that's whole words may also differ in capitals, accents and hyphens.
  Whole words that would be marked right are copies too, with their signs: "+/-5 %" for "±5%".
- Within 25 words of a blank, its answer's telling words are covered too, as are their other forms
  ("duties" for "duty") and longer words that begin with them. Common words such as "the" aren't
  telling, and nor are those of one or two letters.
- If an exact copy of the current answer is in the review's title, its row of keys or any of the
  four margin words, on the screen or not, none of those shows while its question is open. The dots
  and the colored bars stay, and every key works.
- The hint after Enter on an empty blank isn't shown if it has the current answer.
- A warning about saving always shows, with the current answer left out. The answer is also left out
  where the way that the screen is drawn would spell it, as with a tab's spaces, a dot or a bar.
- Enter on an empty blank records nothing, and skipping a blank drops what was typed in it.
- If a save fails, the bottom row says why and it's tried again. Ctrl-Q then has to be pressed twice.
  If the program ends unsaved, it prints the file's contents and exits with 1, or by its signal.
- If another program changes the file, nothing more is saved until Ctrl-O overwrites it. That's
  noticed at the next change, or at Ctrl-S. A file that has been removed is then written again.
- Quitting, by Ctrl-Q, Ctrl-C or a signal, writes a removed file again too, and if it can't, that's
  a failed save. With nothing unsaved, it leaves alone a file that was replaced or can't be looked
  at, with no warning. New notes that weren't changed make no file.
- `--print` fails if the file is missing. On a terminal it shows a control character as ?, as the
  screen does, and otherwise it prints the exact text.
- Ctrl-C with nothing selected saves and quits, with the exit code 130.
