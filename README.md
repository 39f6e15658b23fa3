# Notes That Quiz Back

A study notes editor for the terminal. Mark the phrases that you want to remember, and on the day
that they're due they become blanks in the page, for you to fill in where they belong.

```
 review                                                      ●○○
shaky ┃ A fire needs heat, fuel and oxygen.
  new ┃ Use fo______ on burning liquids. ░░░ floats on top.
 weak ┃ Test the alarm every ________.

 enter check  tab skip  ^N clue  ↑↓ scroll  esc stop
```

## Running it

    stet build
    tmp/main notes.json            # opens the notes, or starts new ones
    tmp/main notes.json --print    # prints them as plain text

To try it, type `Foam smothers oil fires, so use foam`, and press Ctrl-K to mark the last word. Press
Ctrl-R, type `foam` and press Enter. Ctrl-Q quits. Notes and results are saved in the one file
within a second of each change. To bring in notes that you already have, paste them. Files from
earlier versions open as they are, but those versions refuse one that has other answers or lists.

| While writing | |
|-|-|
| Arrows, Home, End, Page Up, Page Down | Move. Ctrl goes by words or to the page's ends, and Shift selects |
| Ctrl-K | Mark the selection or the word at the cursor. With neither, open a phrase to type in, and press it again to close that |
| Ctrl-U | Unmark |
| Ctrl-E | Open the other answers of the phrase at the cursor |
| Ctrl-G | Group the selected phrases, or those on the cursor's line, into a list. If they're all grouped, ungroup them |
| Ctrl-X, Ctrl-C, Ctrl-V, Ctrl-A | Cut, copy, paste, select all. This is how to move a phrase with its history |
| Ctrl-Z, Ctrl-Y | Undo, redo |
| Ctrl-W | Go to the next weak phrase |
| Ctrl-R | Review what's due |
| Ctrl-S, Ctrl-Q | Save now, quit |

A phrase is shown in brackets. Typing outside them rewords its surroundings and keeps its history.
Typing inside them changes its answer, which starts it afresh, unless the new text is one of its
other answers.

Each paste or cut is one step of undo. So is a run of Backspaces, and so is a typed word, even over
a selection. Undo can bring back anything that you've deleted since opening the notes or last
checking an answer.

| While reviewing | |
|-|-|
| Enter | Check the answer, and then go on. Type `?` if you don't know it |
| Ctrl-N | Show a clue: the phrase's first letter, and one more with each press, up to three |
| Ctrl-T (typo) | Make the miss that's showing correct |
| Ctrl-A (accept) | The same, and keep what you typed as another answer |
| Ctrl-Z | Take back either of those, with any answer that it added |
| Tab, Shift-Tab | Skip to the next blank, or the previous one |
| Up, Down, Page Up, Page Down | Look around the page |
| Esc, Ctrl-R | Go back to writing. What you haven't answered stays due |

Going on from the last result shows the page and the totals. You're still in the review, where you
can scroll, save and quit, but no key or paste changes your notes or a result.

`░░░` covers what would give an answer away: its copies anywhere in the notes, and its words nearby.
Within 25 words of a blank, that takes in any word with the same first six letters as one of the
answer's, whatever its capitals, such as `pasteurised` for `[pasteurisation]`. The same goes for
other answers. Many forms that differ sooner are covered too, such as `duties` for `[duty]`, but not
all: `knife` still shows for `[knives]`.

If an answer that the blank accepts is in the title, the keys or a margin word, all of those go until
it has been checked. If underscores would give it away, as they would `[_]`, every blank is drawn
with another sign until then, as in `▪▪▪▪▪▪▪▪`.

A new phrase is due at once.
A miss comes back tomorrow. Correct answers in a row wait 3, 7, 14, 30, 60, 120 and then 240 days.
The margin names each row's weakest phrase: **weak** (missed last time), **new**, **shaky** (one or
two correct in a row) or **solid**.

An overruled miss is replaced, so the history, wait, margin and totals are those of a right answer.
A result is final once you go on or stop. A correct one can't be overruled, and nor can a `?`.

## Clues
While a question is open, Ctrl-N shows how its phrase begins. For `[salmonella]` the status row reads
`clue: s…`, then `clue: sa…`, then `clue: sal…`. The letters are the phrase's own, with its capitals
and accents. A digit or a sign is a letter, and a space shows but doesn't count, as in `clue: 90 m…`.
In a list, the clue is for the blank that you're in.

A clue never has an exact copy of an answer that the blank accepts. So it stops at `CO…` for
`[CO2]`, and at `Mo…` for `[Monday]` with the other answer `Mon`. A phrase of one letter only gets
`clue: …`. A clue may still be enough to be marked right, as `90` is for `[90°]`.

It isn't typed for you, and costs nothing: your answer is marked, scheduled and overruled as any
other is. It stays while you type or scroll, and goes when you check an answer, skip or stop. The
next press then starts from one letter again.

## Other answers
A phrase can have other answers, such as `EHO` for `[Environmental Health Officer]`. A review marks
them right, and then shows the phrase as written. Until then they're covered, just as its own is.

The status row lists them for the phrase at the cursor, and Ctrl-E opens them all. There, type one
and press Enter to add it, or choose one with Up and Down and press Delete to remove it. Esc goes
back to the page. Each change is one step of undo, and changes no result. An empty answer, `?`, or
one that the phrase already accepts is refused.

They go wherever the history goes. Rewriting a phrase as one of them keeps its history, and the old
wording becomes another answer. Any other change starts it afresh, with none. Changing it back
restores both, unless it was reviewed or given another answer in between.

## Lists
A grouped phrase is drawn in braces, and so is its open blank. A list is the grouped phrases on one
line, or on consecutive lines that have exactly one each. So there are two lists here:

    - {cleaning}
    - {cooking}
    Fire needs {heat}, {fuel} and {oxygen}.

A list can be answered in any order. What you type is tried against its own blank, and then against
the list's other open blanks in page order. The first that accepts it gets the correct result. If
that's another blank, yours stays open and is asked next. If none does, it's a miss for yours.

Overruling only ever credits the blank that you're in, even if you meant another. So while its list
has another open blank, Ctrl-T or Ctrl-A first changes nothing, and says
`Press again if you meant: heat`. The same key, pressed next, overrules. Any other key drops the
question.

## The same answer
A review marks an answer right, and a rewrite keeps its history, by the same rules.

Accents, punctuation and spelling count. Extra spaces don't, and nor does typography, such as ’ for
', – for - or ² for 2.

Capitals don't count, except for the m or M that begins a unit, so `30 MA` is a miss for `30 mA`. A
unit is a whole run of letters: m or M, and then A, V, W, Wh, J, Ω or ohm, in any capitals. No other
capital counts, so `mPa` and `MPa` are the same answer, as are `mAh` and `MAh`. Since ×
is the letter x, a unit that touches one isn't a unit: `5 mW×2` is the same answer as `5 MW×2`, but
`5 mW × 2` isn't `5 MW × 2`.

A sign that a keyboard lacks is the same as its typed form.

| Sign | × | µ | Ω | ′ | ″ | ≤ | ≥ | ± | ° |
|-|-|-|-|-|-|-|-|-|-|
| Typed | `x` | `u` | `ohm` | `'` | `"` | `<=` | `>=` | `+/-` | a space, unless the answer has nothing else |

A space beside a digit only counts if there's a digit on its other side too. So `30mA` is `30 mA`
and `8C` is `8°C`, but `11/2` isn't `1 1/2`, which is how `1½` is typed.

After a digit, a raised digit or letter is a power, so `10⁵` is typed `10^5` and `2ⁿ` is typed
`2^n`. The raised endings of `1ˢᵗ`, `2ⁿᵈ`, `3ʳᵈ` and `4ᵗʰ` are plain letters, and so are º and ª.

## Limits
- Work can be lost. Quitting doesn't restore a file that was emptied from outside. Closing the
  terminal drops whatever is "Not saved". One refused Ctrl-Q counts until a save succeeds, so the
  next one quits however much later it comes. Ctrl-O keeps no copy of what it overwrites.
- Some fair answers are misses: `x^2` for `[x²]`, `1 1/2` for `[1¹⁄₂]`, `istanbul` for `[İstanbul]`,
  and `8C` for `[8ºC]`, whose º only looks like a degree sign.
- A short answer such as `[g]` covers much of the page. Two Russian or Greek letters count as a
  telling word, so nearby words that begin with them are covered.
- Selecting part of a phrase and typing replaces all of it, with its history.
- Ctrl-K splits a word at a soft or non-breaking hyphen.
- From the end of the notes, Ctrl-W passes over a phrase at their very start.
- A long path or a long miss runs off its row, and a very long line is slow.

## What's proved
Each part says where its proofs stop. What lies beyond that is only tested.

**Moving and rewording**
- Typing or pasting plain text among plain text leaves every phrase and its history as it was. So do
  Backspace and Delete there, except that they may remove an empty phrase.
- Cutting puts the selected phrases on the clipboard as they are, and pasting puts them in the page
  as they are, at the cursor or in place of a selection.
- Typing over a selection, or deleting it, changes nothing outside it.
- Marking and unmarking change no text. Marking changes no other phrase, and a new one has no
  results. Unmarking changes only the selection, or else one phrase beside the cursor.
- Undo and redo only go to pages that there have been since the last answer was checked.
- Each paste or cut is its own step of undo. Typing never shares one with Backspace or Delete.

Only tested: which key does what while writing, where the cursor goes, which letters are deleted or
marked, that a line break in a phrase goes after it, that a word or a run of Backspaces is one step,
and that undo can bring back whatever was deleted.

**Changing an answer**
- Typing or pasting plain text with no line break in a phrase changes just that phrase's text, at
  the cursor. Deleting there does too, unless it only steps over a bracket or removes an empty
  phrase.
- A phrase that's rewritten as an answer that it accepts keeps its results, and accepts just what it
  did before. Rewritten as anything else, it's left with none of its results or other answers. That
  holds however many edits it takes.
- A rewrite never groups or ungroups a phrase.
- Setting a phrase's other answers is one step of undo, and changes no result and no other phrase.
- Grouping is one step of undo, and changes nothing but whether the chosen phrases are grouped.

Only tested: which two answers count as the same, here and in a review, the keys that Ctrl-E offers,
and which answers it refuses.

**Reviewing**
- Ctrl-R makes one question for each phrase that's due, and no others. None can be answered twice,
  and the review isn't finished until they're all answered.
- Only Esc or Ctrl-R leaves a review, and until then no key or paste changes the text of the notes.
  Once it's finished, none changes a result either.
- Checking an answer gives exactly one phrase exactly one result, dated today. It's a correct one
  for the current blank if that accepts the answer, or else for the first open blank of its list
  that does. If none does, it's a miss for the current blank.
- Ctrl-T and Ctrl-A make the miss that's showing correct, unless it was for `?`, and change no other
  result. Ctrl-T then leaves the phrase just as a right answer would have, and Ctrl-A also adds what
  was typed to its other answers. Ctrl-Z leaves it just as the miss did.
- While the miss's list has another open blank, overruling takes the same key twice in a row, and
  the first press changes nothing.
- Only the result that's showing can change, and going on always moves to an open question or
  finishes the review. No other key of a review changes the page, and nothing else records a result
  or marks one again.
- A missed phrase is due from the next day on, which is always sooner than the 3 to 240 days that a
  correct answer earns.
- No wait is longer than 241 days, and a wait goes down by one each day. A phrase that's due stays
  due until it's answered, unless a wrong clock has dated one of its results in the future.

Only tested: which phrases make a list, that your blank is asked next after filling another, naming
the phrase before a second Ctrl-T or Ctrl-A, the totals, the exact waits, the margin, editing what's
typed in a blank, and that today is the local date.

**Hiding an answer**
- Each phrase that's still to be answered is a blank. Apart from the sign that all the blanks are
  drawn with, it looks the same whatever its answers are.
- Every exact copy of those phrases' answers and other answers is covered, anywhere in the notes.
  The exception is while a result shows. Its phrase is then shown in full, so checking
  `[fire warden]` shows the answer to a later `[fire]`.
- While a question is open, no row of the screen has an exact copy of an answer that its blank
  accepts, apart from what you've typed. That includes the margin, the keys, messages and a clue. A
  last pass searches each row and erases any copy, and it's proved to finish with none left.

An exact copy here has the very same characters. The first two rules are proved of the code that
decides what to hide, and not of the code that draws it.

Only tested: the drawing, choosing the blanks' sign, telling your typing from the rest, covering
nearby words and copies with other capitals or typography, leaving out the title, keys and margin
words, and that nothing else is hidden. So is erasing a copy that only the drawing makes, as from a
tab's spaces, if it runs over two rows. Generated pages check that the answer is neither on a row
nor across the rows of a line.

**Clues**
- A clue's letters are the start of the current blank's own phrase, and there are three at most.
- Ctrl-N in a review doesn't change the notes, a result or what's been typed. While a result shows,
  it gives no clue.
- Only Ctrl-N gives a clue, and none is carried over to another blank, a result or a new review.

Only tested: putting the clue on the status row, that each press adds a letter until that would
spell an answer, that the clue stays while you type, that skipping the only open blank drops it, and
that Ctrl-N does nothing while you're writing.

**Saving**
- Every edit, undo, copy or result that changes the notes or the clipboard marks them as unsaved.
  Trying to save them leaves a warning, unless a save of exactly those notes succeeds.
- What's saved reads back as the same notes, clipboard, histories, other answers and groups.
- Nothing is written unless the file was missing at the start, or was read as notes. An empty file
  is read as new notes.
- A save is only forced over another program's change while the warning offers Ctrl-O.

Only tested: when a save is tried, that an ordinary save stops at another program's change, noticing
a removed file, what quitting does, and what reaches the disk. The tests have each kind of change,
each way to quit, a failing disk, a crash, a power loss and two copies at once.

The proofs don't rule out a panic. Indexes and the cursor's place are checked as the program runs,
and a panic takes back just the key that caused it. Generated keys and window sizes test for one,
and a script runs the built program on a megabyte of notes with 10,000 phrases, both as they are and
as one list.

## The code
| In src/ | |
|-|-|
| schedule, answer, phrase | Review dates, what counts as the same answer, and a phrase with its history and other answers |
| page, editor, undo | The notes, and every way to change them |
| words, copies, lookalikes, repeats, veil | What gives an answer away |
| lists, review, clue | Which phrases make a list, one sitting's questions and results, and a phrase's first letters |
| layout, screen, app, writing, other_answers, quiz, view | The screen and its keys |
| saved, notes_file, main | The file, and starting and stopping |
| proofs/page | Lemmas about a page's bytes |
