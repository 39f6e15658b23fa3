# Notes That Quiz Back

This is an editor for study notes that runs in a terminal. You type your notes, and mark the phrases
that you want to remember. On the day that a phrase is due it becomes a blank in the page, and you
type the answer where it belongs. A right answer puts the phrase off for longer each time, and a
miss brings it back tomorrow. You can move a phrase or reword its sentence without losing its
history.

## A first review
Build the program, and open a file. It starts new notes if the file is missing or empty.

    stet build
    tmp/main fire.json

Type `Foam smothers oil fires, so use foam`, and press Ctrl-K to mark the last word. In a window of
80 columns and 5 rows, you see this:

```
 fire.json                                            1 phrase · 1 due · 0 weak
  new ┃ Foam smothers oil fires, so use [foam]

 Not asked yet · due today
 ^K mark  ^U unmark  ^E answers  ^G group  ^R review  ^W weak  ^Z undo  ^Q quit
```

A new phrase is due at once, so press Ctrl-R to review it. The phrase becomes a blank, and the first
word is covered because it would give the answer away.

```
 review                                                                       ○
  new ┃ ░░░ smothers oil fires, so use ________


 enter check  tab skip  ^N clue  ↑↓ scroll  esc stop
```

Type `foam`, and press Enter to check it.

```
 review                                                                       ●
shaky ┃ Foam smothers oil fires, so use foam

 ✓ Right. Back in 3 days.
 enter go on  ↑↓ scroll  esc stop
```

Esc goes back to writing, and Ctrl-Q quits. Your notes and results are saved in the one file within
a second of each change. To bring in notes that you already have, paste them. To get them out as
plain text, run `tmp/main fire.json --print`.

## Writing
| Key | What it does |
|-|-|
| Arrows, Home, End, Page Up, Page Down | Move. Ctrl goes by words or to the page's ends, and Shift selects |
| Ctrl-K | Mark the selection or the word at the cursor. With neither, open a phrase to type in, and press it again to close that |
| Ctrl-U | Unmark |
| Ctrl-E | Open the other answers of the phrase at the cursor |
| Ctrl-G | Group the selected phrases, or those on the cursor's line, into a list. If they're all grouped, ungroup them |
| Ctrl-X, Ctrl-C, Ctrl-V, Ctrl-A | Cut, copy, paste, select all. This is how to move a phrase with its history |
| Ctrl-Z, Ctrl-Y | Undo, redo |
| Ctrl-W | Go to the next weak phrase |
| Ctrl-R | Review what's due |
| Ctrl-S, Ctrl-Q | Save now, quit |

A phrase is shown in brackets. Typing outside them rewords its surroundings and keeps its history.
Typing inside them changes its answer, which starts it afresh, unless the new text is one of its
other answers.

Each paste or cut is one step of undo. So is a run of Backspaces, and so is a typed word, even over
a selection. Undo can bring back anything that you've deleted since opening the notes or last
checking an answer.

## Reviewing
| Key | What it does |
|-|-|
| Enter | Check the answer, and then go on. Type `?` if you don't know it |
| Ctrl-N | While a question is open, show a clue: the phrase's first letter, and one more with each press, up to three |
| Ctrl-T (typo) | Overrule the miss that's showing, which makes it right |
| Ctrl-A (accept) | Do the same, and keep what you typed as another answer |
| Ctrl-Z | Take back either of those, with any answer that it added |
| Tab, Shift-Tab | Skip to the next blank, or the previous one |
| Up, Down, Page Up, Page Down | Look around the page |
| Esc, Ctrl-R | Go back to writing. What you haven't answered stays due |

A miss comes back tomorrow. Right answers in a row wait 3, 7, 14, 30, 60, 120 and then 240 days. The
margin names each row's weakest phrase: **weak** (missed last time), **new**, **shaky** (one or two
right in a row) or **solid**.

An overruled miss counts in every way as a right answer. You can't overrule a right answer or a `?`,
and a result is final once you go on or stop. Going on from the last result shows the totals. You're
then still in the review, where you can scroll, save and quit, but no key changes your notes.

### Clues
For `[salmonella]`, Ctrl-N shows `clue: s…`, then `clue: sa…`, and then `clue: sal…`. A clue isn't
typed for you, and costs nothing. It stays while you type or scroll. It goes when you check an
answer, skip or stop, and the next one starts from one letter again.

### Other answers
A phrase can have other answers, such as `EHO` for `[Environmental Health Officer]`. A review
accepts them, and then shows the phrase as written. Until then they're covered, just as its own is.

The status row lists them for the phrase at the cursor, and Ctrl-E opens them all. There, type one
and press Enter to add it, or choose one with Up and Down and press Delete to remove it. Esc goes
back to the page. Each change is one step of undo, and changes no result. An empty answer, `?`, or
one that the phrase already accepts is refused.

### Lists
A list can be answered in any order. Ctrl-G groups phrases, which are then drawn in braces. A list
is the grouped phrases on one line, or on consecutive lines that have exactly one each. So there are
two lists here:

    - {cleaning}
    - {cooking}
    Fire needs {heat}, {fuel} and {oxygen}.

What you type is tried against its own blank, and then against the list's other open blanks in page
order. The first that accepts it gets the right answer. If that's another blank, yours stays open
and is asked next. If none does, it's a miss for yours.

Overruling only ever credits the blank that you're in, even if you meant another. So while its list
has another open blank, Ctrl-T or Ctrl-A first changes nothing, and says
`Press again if you meant: heat`. The same key, pressed next, overrules. Any other key drops the
question.

## Fine points
### What counts as the same answer
Accents, punctuation and spelling count. Extra spaces don't, and nor does typography, such as ’ for
', – for - or ² for 2. The same rules decide whether a rewritten phrase keeps its history.

A sign that a keyboard lacks is the same as its typed form.

| Sign | × | µ | Ω | ′ | ″ | ≤ | ≥ | ± | ° |
|-|-|-|-|-|-|-|-|-|-|
| Typed | `x` | `u` | `ohm` | `'` | `"` | `<=` | `>=` | `+/-` | a space, unless the answer has nothing else |

A space beside a digit only counts if there's a digit on its other side too. So `30mA` is `30 mA`
and `8C` is `8°C`, but `11/2` isn't `1 1/2`, which is how `1½` is typed.

After a digit, a raised digit or letter is a power, so `10⁵` is typed `10^5` and `2ⁿ` is typed
`2^n`. The raised endings of `1ˢᵗ`, `2ⁿᵈ`, `3ʳᵈ` and `4ᵗʰ` are plain letters, and so are º and ª.

Capitals don't count, except for the m or M that begins a unit, so `30 MA` is a miss for `30 mA`. A
unit is a whole run of letters: m or M, and then A, V, W, Wh, J, Ω or ohm, in any capitals. No other
capital counts, so `mPa` and `MPa` are the same answer, as are `mAh` and `MAh`. Since × is the
letter x, a unit that touches one isn't a unit: `5 mW×2` is the same answer as `5 MW×2`, but
`5 mW × 2` isn't `5 MW × 2`.

### Rewriting a phrase
Other answers go wherever the history goes. Rewriting a phrase as one of them keeps its history, and
the old wording becomes another answer. Any other change starts it afresh, with none. Changing it
back to any answer that it had restores both, unless it was reviewed or given another answer in
between.

### What's covered
`░░░` covers an answer's copies anywhere in the notes, and its words within 25 words of its blank.
There it also covers any word with the same first six letters, whatever its capitals, such as
`pasteurised` for `[pasteurisation]`. Many forms that differ sooner are covered too, such as
`duties` for `[duty]`, but not all: `knife` still shows for `[knives]`.

If an answer that the blank accepts is in the title, the keys or a margin word, all of those go until
it has been checked. If underscores would give it away, as they would `[_]`, every blank is drawn
with another sign until then, as in `▪▪▪▪▪▪▪▪`.

### A clue's letters
The letters are those of the phrase whose blank you're in, with its capitals and accents. A digit or
a sign is a letter, and a space shows but doesn't count, as in `clue: 90 m…`.

A clue never has an exact copy of an answer that the blank accepts. So it stops at `CO…` for
`[CO2]`, and at `Mo…` for `[Monday]` with the other answer `Mon`. A phrase of one letter only gets
`clue: …`. A clue may still be enough for a right answer, as `90` is for `[90°]`.

### Older files
Files from earlier versions open as they are, but those versions refuse one that has other answers
or lists.

## Limits
- Work can be lost. Quitting doesn't restore a file that was emptied from outside. Closing the
  terminal drops whatever is "Not saved". One refused Ctrl-Q counts until a save succeeds, so the
  next one quits however much later it comes. Ctrl-O keeps no copy of what it overwrites.
- Some fair answers are misses: `x^2` for `[x²]`, `1 1/2` for `[1¹⁄₂]`, `istanbul` for `[İstanbul]`,
  and `8C` for `[8ºC]`, whose º only looks like a degree sign.
- A short answer such as `[g]` covers much of the page. Two Russian or Greek letters count as a
  telling word, so nearby words that begin with them are covered.
- Selecting part of a phrase and typing replaces all of it, with its history.
- Ctrl-K splits a word at a soft or non-breaking hyphen.
- From the end of the notes, Ctrl-W passes over a phrase at their very start.
- A long path or a long miss runs off its row, and a very long line is slow.

## What's proved, and what's only tested
A rule that's proved holds for every input, while a test tries only some. `stet prove` checks the
proofs, and `stet test --scripts` runs the tests. Whatever isn't called proved here is at most
tested.

**Editing.** It's proved that typing or deleting among plain text keeps every phrase that has text,
with its history, and that cutting and pasting move a phrase as it is. A rewritten phrase keeps its
results exactly when its new text is an answer that it accepted. Undo and redo only go to pages that
there have been since the last answer was checked. Which key does what, where the cursor goes, which
two answers count as the same, and that undo can bring back whatever was deleted are only tested.

**Reviewing.** It's proved that a review has one question for each phrase that's due and no others,
and that checking an answer gives exactly one phrase one result. Only the result that's showing can
be overruled, and that takes two presses while its list has another open blank. No key changes the
text of the notes until you leave the review. A miss comes back sooner than a right answer would,
and no wait is longer than 241 days. Which phrases make a list, naming the phrase before a second
press, the exact waits, the totals, the margin and today's date are only tested.

**Hiding.** It's proved that while a question is open, no row of the screen has an exact copy of an
answer that its blank accepts, apart from what you've typed. An exact copy has the very same
characters. The code that decides what to cover is proved to cover every exact copy of any open
answer, except in the phrase whose result is showing. So checking `[fire warden]` shows the answer
to a later `[fire]`. Drawing those covers, choosing the blanks' sign, telling your typing from the
rest, and covering nearby words and copies that aren't exact are only tested.

**Clues.** It's proved that a clue is the start of its own blank's phrase and has three letters at
most, and that asking for one changes neither the notes, nor a result, nor what you've typed.
Putting it on the status row, and adding a letter at each press, are only tested.

**Saving.** It's proved that what's saved reads back the same, that a save either succeeds or leaves
a warning, and that nothing is written unless the file was missing at the start or was read as
notes. A save is only forced over another program's change while the warning offers Ctrl-O. When a
save is tried, noticing another program's change, quitting, and what reaches the disk are only
tested. Those tests include a failing disk, a crash, a power loss and two copies at once.

The proofs don't rule out a panic, which takes back just the key that caused it. Generated keys and
window sizes test for one, and a script runs the built program on a megabyte of notes with 10,000
phrases.

## The code
NOTES.md has the rules that must always hold. A module's own tests are beside it, in a .tests file.

| In src/ | What it holds |
|-|-|
| schedule, answer, phrase | Review dates, what counts as the same answer, and a phrase with its history and other answers |
| page, editor, undo | The notes, and every way to change them |
| words, word_forms, copies, lookalikes, repeats, veil | What gives an answer away |
| lists, review, clue | Which phrases make a list, one sitting's stages and results, and a phrase's first letters |
| app, view, layout, screen | The interface's state, its link to the terminal, and the parts of any screen |
| writing, other_answers | The screens and keys for writing, and for Ctrl-E |
| quiz, quiz_rules | A review's keys, and the rules that they're proved to follow |
| quiz_page, blanks, quiz_bars | A review's page, its blanks' width and sign, and the bars around it |
| saved, notes_file, main | The file, and starting and stopping |
| proofs/page | Lemmas about a page's bytes |
| view_tests/ | Tests that press keys and read the screen, with a file for each subject |
| helpers.tests, view.tests | How tests write a page as text, and the Desk that they press keys at |

In test/, keys.stet names the keys for every test, and run.stet is the script that types into the
built program.
