# Notes That Quiz Back

A study notes editor for the terminal. Mark the phrases that you want to remember, and on the day
that they're due they become blanks in the page, for you to fill in where they belong.

```
 review                                                      ●○○
shaky ┃ A fire needs heat, fuel and oxygen.
  new ┃ Use fo______ on burning liquids. ░░░ floats on top.
 weak ┃ Test the alarm every ________.

 enter check  tab skip  ↑↓ scroll  esc stop
```

## Running it

    stet build
    tmp/main notes.json            # opens the notes, or starts new ones
    tmp/main notes.json --print    # prints them as plain text

To try it, type `Foam smothers oil fires, so use foam`, and press Ctrl-K to mark the last word. Press
Ctrl-R, type `foam` and press Enter. Ctrl-Q quits. Notes and results are saved in the one file
within a second of each change. To bring in notes that you already have, paste them.

| While writing | |
|-|-|
| Arrows, Home, End, Page Up, Page Down | Move. Ctrl goes by words or to the page's ends, and Shift selects |
| Ctrl-K | Mark the selection or the word at the cursor. With neither, open a phrase to type in, and press it again to close that |
| Ctrl-U | Unmark |
| Ctrl-X, Ctrl-C, Ctrl-V, Ctrl-A | Cut, copy, paste, select all. This is how to move a phrase with its history |
| Ctrl-Z, Ctrl-Y | Undo, redo |
| Ctrl-W | Go to the next weak phrase |
| Ctrl-R | Review what's due |
| Ctrl-S, Ctrl-Q | Save now, quit |

A phrase is shown in brackets. Typing outside them rewords its surroundings and keeps its history.
Typing inside them changes its answer, which starts it afresh.

| While reviewing | |
|-|-|
| Enter | Check the answer, and then go on. Type `?` if you don't know it |
| Tab, Shift-Tab | Skip to the next blank, or the previous one |
| Up, Down, Page Up, Page Down | Look around the page |
| Esc | Stop. What you haven't answered stays due |

`░░░` covers what would give an answer away: its copies anywhere in the notes, and its words nearby.
A miss comes back tomorrow. Correct answers in a row wait 3, 7, 14, 30, 60, 120 and then 240 days.
The margin names each row's weakest phrase: **weak** (missed last time), **new**, **shaky** (one or
two correct in a row) or **solid**.

## What's proved
- A missed phrase is due the next day, which is always sooner than if it had been answered
  correctly. No phrase waits more than 241 days, whatever dates its history has.
- Typing among plain text leaves every phrase and its history as it was. Cutting puts the selected
  phrases on the clipboard as they are, and pasting them at the cursor puts them in the page as they
  are.
- When a phrase that has results is rewritten to a different answer, those results no longer count.
  Rewritten to the same answer, it keeps them.
- A review starts with one question for each phrase that's due, and no others. Recording a result
  adds it to that phrase's history, and changes nothing else in the page.
- Throughout a review, every exact copy in the notes of every open answer is listed as hidden. The
  last pass over each row of the screen leaves no copy in the text that it's given.

## What's only tested
Which answers count as the same, and whether a typed one is right. Deleting, marking and undo, and
which key does what. Drawing what's hidden, and passing each row to that last pass: generated pages
check that the answer is nowhere on the screen. Finding loose copies and nearby words. Saving,
including a failing disk, a crash and two copies at once. A script runs the built program on a
megabyte of notes with 10,000 phrases.

## The code
| In src/ | |
|-|-|
| schedule, answer, phrase | Review dates, what counts as the same answer, and a phrase with its history |
| page, editor, undo | The notes, and every way to change them |
| words, copies, repeats, veil | What gives an answer away |
| review | One sitting's questions and results |
| layout, screen, app, writing, quiz, view | The screen and its keys |
| saved, notes_file, main | The file, and starting and stopping |
