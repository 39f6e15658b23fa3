# Reviews

## 2027-01-09, at 79bc9e0
I drove the built program in a terminal. Brackets show marked phrases, and braces grouped ones.

**Tried:** about 35 pairs of answers with odd typography, and 30 clues; copies and nearby words;
lists with overruling and undo; pastes of up to 10 MB, and with control characters; a file that's
linked, replaced, emptied, cut short or open twice; closing the terminal; eight time zone settings;
565 runs of 600 random keys with resizing; and eight kinds of large notes. Nothing panicked, and no
exact copy of an answer showed while its question was being asked.

### Bugs, worst first
1. **A power that's a letter is marked the wrong way round.** Review `n bits have [2ⁿ] values.`
   - Right: `2^n` is correct and `2n` is a miss. NOTES.md says "After a digit, a power or a fraction
     is typed as in 10^5", and 2n is another number.
   - Seen: `2^n` gets "Missed", and `2n` gets "Right. Back in 3 days", which can't be overruled.
     `2^x` is a miss for `[2ˣ]` too, though `10^-n` is right for `[10⁻ⁿ]`.
   - Also seen: rewriting `[2ⁿ]` as `[2n]` keeps its three correct results and "solid". By rule 2 it
     should start afresh.
2. **Ctrl-K marks half of a word that has a soft hyphen,** as text from a web page may. Paste
   `Use a fire extinguisher`, with U+00AD after `extin`, and press Ctrl-K.
   - Right: the whole word is marked. README.md says "the word at the cursor", and marking answers
     and hiding copies both take this for one word.
   - Seen: only `[guisher]` is marked, and in a review `extinguisher` is then a miss.
3. **A word of two Russian or Greek letters is taken as telling, and hides unrelated words.** Review
   `Пожар потом погас. Выбирай [по классу].`
   - Right: the first sentence shows, as it does for `Today it topples. Choose [to class].` NOTES.md
     says that words of one or two letters aren't telling.
   - Seen: `░░░ ░░░ ░░░. Выбирай ________.` The `το` in `[το κράνος]` does the same.
4. **A long path pushes out the reason that a save failed.** At 80 columns, open a path of 78
   characters in a folder that doesn't exist, and type a letter.
   - Right: "the bottom row says why", as NOTES.md has it.
   - Seen: the row has "Not saved:" and most of the path. "no such file or folder" is off the screen.

### For the owner to decide
README.md or NOTES.md allows each of these. I saw them all, and each could hurt a reader.
- **Quitting can lose the last good copy without a word.** Type, wait for the save, and then empty
  the file or cut it short from outside. Ctrl-Q exits with 0 and leaves it so. The emptied file then
  opens as new notes, and the other is refused. Neither can be the newer work that the rule protects.
- **Closing the terminal while "Not saved" shows loses the unsaved work,** since it's only printed
  to that terminal.
- **Ctrl-O in a second window erases results from the first,** and no copy of them is kept.
- **A result can show the next answer.** In `Call the [fire warden] if there is a [fire].`, a `?`
  for the first shows "fire warden" beside the second blank, which is still to be marked.
- **A clue can be a whole right answer,** even with no other answers. `[90°]` gets `clue: 90…`, and
  `90` is right. That's the second open question in NOTES.md. README.md said that it never happens.
- **A short answer in a list can leave another blank with no clue.** The first blank of
  `{Ascorbic acid} {A}` only ever gets `clue: …`.
- **One short answer covers much of the page, for every question, until it's answered.** While `[g]`
  is open, `Raw eggs and undercooked game bring [salmonella]` reads
  `Raw ░░░ and undercooked ░░░ ░░░ ________`.
- **Only m and M before a few units count as capitals,** so `5 MPa` is right for `[5 mPa]`, and
  `5 Mg` for `[5 mg]`.
- **A power after a letter or a bracket can't be typed with ^.** `x^2` is a miss for `[x²]`, and
  `(1+r)^2` for `[(1+r)²]`, though `10^5` is the only way to type `[10⁵]`.

### Also noticed
- A very long line is slow. In a review a key takes about 0.2 s on a line of 100 KB, and 2 s on one
  of a megabyte. With ordinary lines, 10,000 phrases took at most 6 s to start, and 60 ms a key.
- `[8ºC]` and `[8˚C]`, whose signs only look like a degree sign, don't accept `8C`.
- `--print` always adds a line break, so notes that end with one get two.

## 2027-01-09, a second review, at 1c0e63b
I drove the built program in a terminal, and looked where the review above didn't. The code hasn't
changed since then, so its findings stand, and aren't repeated here.

**Tried:** undo after mixed edits; control keys in a blank; keys pressed just after a review ends;
about 50 answers beside words like them; 39 more pairs of spellings; Thai, Hindi, Persian, Korean,
Chinese and emoji; a review across midnight; slow pastes, and pastes that arrive as keys; a file
from an earlier version, 15 hand-made files, and one file pasted into another; dangling and hard
links, a moved folder, a pipe, a file size limit and six signals; and eight more kinds of large
notes. Nothing panicked, and no exact copy of an answer showed during its question.

### Bugs, worst first
1. **Ctrl-Z can't bring back what's deleted straight after a paste, and removes the paste instead.**
   Paste the two lines `Wash your hands.` and `Cover any cuts.`, wait, press Backspace six times,
   and press Ctrl-Z.
   - Right: the deleted text starts to come back, and the paste stays, since deleting was the last
     thing done. README.md gives Ctrl-Z as undo.
   - Seen: the page is empty. Ctrl-Y brings back `Wash your hands.` and `Cover any`, and no undo or
     redo reaches ` cuts.` again.
   - Also seen: typing `.` after a paste and pressing Ctrl-Z removes the whole paste too. And if
     `salmonella` is typed and then deleted by Backspace, Ctrl-Z doesn't bring it back.
2. **Another form of the answer shows right beside its blank.** Review
   `Milk is pasteurised by [pasteurisation].`
   - Right: `pasteurised` is covered, as `isolated` is for `[isolation]`. NOTES.md says that nearby
     telling words are covered, "as are their other forms".
   - Seen: `Milk is pasteurised by ________.` So too `sterilised` shows for `[sterilisation]`,
     `sanitising` for `[sanitiser]`, `inspector` for `[inspection]` and `knife` for `[knives]`.
3. **A fraction that's written with raised and lowered digits is taken for a power.** Review
   `Rest for [1¹⁄₂ hours].`, whose slash is U+2044.
   - Right: `1 1/2 hours` is correct. NOTES.md says that a fraction after a digit is typed so.
   - Seen: that gets "Missed", as `1½` does for `[1¹⁄₂]`, and `1^1/2 hours` gets "Right".
4. **A Turkish capital I counts.** Review `[İstanbul]`, and type `istanbul`.
   - Right: it's correct. NOTES.md says "whatever its capitals", but for a unit's m or M.
   - Seen: "Missed". So are `İlk yardım` for `[ilk yardım]` and `IŞIK` for `[ışık]`. Rewriting a
     solid `[İstanbul]` as `[istanbul]` makes it new.
5. **From the end of the notes, Ctrl-W passes over a weak phrase at their very start.** In
   `[heat] and [fuel].`, with both weak, press Ctrl-End and Ctrl-W.
   - Right: it goes round to `[heat]`, the next weak phrase, as it does with a space before it.
   - Seen: it goes to `[fuel]`.

### For the owner to decide
Nothing in README.md or NOTES.md rules these out. I saw them all, and each could hurt a reader.
- **In a list, overruling can credit the wrong phrase for good.** In the first blank of
  `Fire needs {heat}, {fuel} and {oxygen}.`, type `O2` and press Ctrl-A. `O2` is now another answer
  for heat, and a later review is all right without heat ever being typed. Ctrl-T after `oxygn`
  likewise gives heat the correct result, and the wait that goes with it.
- **A review's keys edit the notes the moment that it ends.** After the last miss, Enter and then a
  late Ctrl-A and Enter replace all the notes with a line break, which is saved. Only Ctrl-Z before
  quitting can get them back. One Enter too many breaks the line before the last blank, which takes
  `{oxygen}` out of the list above.
- **Selecting one word of a phrase and typing replaces the whole phrase,** with its mark and its
  history. Ctrl-Shift-Left at the end of `[Environmental Health Officer]` and then `Inspector` leave
  only the plain word, with no message.
- **One refused Ctrl-Q counts until a save succeeds.** If saves keep failing, and the reader goes on
  writing after the warning, a single Ctrl-Q later quits at once. The notes are only printed.
- **A long miss can't be read before it's overruled.** At 80 columns "You typed:" has room for 43
  characters, and the page shows the phrase in place of them. Ctrl-A keeps the unseen rest too.

### Also noticed
- A paste that the terminal sends as plain keys goes at about 1 KB a second: 50 KB took 48 s.
- A ligature is one letter of a clue, so `[ﬁlter]` gets `clue: ﬁlt…`, which reads as four.
- A nearby `30` is covered for `[30 mA]`, but shows for `[30mA]`, which is the same answer.
- `[„Stop“]` and `[«Stop»]` don't accept `"Stop"`, nor does `[5‒10]`, with a figure dash, `5-10`.
- Ctrl-K marks half of `non‑slip` if its hyphen is U+2011, much as in the first review's bug 2.
  After `⚠️Danger` it splits the emoji, and shows `⚠[◌Danger]`.
- `Use [foam ]on oil` reads `Use foamon oil` while its result shows.
