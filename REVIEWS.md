# Reviews

## 2027-01-09, at 79bc9e0
I drove the built program in a terminal. Brackets show marked phrases, and braces grouped ones.

**Tried:** about 35 pairs of answers with odd typography, and 30 clues; copies and nearby words;
lists with overruling and undo; pastes of up to 10 MB, and with control characters; a file that's
linked, replaced, emptied, cut short or open twice; closing the terminal; eight time zone settings;
565 runs of 600 random keys with resizing; and eight kinds of large notes. Nothing panicked, and no
exact copy of an answer showed while its question was being asked.

### Bugs, worst first
1. **A power that's a letter is marked the wrong way round.** Review `n bits have [2ⁿ] values.`
   - Right: `2^n` is correct and `2n` is a miss. NOTES.md says "After a digit, a power or a fraction
     is typed as in 10^5", and 2n is another number.
   - Seen: `2^n` gets "Missed", and `2n` gets "Right. Back in 3 days", which can't be overruled.
     `2^x` is a miss for `[2ˣ]` too, though `10^-n` is right for `[10⁻ⁿ]`.
   - Also seen: rewriting `[2ⁿ]` as `[2n]` keeps its three correct results and "solid". By rule 2 it
     should start afresh.
2. **Ctrl-K marks half of a word that has a soft hyphen,** as text from a web page may. Paste
   `Use a fire extinguisher`, with U+00AD after `extin`, and press Ctrl-K.
   - Right: the whole word is marked. README.md says "the word at the cursor", and marking answers
     and hiding copies both take this for one word.
   - Seen: only `[guisher]` is marked, and in a review `extinguisher` is then a miss.
3. **A word of two Russian or Greek letters is taken as telling, and hides unrelated words.** Review
   `Пожар потом погас. Выбирай [по классу].`
   - Right: the first sentence shows, as it does for `Today it topples. Choose [to class].` NOTES.md
     says that words of one or two letters aren't telling.
   - Seen: `░░░ ░░░ ░░░. Выбирай ________.` The `το` in `[το κράνος]` does the same.
4. **A long path pushes out the reason that a save failed.** At 80 columns, open a path of 78
   characters in a folder that doesn't exist, and type a letter.
   - Right: "the bottom row says why", as NOTES.md has it.
   - Seen: the row has "Not saved:" and most of the path. "no such file or folder" is off the screen.

### For the owner to decide
README.md or NOTES.md allows each of these. I saw them all, and each could hurt a reader.
- **Quitting can lose the last good copy without a word.** Type, wait for the save, and then empty
  the file or cut it short from outside. Ctrl-Q exits with 0 and leaves it so. The emptied file then
  opens as new notes, and the other is refused. Neither can be the newer work that the rule protects.
- **Closing the terminal while "Not saved" shows loses the unsaved work,** since it's only printed
  to that terminal.
- **Ctrl-O in a second window erases results from the first,** and no copy of them is kept.
- **A result can show the next answer.** In `Call the [fire warden] if there is a [fire].`, a `?`
  for the first shows "fire warden" beside the second blank, which is still to be marked.
- **A clue can be a whole right answer,** even with no other answers. `[90°]` gets `clue: 90…`, and
  `90` is right. That's the second open question in NOTES.md. README.md said that it never happens.
- **A short answer in a list can leave another blank with no clue.** The first blank of
  `{Ascorbic acid} {A}` only ever gets `clue: …`.
- **One short answer covers much of the page, for every question, until it's answered.** While `[g]`
  is open, `Raw eggs and undercooked game bring [salmonella]` reads
  `Raw ░░░ and undercooked ░░░ ░░░ ________`.
- **Only m and M before a few units count as capitals,** so `5 MPa` is right for `[5 mPa]`, and
  `5 Mg` for `[5 mg]`.
- **A power after a letter or a bracket can't be typed with ^.** `x^2` is a miss for `[x²]`, and
  `(1+r)^2` for `[(1+r)²]`, though `10^5` is the only way to type `[10⁵]`.

### Also noticed
- A very long line is slow. In a review a key takes about 0.2 s on a line of 100 KB, and 2 s on one
  of a megabyte. With ordinary lines, 10,000 phrases took at most 6 s to start, and 60 ms a key.
- `[8ºC]` and `[8˚C]`, whose signs only look like a degree sign, don't accept `8C`.
- `--print` always adds a line break, so notes that end with one get two.
