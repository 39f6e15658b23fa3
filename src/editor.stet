// The page that's being written, and every way to change it. It knows nothing about the screen.
import ./page { Cursor, Item }
import ./phrase { OneLine, Phrase }
import ./schedule { Result }
import ./undo { Page, Run, Steps }
import ./words

pub type Editor {
  pub readonly items: List<Item>,
  pub readonly cursor: Cursor = Cursor { at: 0 },
  // Where the selection began. It ends at the cursor.
  anchor: Cursor? = none,
  // What was last cut or copied.
  pub readonly clipboard: List<Item> = [],
  steps: Steps = Steps.new(),
  // Goes up whenever there's something new to save.
  pub readonly revision: Int = 0,
}
  // **No change to what's saved goes unnoticed,** whichever method makes it.
  claim every method {
    @revision > old @revision
      or (@revision == old @revision and @items == old @items and @clipboard == old @clipboard)
  }

  // **Undo and redo only go to pages that there have been.** An edit either adds the page before it
  // to those that undo goes through, or shares the last edit's step.
  claim every method except [undo, redo, record, change_result] {
    (@earlier() == (old self).earlier()
        or @earlier() == (old self).earlier() + [Page { items: old @items }])
      and (@later().is_empty() or (@later() == (old self).later() and @items == old @items))
  }

  // **A run only begins with a step of its own,** so it can't grow an earlier one.
  claim every method {
    @steps.run is none
      or @steps.run == old @steps.run
      or @earlier() == (old self).earlier() + [Page { items: old @items }]
  }

// The pages that undo would go through, and those that redo would. The nearest is last.
spec fn Editor.earlier(self) -> [Page] { @steps.earlier(@items) }

spec fn Editor.later(self) -> [Page] { @steps.later(@items) }

pub fn Editor.new(take items: List<Item>, take clipboard: List<Item> = []) -> Editor {
  claim result.earlier().is_empty() and result.later().is_empty()

  Editor { items, clipboard }
}

// The items in `from..to`.
pub data Span { from: Size, to: Size } where from <= to

// A selection takes in the whole of any phrase that it touches.
pub fn Editor.selection(self) -> Span? {
  claim (result is none) == (@anchor is none or @anchor == @cursor)
  claim if result is some(span) and @anchor is some(other) {
    span.from == min(other.at, @cursor.at)
      and span.to == max(
        other.at + Int(other.inside is not none),
        @cursor.at + Int(@cursor.inside is not none),
      )
  }

  anchor = try @anchor
  (first, last) = if anchor.is_before(@cursor) { (anchor, @cursor) } else { (@cursor, anchor) }
  end = if last.inside is none { last.at } else { last.at + 1 }
  if first == last { none } else { Span { from: first.at, to: end } }
}

pub fn Editor.move_to(edit self, place: Cursor) { @move_during(none, place) }

// Moves the cursor and drops the selection. That ends any run of edits but this one.
fn Editor.move_during(edit self, run: Run?, place: Cursor) {
  if @steps.run != run { @steps.close() }
  @anchor = none
  @cursor = place
}

// Stretches the selection to a place, or past it if it's inside a phrase.
pub fn Editor.select_to(edit self, place: Cursor) {
  @steps.close()
  if @anchor is none { @anchor = @cursor }
  is_past_phrase = place.inside is not none and @cursor.is_before(place)
  @cursor = Cursor { at: if is_past_phrase { place.at + 1 } else { place.at } }
}

// **Only the edits of one run share a step of undo.** Any other edit leaves the page before it for
// undo to go back to, and one that's in no run shares its step with nothing.
spec fn Editor.is_edit_in(self, run: Run?, was: Editor) -> Bool {
  @steps.run == run
    and (@earlier() == was.earlier() + [Page { items: was.items }]
      or (run is not none and was.steps.run == run and @earlier() == was.earlier()))
}

// Whether the page and its steps are as they were, though a run may have ended.
spec fn Editor.is_unedited(self, was: Editor) -> Bool {
  @items == was.items
    and @earlier() == was.earlier()
    and (@steps.run is none or @steps.run == was.steps.run)
}

// Every edit goes through here.
fn Editor.replace(edit self, span: Span, take items: List<Item>, cursor: Cursor, run: Run?) {
  claim @items == (old @items)[..span.from] + old items + (old @items)[span.to..]
  claim @is_edit_in(run, old self)

  @steps.add(span.from, @items[span.from..span.to], items.size, @cursor, run)
  @items.replace_range(span.from, span.to, items)
  @anchor = none
  @cursor = cursor
  @revision += 1
}

pub fn Editor.undo(edit self) {
  claim if (old self).earlier().is_empty() {
    self == old self
  } else {
    @earlier() + [Page { items: @items }] == (old self).earlier()
      and @later() == (old self).later() + [Page { items: old @items }]
  }

  @move_to(@steps.undo(edit @items, @cursor) else return)
  @revision += 1
}

pub fn Editor.redo(edit self) {
  claim if (old self).later().is_empty() {
    self == old self
  } else {
    @later() + [Page { items: @items }] == (old self).later()
      and @earlier() == (old self).earlier() + [Page { items: old @items }]
  }

  @move_to(@steps.redo(edit @items, @cursor) else return)
  @revision += 1
}

// Whether the only change to the page is that `text` has replaced the bytes in `from..to` of the
// phrase that the cursor was in. The cursor is still in it, after that text.
spec fn Editor.is_rewrite_of(self, earlier: Editor, from: Int, to: Int, text: [u8]) -> Bool {
  at = earlier.cursor.at
  at < earlier.items.size == @items.size
    and @items == earlier.items.with_item_at(at, @items[at])
    and earlier.items[at] is :phrase(was)
    and @items[at] is :phrase(now)
    and now.is_rewrite_of(was)
    and 0 <= from <= was.text.size
    and 0 <= to <= was.text.size
    and now.text.bytes == was.text.bytes[..from] + text + was.text.bytes[to..]
    and @cursor.at == at
    and @cursor.inside is some(offset)
    and offset == from + text.size
    and @anchor is none
}

// Replaces the bytes in `from..to` of the phrase that the cursor is in.
fn Editor.rewrite_phrase(edit self, from: Size, to: Size, text: Str, run: Run?) {
  claim @is_rewrite_of(old self, from, to, text) and @is_edit_in(run, old self)

  at = @cursor.at
  marked = page.phrase_at(@items, at) else panic("the cursor is only ever inside a phrase")
  rewritten = marked.rewritten("{marked.text[..from]}{text}{marked.text[to..]}")
  cursor = Cursor { at, inside: from + text.size }
  @replace(Span { from: at, to: at + 1 }, [page.item_of(rewritten)], cursor, run)
}

// Puts the items in place of the selection, or else at the cursor. A phrase can't hold a line break
// or another phrase, so items that have one go after it.
fn Editor.insert(edit self, items: [Item], run: Run?) {
  claim @is_edit_in(run, old self)
  claim if (old self).is_among_plain_text() and every item in items { item is :char(_) } {
    phrases(@items) == phrases(old @items)
  }

  claim if (old self).offset_in_phrase() is some(offset) and fits_in_phrase(items) {
    @is_rewrite_of(old self, offset, offset, page.bytes_of(items))
  }

  if @selection() is none and @cursor.inside is some(offset) and fits_in_phrase(items) {
    return @rewrite_phrase(offset, offset, page.text_of(items), run)
  }

  at = if @cursor.inside is none { @cursor.at } else { @cursor.at + 1 }
  span = @selection() else Span { from: at, to: at }
  spec before = @items
  @replace(span, copy items, Cursor { at: span.from + items.size }, run)
  proof plain_text_holds_no_phrase(before, span.from, span.to, items)
}

proof fn plain_text_holds_no_phrase(items: [Item], from: Size, to: Size, added: [Item]) {
  require from <= to <= items.size

  claim if phrases(items[from..to]).is_empty() and every item in added { item is :char(_) } {
    phrases(items[..from] + added + items[to..]) == phrases(items)
  }

  prove items == items[..from] + items[from..to] + items[to..]
}

fn fits_in_phrase(items: [Item]) -> Bool { items.all(item => item is :char(char) and char != '\n') }

// The page's phrases in order, each with its text and its history.
spec fn phrases(items: [Item]) -> [Item] { items.filter(item => item is :phrase(_)) }

// Whether typing here can only reword the surroundings of phrases.
spec fn Editor.is_among_plain_text(self) -> Bool {
  match @selection() {
    some(span) => span.to <= @items.size and phrases(@items[span.from..span.to]).is_empty()
    none => @cursor.inside is none
  }
}

// Where typing would go in a phrase's text, if it would go in one.
spec fn Editor.offset_in_phrase(self) -> Size? {
  if @selection() is none { @cursor.inside } else { none }
}

// Whether the page has changed nowhere but in this span of the earlier one.
spec fn Editor.differs_only_in(self, span: Span, earlier: Editor) -> Bool {
  rest = @items.size - (earlier.items.size - span.to)
  span.to <= earlier.items.size
    and span.from <= rest
    and @items[..span.from] == earlier.items[..span.from]
    and @items[rest..] == earlier.items[span.to..]
}

pub fn Editor.type_text(edit self, text: Str, is_pasted: Bool = false) {
  // **Rewording keeps every history.**
  claim if (old self).is_among_plain_text() { phrases(@items) == phrases(old @items) }

  // **Typing over a selection leaves the phrases outside it,** whatever it holds.
  claim if (old self).selection() is some(span) { @differs_only_in(span, old self) }

  // **Typing in a phrase rewrites it,** so its results count only while it has the same answer.
  claim if (old self).offset_in_phrase() is some(offset)
      and not text.has('\n')
      and not text.has('\r') {
    @is_rewrite_of(old self, offset, offset, text)
  }

  claim @is_edit_in(if is_pasted { none } else { :typing }, old self)

  // A word is undone together with the space before it.
  if text.is_blank() { @steps.close() }
  items = page.items_of(text.replace("\r\n", "\n").replace("\r", "\n"))
  @insert(items, if is_pasted { none } else { :typing })
}

// The page's phrases, apart from those that have no text.
spec fn filled_phrases(items: [Item]) -> [Item] { items.filter(item => is_filled(item)) }

spec fn is_filled(item: Item) -> Bool { item is :phrase(phrase) and not phrase.text.is_empty() }

// **Deleting among plain text keeps every phrase that has text,** with its history. Deleting in a
// phrase does too, or else rewrites it.
spec fn Editor.is_safe_deletion_from(self, earlier: Editor) -> Bool {
  keeps_phrases = filled_phrases(@items) == filled_phrases(earlier.items)
  match earlier.offset_in_phrase() {
    none => keeps_phrases or not earlier.is_among_plain_text()
    some(offset) => keeps_phrases
      or (@cursor.inside is some(from) and @is_rewrite_of(earlier, from, offset, []))
      or any to: Size { @is_rewrite_of(earlier, offset, to, []) }
  }
}

pub fn Editor.delete_back(edit self) {
  claim @is_safe_deletion_from(old self)
  claim if (old self).selection() is some(span) { @differs_only_in(span, old self) }
  claim @is_edit_in(:backspaces, old self) or @is_unedited(old self)

  @delete_to(page.step_back(@items, @cursor), :backspaces)
}

pub fn Editor.delete_on(edit self) {
  claim @is_safe_deletion_from(old self)
  claim if (old self).selection() is some(span) { @differs_only_in(span, old self) }
  claim @is_edit_in(:deletes, old self) or @is_unedited(old self)

  @delete_to(page.step_on(@items, @cursor), :deletes)
}

// Deletes the selection, or else the symbol between the cursor and `neighbor`. A bracket is only
// stepped over, until its phrase is empty, and that doesn't end the key's run.
fn Editor.delete_to(edit self, neighbor: Cursor, run: Run) {
  proved require page.skips_no_phrase(@items, @cursor, neighbor)
  claim @is_safe_deletion_from(old self)
  claim @is_edit_in(run, old self) or @is_unedited(old self)

  if @selection() is some(span) { return @delete(span, run) }

  (first, last) = if neighbor.is_before(@cursor) {
    (neighbor, @cursor)
  } else {
    (@cursor, neighbor)
  }

  if first == last { return }
  match (first.inside, last.inside) {
    (none, none) => @delete(Span { from: first.at, to: last.at }, run)
    (some(from), some(to)) => @rewrite_phrase(from, to, "", run)
    _ if page.phrase_at(@items, first.at) is some(marked) and marked.text.is_empty() =>
      @delete(Span { from: first.at, to: first.at + 1 }, run)
    else => @move_during(run, neighbor)
  }
}

fn Editor.delete(edit self, span: Span, run: Run?) {
  claim @is_edit_in(run, old self)
  claim @items == (old @items)[..span.from] + (old @items)[span.to..]
    and @clipboard == old @clipboard
  claim if every item in (old @items)[span.from..span.to] { not is_filled(item) } {
    filled_phrases(@items) == filled_phrases(old @items)
  }

  @replace(span, [], Cursor { at: span.from }, run)
  prove old @items
    == (old @items)[..span.from] + (old @items)[span.from..span.to] + (old @items)[span.to..]
}

pub fn Editor.copy_selection(edit self) {
  span = @selection() else return
  @clipboard = copy @items[span.from..span.to]
  @revision += 1
}

pub fn Editor.cut(edit self) {
  // **Moving keeps a history.** What's cut goes to the clipboard as it is, and the rest stays.
  claim if (old self).selection() is some(span) {
    @clipboard == (old @items)[span.from..span.to]
      and @items == (old @items)[..span.from] + (old @items)[span.to..]
  }

  claim @is_edit_in(none, old self) or @is_unedited(old self)

  @copy_selection()
  if @selection() is some(span) { @delete(span, none) }
}

pub fn Editor.paste(edit self) {
  // The clipboard's phrases arrive as they are, and the page's stay, even if the cursor is in one.
  claim if (old self).selection() is none and @clipboard.any(item => item is :phrase(_)) {
    at = if (old @cursor).inside is none { (old @cursor).at } else { (old @cursor).at + 1 }
    @items == (old @items)[..at] + @clipboard + (old @items)[at..]
  }

  claim if (old self).offset_in_phrase() is some(offset)
      and not @clipboard.is_empty()
      and fits_in_phrase(@clipboard) {
    @is_rewrite_of(old self, offset, offset, page.bytes_of(@clipboard))
  }

  // In place of a selection, they replace just that.
  claim if (old self).selection() is some(span) and not @clipboard.is_empty() {
    @items == (old @items)[..span.from] + @clipboard + (old @items)[span.to..]
  }

  // Pasting plain text is rewording.
  claim if (old self).is_among_plain_text() and every item in @clipboard { item is :char(_) } {
    phrases(@items) == phrases(old @items)
  }

  claim @clipboard == old @clipboard
  claim @clipboard.is_empty() or @is_edit_in(none, old self)

  @steps.close()
  if not @clipboard.is_empty() { @insert(@clipboard, none) }
}

pub table CantMark | message: Str {
  several_lines    | "A phrase has to be on one line."
  holds_phrase     | "That already holds a phrase. Ctrl-U unmarks it."
}

// Marks the selection, or else the word at the cursor. With neither, it opens an empty phrase to
// type in, and inside a phrase it steps out.
pub fn Editor.mark(edit self) {
  // It changes no text, and no phrase that's already there. A new one has no results.
  claim page.bytes_of(@items) == page.bytes_of(old @items)
  claim @items == old @items or any at in 0..@items.size {
    @items[at] is :phrase(added)
      and added.value == Phrase.new(added.text)
      and phrases(@items[..at] + @items[at + 1..]) == phrases(old @items)
  }

  if @selection() is none and @cursor.inside is not none {
    return @move_to(Cursor { at: @cursor.at + 1 })
  }

  chosen = @selection() else word_around(@items, @cursor.at)
  span = trimmed(@items, chosen)
  items = @items[span.from..span.to]
  if items.any(item => item is :phrase(_)) { fail CantMark.holds_phrase }
  text = OneLine.of(page.text_of(items)) else fail CantMark.several_lines

  cursor = if text.is_empty() {
    Cursor { at: span.from, inside: 0 }
  } else {
    Cursor { at: span.from + 1 }
  }

  // The word that's typed next is undone with the mark, so this begins a run of typing.
  @steps.close()
  @replace(span, [page.item_of(Phrase.new(text))], cursor, :typing)
}

fn word_around(items: [Item], at: Size) -> Span {
  var from = at, to = at
  while is_part_of_word(items, from - 1) { from -= 1 }
  while is_part_of_word(items, to) { to += 1 }
  Span { from, to }
}

// The punctuation in "don't", "1.5" and "first-aider" is part of the word.
fn is_part_of_word(items: [Item], at: Int) -> Bool {
  is_joiner = items.get(at) is some(:char('\'' | '’' | '.' | ',' | '-'))
  has_letter(items, at) or (is_joiner and has_letter(items, at - 1) and has_letter(items, at + 1))
}

fn has_letter(items: [Item], at: Int) -> Bool {
  items.get(at) is some(:char(char)) and words.is_letter_or_digit(char)
}

fn trimmed(items: [Item], span: Span) -> Span {
  var from = span.from, to = span.to
  while from < to and items[from] is :char(char) and char.is_space() { from += 1 }
  while from < to and items[to - 1] is :char(char) and char.is_space() { to -= 1 }
  Span { from, to }
}

// Turns the selected phrases, or else the one at the cursor, back into plain text. Returns false if
// there are none.
pub fn Editor.unmark(edit self) -> Bool {
  claim page.bytes_of(@items) == page.bytes_of(old @items)

  // **No other phrase loses its history.**
  spec at = (old @cursor).at
  claim @items == old @items or match (old self).selection() {
    some(span) => @differs_only_in(span, old self)
    none => @differs_only_in(Span { from: at, to: at + 1 }, old self)
      or (at > 0 and @differs_only_in(Span { from: at - 1, to: at }, old self))
  }

  span = @selection() else @phrase_at_cursor() else return false
  items = @items[span.from..span.to]
  if not items.any(item => item is :phrase(_)) { return false }

  plain = page.items_of(page.text_of(items))

  // As after marking, the word that's typed next is undone with this, so it begins a run of typing.
  @steps.close()
  @replace(span, plain, Cursor { at: span.from + plain.size }, :typing)
  true
}

// Finds the phrase that the cursor is in, just before or just after.
pub fn Editor.phrase_at_cursor(self) -> Span? {
  at = @cursor.at
  if page.phrase_at(@items, at) is not none { return Span { from: at, to: at + 1 } }
  if at > 0 and page.phrase_at(@items, at - 1) is not none { return Span { from: at - 1, to: at } }
  none
}

// Replaces the items in a span with as many others, in a step of its own. The cursor and the
// selection stay.
fn Editor.revise(edit self, span: Span, take items: List<Item>) {
  claim @items == (old @items)[..span.from] + old items + (old @items)[span.to..]

  anchor = @anchor
  @replace(span, items, @cursor, none)
  @anchor = anchor
}

// Gives the phrase at `at` these other answers, in place of those that it has.
pub fn Editor.set_other_answers(edit self, at: Size, others: [Text]) {
  // **It changes no result,** and it's one step of undo.
  claim (old @items)[at] is :phrase(before)
    and @items[at] is :phrase(after)
    and @items == (old @items).with_item_at(at, @items[at])
    and after.value == before.with_other_answers(others)
    and after.results() == before.results()
  claim @earlier() == (old self).earlier() + [Page { items: old @items }]

  marked = page.phrase_at(@items, at) else panic("only a phrase has other answers")
  @revise(Span { from: at, to: at + 1 }, [page.item_of(marked.with_other_answers(others))])
}

// The selection, or else the cursor's line.
fn Editor.selection_or_line(self) -> Span {
  @selection()
    else Span { from: page.line_start(@items, @cursor.at), to: page.line_end(@items, @cursor.at) }
}

fn grouped(item: Item, is_grouped: Bool) -> Item {
  if item is :phrase(marked) { page.item_of(marked.grouped(is_grouped)) } else { item }
}

// Groups the selected phrases, or else those on the cursor's line. If they're all grouped already,
// it ungroups them. Returns false if there are none.
pub fn Editor.group(edit self) -> Bool {
  // **It changes no text and no history,** and it's one step of undo.
  claim if (old self).selection_or_line() returns within and within.to <= old @items.size {
    chosen = (old @items)[within.from..within.to]
    is_grouping = chosen.any(item => item is :phrase(marked) and not marked.is_grouped)
    result == chosen.any(item => item is :phrase(_))
      and @differs_only_in(within, old self)
      and @items.size == old @items.size
      and every at in within.from..within.to {
        match (old @items)[at] {
          :phrase(was) => @items[at] is :phrase(now) and now.value == was.grouped(is_grouping)
          :char(_) => @items[at] == (old @items)[at]
        }
      }
  }

  claim if result {
    @earlier() == (old self).earlier() + [Page { items: old @items }]
  } else {
    self == old self
  }

  span = @selection_or_line()
  items = @items[span.from..span.to]
  if not items.any(item => item is :phrase(_)) { return false }

  is_grouped = items.any(item => item is :phrase(marked) and not marked.is_grouped)
  @revise(span, items.map(item => grouped(item, is_grouped)))
  true
}

// Adds a result to the phrase at `at`. Undo can't go back past this, since its steps hold phrases
// as they were before the result.
pub fn Editor.record(edit self, at: Size, outcome: Result) {
  claim @items.size == old @items.size
  claim every other in 0..@items.size { other == at or @items[other] == (old @items)[other] }
  claim (old @items)[at] is :phrase(before)
    and @items[at] is :phrase(after)
    and after.text == before.text
    and after.results() == before.results() + [outcome]
    and after.is_review_of(before, outcome)

  // **Undo never takes back a result.**
  claim @earlier().is_empty() and @later().is_empty()

  marked = page.phrase_at(@items, at) else panic("only a phrase is asked")
  @items[at] = page.item_of(marked.reviewed(outcome))
  @steps = Steps.new()
  @revision += 1
}

// Changes the last result of the phrase at `at`, and gives it these other answers. Undo can't go
// back past this either.
pub fn Editor.change_result(edit self, at: Size, is_correct: Bool, others: [Text]) {
  claim (old @items)[at] is :phrase(before)
    and @items[at] is :phrase(after)
    and @items == (old @items).with_item_at(at, @items[at])
    and after.is_result_change_of(before, is_correct, others)
  claim @earlier().is_empty() and @later().is_empty()

  marked = page.phrase_at(@items, at) else panic("only a phrase is asked")
  @items[at] = page.item_of(marked.with_result_changed(is_correct, others))
  @steps = Steps.new()
  @revision += 1
}
