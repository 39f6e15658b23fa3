import ./helpers { page_of, written }

// Returns an editor whose cursor has taken this many steps from the start.
fn editor_at(text: Str, steps: Int) -> Editor {
  var editor = Editor.new(page_of(text))
  for _ in 0..steps { editor.move_to(page.step_on(editor.items, editor.cursor)) }
  editor
}

fn Editor.select_on(edit self, steps: Int) {
  for _ in 0..steps { @select_to(page.step_on(@items, @cursor)) }
}

fn after_typing(text: Str, steps: Int, typed: Str) -> Text {
  var editor = editor_at(text, steps)
  editor.type_text(typed)
  written(editor.items)
}

test "typing next to a phrase keeps its history, and typing in it doesn't" {
  expect after_typing("[30:y] days", 0, "1") == "1[30:y] days"
  expect after_typing("[30:y] days", 1, "1") == "[130] days"
  expect after_typing("[30:y] days", 3, "1") == "[301] days"
  expect after_typing("[30:y] days", 4, "1") == "[30:y]1 days"
}

test "a changed answer stays fresh as more is typed, pasted or deleted" {
  var editor = editor_at("x[30:y]", 0), pages = List<Text>()
  editor.select_on(1)
  editor.cut()
  editor.move_to(Cursor { at: 0, inside: 1 })
  for action in [Action.letter, :letter, :paste, :backspace, :delete] {
    editor.act(action)
    pages.push(written(editor.items))
  }

  expect pages == ["[3é0]", "[3éé0]", "[3ééx0]", "[3éé0]", "[3éé]"]
}

test "a line break goes after the phrase that it's typed in" {
  expect after_typing("[30:y] days", 2, "a\r\nb\rc") == "[30:y]a\nb\nc days"
}

test "Backspace steps into a phrase, empties it and then removes it" {
  var editor = editor_at("a[bé:y]", 5), pages = List<Text>()
  for _ in 0..6 {
    editor.delete_back()
    pages.push(written(editor.items))
  }

  expect pages == ["a[bé:y]", "a[b]", "a[]", "a", "", ""]
}

test "Delete takes a whole character, and joins lines" {
  var editor = editor_at("e\u{301}\nb", 0)
  editor.delete_on()
  editor.delete_on()
  expect written(editor.items) == "b"
}

test "retyping an answer as it was keeps its history" {
  var editor = editor_at("[30:y]", 3)
  editor.delete_back()
  editor.delete_back()
  editor.type_text("30")
  expect written(editor.items) == "[30:y]"
}

test "a phrase that's cut and pasted keeps its history" {
  var editor = editor_at("Use [foam:ny] on [oil:y].", 3)
  editor.select_on(2)
  editor.cut()
  editor.move_to(Cursor { at: editor.items.size })
  editor.paste()
  expect written(editor.items) == "Use on [oil:y]. [foam:ny]"
}

test "a selection that begins inside a phrase takes all of it" {
  var editor = editor_at("a[foam:y]b", 3)
  editor.select_on(1)
  editor.copy_selection()
  expect written(editor.clipboard) == "[foam:y]"
}

test "pasting replaces the selection, and leaves the phrases beside it" {
  var editor = editor_at("a[b:y]cd[e:n]", 0)
  editor.select_on(each(1, 2))
  editor.copy_selection()
  editor.move_to(Cursor { at: 2 })
  editor.select_on(2)
  editor.paste()
  expect written(editor.items) == "a[b:y]{written(editor.clipboard)}[e:n]"
}

test "a phrase that's pasted inside another goes after it" {
  var editor = editor_at("[a:y][bc:n]", 0)
  editor.select_on(1)
  editor.cut()
  editor.move_to(Cursor { at: 0, inside: 1 })
  editor.paste()
  expect written(editor.items) == "[bc:n][a:y]"
}

test "typing replaces the selection" {
  var editor = editor_at("one [two:y]", 0)
  editor.select_on(3)
  editor.type_text("1")
  expect written(editor.items) == "1 [two:y]"
}

test "Backspace and Delete take the whole selection, with its phrases" {
  var editor = editor_at("ab[c:y]d[e:n]", 1)
  editor.select_on(3)
  editor.act(each(Action.backspace, :delete))
  expect written(editor.items) == "a[e:n]"
}

fn after_marking(text: Str, steps: Int, selected: Int) -> Text {
  var editor = editor_at(text, steps)
  editor.select_on(selected)
  editor.mark()
  written(editor.items)
}

test "marking takes the selection without its outer spaces, or else the word at the cursor" {
  expect after_marking("within 30 days of", 6, 9) == "within [30 days] of"
  expect after_marking("use café.", each(4..=8), 0) == "use [café]."
  expect after_marking("at 1.5, or", 6, 0) == "at [1.5], or"
}

test "with no word at the cursor, marking opens a phrase and then steps out of it" {
  var editor = editor_at("in ", 3)
  for typed in ["30 days", "."] {
    editor.mark()
    editor.type_text(typed)
  }

  expect written(editor.items) == "in [30 days]."
}

test "a phrase can't hold a line break or another phrase" {
  expect after_marking("a\nb", 0, 3) fails :several_lines
  expect after_marking("a [b:y]", 0, 3) fails :holds_phrase
}

test "unmarking keeps the text" {
  var editor = editor_at("a [bc:y] d", each(2..=6))
  expect editor.unmark() and written(editor.items) == "a bc d"
  expect not editor.unmark()
}

test "unmarking does nothing to a selection of plain text" {
  var editor = editor_at("ab[c:y]", 0)
  editor.select_on(2)
  expect not editor.unmark() and editor.revision == 0
}

test "a move, a paste, a mark, an unmark and a deletion each begin a step of undo" {
  (actions, left) = each(
    ([Action.letter, :left, :right, :letter][..], "é"),
    ([Action.letter, :select_left, :letter][..], "é"),
    ([Action.letter, :select_left, :cut, :letter, :letter, :paste][..], "éé"),
    ([Action.letter, :mark][..], "é"),
    ([Action.letter, :mark, :unmark][..], "[é]"),
    ([Action.letter, :letter, :backspace][..], "éé"),
    ([Action.letter, :letter, :backspace, :letter][..], "é"),
  )
  var editor = editor_at("", 0)
  for action in actions { editor.act(action) }
  editor.undo()
  expect written(editor.items) == left
}

test "Delete is undone a letter at a time outside a phrase, and never with a Backspace" {
  (notes, steps, action, left) =
    each(("abc", 1, Action.delete, "ac"), ("[abc]", 2, :backspace, "[ac]"))
  var editor = editor_at(notes, steps)
  editor.delete_on()
  editor.act(action)
  editor.undo()
  expect written(editor.items) == left
}

test "undo goes back a word at a time, and redo forward" {
  var editor = editor_at("", 0)
  for char in "one two".chars { editor.type_text("{char}") }
  editor.undo()
  expect written(editor.items) == "one"
  editor.redo()
  expect written(editor.items) == "one two" and editor.cursor == Cursor { at: 7 }
}

test "an edit after an undo leaves nothing to redo" {
  var editor = editor_at("[a:y]", 0)
  editor.type_text("one")
  editor.undo()
  editor.type_text("2")
  editor.redo()
  expect written(editor.items) == "2[a:y]"
}

test "undo brings back the history of a phrase that was unmarked" {
  var editor = editor_at("[foam:ny]", 0)
  expect editor.unmark()
  editor.undo()
  expect written(editor.items) == "[foam:ny]"
}

table Action   | typed: Str {
  letter       | "é"
  space        | " "
  line_break   | "\n"
  accent       | "\u{301}"
  left         | ""
  right        | ""
  select_left  | ""
  select_right | ""
  backspace    | ""
  delete       | ""
  cut          | ""
  copy_it      | ""
  paste        | ""
  mark         | ""
  unmark       | ""
  group        | ""
  undo         | ""
  redo         | ""
}

fn Editor.act(edit self, action: Action) {
  match action {
    :letter | :space | :line_break | :accent => @type_text(action.typed)
    :left => @move_to(page.step_back(@items, @cursor))
    :right => @move_to(page.step_on(@items, @cursor))
    :select_left => @select_to(page.step_back(@items, @cursor))
    :select_right => @select_to(page.step_on(@items, @cursor))
    :backspace => @delete_back()
    :delete => @delete_on()
    :cut => @cut()
    :copy_it => @copy_selection()
    :paste => @paste()
    :mark => @mark() catch _ {}
    :unmark => _ = @unmark()
    :group => _ = @group()
    :undo => @undo()
    :redo => @redo()
  }
}

test "no edits give a history to another answer, and all of them can be undone" (
  start: u8,
  actions: List<Action>,
) {
  original = "a [b:y] [cd:n]\n[b:ny]"
  var editor = editor_at(original, Int(start % 16))
  for action in actions {
    editor.act(action)
    for item in editor.items {
      :phrase(marked) = item else continue
      expect marked.results().size != 2 or marked.answer() == "b"
      expect marked.results().size != 1
        or marked.answer() == (if marked.results()[0].is_correct { "b" } else { "cd" })
    }
  }

  for _ in actions { editor.undo() }
  expect editor.items == page_of(original)
}

fn written_phrases(items: [Item]) -> List<Item> {
  items.filter(item => item is :phrase(marked) and not marked.text.is_empty())
}

test "Backspace and Delete outside a phrase never take one that has text" (
  items: List<Item>,
  at: Size,
  is_backspace: Bool,
) {
  var editor = Editor.new(items)
  editor.move_to(Cursor { at: at % (items.size + 1) })
  if is_backspace { editor.delete_back() } else { editor.delete_on() }
  expect written_phrases(editor.items) == written_phrases(items)
}
