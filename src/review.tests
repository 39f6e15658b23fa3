import ./helpers { page_of, today, written }

fn start(editor: Editor, days_later: Int) -> Review? {
  Review.start(editor.items, Date.from_day_number(today.day_number() + days_later))
}

fn asked(notes: Str, days_later: Int) -> List<Text> {
  sitting = start(Editor.new(page_of(notes)), days_later) else return []
  sitting.questions.map(question => question.answer)
}

test "only the phrases that are due are asked" {
  notes = "[ new ] [missed:n] [known:y] []"
  expect asked(notes, 0) == ["new"]
  expect asked(notes, 1) == ["new", "missed"]
  expect asked(notes, 3) == ["new", "missed", "known"]
  expect start(Editor.new(page_of("[known:y]")), 0) is none
}

test "each result goes to its own phrase, even if two have one answer, and a skip has none" {
  var editor = Editor.new(page_of("[foam], [foam] or [sand]"))
  var sitting = start(editor, 0) else panic("nothing is due")
  sitting.go_on(is_backward: true)
  expect sitting.stage is :asking and sitting.question().answer == "sand"
  for typed in ["water", " FOAM"] {
    sitting.go_on()
    expect sitting.stage is :asking
    sitting.submit(typed, edit editor, today)
  }

  expect written(editor.items) == "[foam:n], [foam:y] or [sand]"
  sitting.go_on()
  expect sitting.stage is :asking
  sitting.submit("sand", edit editor, today)
  sitting.go_on()
  expect sitting.stage is :finished and sitting.count(:correct) == 2
}

test "an answer stays hidden until the last blank that has it is filled" {
  var editor = Editor.new(page_of("é[foam] [foam]"))
  var sitting = start(editor, 0) else panic("nothing is due")
  first = Cursor { at: 1, inside: 0 }
  sitting.submit("foam", edit editor, today)
  expect sitting.hides(first, 1) and not sitting.hides(Cursor { at: 0 }, 2)
  sitting.go_on()
  sitting.submit("foam", edit editor, today)
  expect not sitting.hides(first, 1)
}

test "undo doesn't take back a result" {
  var editor = Editor.new([])
  editor.type_text("foam")
  editor.mark()
  var sitting = start(editor, 0) else panic("nothing is due")
  sitting.submit("water", edit editor, today)
  editor.undo()
  expect written(editor.items) == "[foam:n]"
}
