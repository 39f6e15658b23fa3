import ./helpers { page_of }

test "a line's symbols are whole characters, brackets and its end" {
  items = page_of("first\ne\u{301} [é👩‍🚒]\nlast")
  expect symbols(items, 7).map(symbol => symbol.text).join("|") == "e\u{301}| |[|é|👩‍🚒|]| "
}

test "the cursor steps into a phrase, out of it and across lines, and back the same way" {
  items = page_of("a[é]\n[]")
  places = [
    Cursor { at: 0 },
    Cursor { at: 1 },
    Cursor { at: 1, inside: 0 },
    Cursor { at: 1, inside: 2 },
    Cursor { at: 2 },
    Cursor { at: 3 },
    Cursor { at: 3, inside: 0 },
    Cursor { at: 4 },
  ]
  for index, place in places {
    expect step_on(items, place) == places[min(index + 1, places.size - 1)]
    expect step_back(items, place) == places[max(index - 1, 0)]
  }
}

test "a page's text has no marks" { expect text_of(page_of("Use [foam:y].")) == "Use foam." }

test "the cursor moves by words, into phrases and across lines" {
  items = page_of("one, [two]\n")
  expect word_on(items, Cursor { at: 0 }) == Cursor { at: 3 }
  expect word_on(items, Cursor { at: 3 }) == Cursor { at: 5, inside: 3 }
  expect word_on(items, Cursor { at: 6 }) == Cursor { at: 7 }
  expect word_back(items, Cursor { at: 7 }) == Cursor { at: 6 }
  expect word_back(items, Cursor { at: 6 }) == Cursor { at: 5, inside: 0 }
  expect word_back(items, Cursor { at: 5, inside: 0 }) == Cursor { at: 0 }
}

test "a move by words stops at the end of a line that has none" {
  items = page_of("a\n- -\nb")
  expect word_on(items, Cursor { at: 2 }) == Cursor { at: 5 }
  expect word_back(items, Cursor { at: 5 }) == Cursor { at: 2 }
}
