import ./helpers { page_of }

test "any page and clipboard read back as they were" (items: List<Item>, clipboard: List<Item>) {
  expect decode(encode(items, clipboard)) == Notes { items, clipboard }
}

test "the file is JSON, with each phrase's history beside it" {
  expect encode(page_of("Use [foam:y]\n"), []).trim()
    == `{"notes":[{"text":"Use "},{"phrase":{"text":"foam","history":{"answer":"foam","results":`
      + `[{"date":"2027-01-09","is_correct":true}]}}},{"text":"\n"}],"clipboard":[]}`
}

test "other answers are saved with the history, even if that has no results" {
  expect encode(page_of("[foam|AFFF]"), [])
    .contains(`{"answer":"foam","results":[],"others":["AFFF"]}`)
}

test "a phrase that was saved with no history may say so" {
  expect decode(`{"notes":[{"phrase":{"text":"foam","history":null}}]}`).items == page_of("[foam]")
}

test "an answer that's changed by hand in the file starts afresh" {
  edited = encode(page_of("[foam:y]"), []).replace(`"text":"foam"`, `"text":"water"`)
  expect helpers.written(decode(edited).items) == "[water]"
}

test "a file that would lose something at the next save is refused" {
  contents = each(
    "shopping list",
    `{}`,
    `{"notes":[],"title":"Fire"}`,
    `{"notes":[{"phrase":{"text":"a\nb"}}]}`,
  )
  expect decode(contents) fails json.Error { .. }
}
