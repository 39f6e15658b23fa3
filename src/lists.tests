import ./helpers { page_of }

// Returns the text of each list's phrases.
fn lists_in(notes: Str) -> List<Text> {
  items = page_of(notes)
  var found = Map<Size, Text>()
  for at, first in find(items) {
    found.get_or_insert(first, "").add(page.text_of(items[at..at + 1]))
  }

  found.values()
}

test "a list is the grouped phrases on one line, or on consecutive lines that have one each" {
  expect lists_in(`{a}, [b] and {c}`) == ["ac"]
  expect lists_in([`- {a}`, `- {b:y} [x]`, `- {c}`, `{d} {e}`, `{f}`].join("\n"))
    == ["abc", "de", "f"]
  expect lists_in([`{a}`, each("", "text", "[x]"), `{b}`].join("\n")) == ["a", "b"]
  expect lists_in([`{a} {b}`, `{c} {d}`].join("\n")) == ["ab", "cd"]
  expect lists_in("").is_empty()
}

table Part   | text: Str {
  plain      | "x"
  line_break | "\n"
  marked     | "[a]"
  grouped    | `{a}`
  bullet     | "\n\{a}"
}

test "two phrases share a list exactly when a slow model says so" (parts: List<Part>) {
  items = page_of(parts.first_items(30).map(part => part.text).join(""))
  firsts = find(items)

  // The place and the line's number of each grouped phrase.
  var grouped = List<(Size, Size)>()
  for at, item in items {
    if item is :phrase(phrase) and phrase.is_grouped {
      grouped.push((at, items[..at].count(each => each is :char('\n'))))
    }
  }

  expect firsts.keys() == grouped.map(((at, _)) => at)
  for (a, a_line) in grouped {
    for (b, b_line) in grouped {
      var are_bullets = true
      for line in min(a_line, b_line)..=max(a_line, b_line) {
        if grouped.count(((_, on)) => on == line) != 1 { are_bullets = false }
      }

      expect (firsts.get(a) == firsts.get(b)) == (a_line == b_line or are_bullets)
    }
  }
}
