// Which grouped phrases make up a list.
import ./page { Item }

// Maps the place of each grouped phrase to that of the first one in its list. A list is the grouped
// phrases on one line, or on consecutive lines that have exactly one each.
pub fn find(items: [Item]) -> Map<Size, Size> {
  var firsts = Map<Size, Size>(), from = 0

  // The list of the line above, if that has exactly one.
  var above: Size? = none
  while from < items.size {
    to = page.line_end(items, from)
    var on_line = List<Size>()
    for at in from..to {
      if items[at] is :phrase(phrase) and phrase.is_grouped { on_line.push(at) }
    }

    above = if on_line is [only] { above else only } else { none }
    for at in on_line { firsts[at] = above else on_line[0] }
    from = to + 1
  }

  firsts
}
