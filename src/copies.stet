// Finds and erases exact copies of an answer. A copy counts wherever it is, even inside a word or
// overlapping another.

// Returns where each copy starts.
pub fn find_all(text: [u8], answer: [u8]) -> List<Size> {
  claim every at in 0..text.size {
    if appears_at(text, answer, at) { result.has(at) }
  }

  claim every at in result { appears_at(text, answer, at) }

  var starts = List<Size>(), from = 0
  while from < text.size {
    distance = text[from..].find_bytes(answer) else break
    starts.push(from + distance)
    from += distance + 1
  }

  starts
}

// Replaces each copy with spaces.
pub fn erased(row: [u8], answer: [u8]) -> List<u8> {
  require not answer.is_empty() and answer[answer.size - 1] != ' '

  // **No copy is left,** not even one that the spaces have helped to make.
  claim every at in 0..row.size { not appears_at(result, answer, at) }
  claim result.size == row.size
  claim every at, byte in result { byte == row[at] or (byte == ' ' and answer.has(row[at])) }
  claim if every at in 0..row.size { not appears_at(row, answer, at) } { result == row }

  var left = copy row
  for at in 0..row.size {
    if left[at..].starts_with(answer) { left[at..at + answer.size].fill(' ') }
  }

  left
}

test "copies may overlap" { expect find_all("banana", "ana") == [1, 3] }
test "a copy is erased" { expect erased("1 of 11", "1") == "  of   " }
