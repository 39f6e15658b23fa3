// Finds exact copies of an answer. A copy counts wherever it is, even inside a word or
// overlapping another.

// Returns where each copy starts.
pub fn find_all(text: [u8], answer: [u8]) -> List<Size> {
  claim every at in 0..text.size {
    if appears_at(text, answer, at) { result.has(at) }
  }

  claim every at in result { appears_at(text, answer, at) }

  var starts = List<Size>(), from = 0
  while from < text.size {
    distance = text[from..].find_bytes(answer) else break
    starts.push(from + distance)
    from += distance + 1
  }

  starts
}

test "copies may overlap" { expect find_all("banana", "ana") == [1, 3] }
