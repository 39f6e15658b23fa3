// Decides which bytes of the notes are hidden while some of their phrases are blanks. The search is
// done once for a review, and what's hidden is worked out again as each blank is filled.
import ./copies
import ./lookalikes { Reading }
import ./repeats { Extent, Index, TypedIndex }

// What gives one answer away: its copies, and then the echoes near each of its blanks.
data Secret { answer: Text, extents: List<Extent> }

pub type Veil { pub readonly text: Text, secrets: List<Secret> }
  claim every secret in @secrets { covers_copies(secret.extents, @text, secret.answer) }

spec fn covers_copies(extents: [Extent], text: [u8], answer: [u8]) -> Bool {
  every at in 0..text.size {
    if appears_at(text, answer, at) {
      any extent in extents { extent.from <= at and at + answer.size <= extent.to }
    }
  }
}

pub spec fn Veil.knows(self, answer: Str) -> Bool {
  any secret in @secrets { secret.answer == answer }
}

// Whether every byte of every exact copy of the answer is hidden.
pub spec fn hides_copies(is_hidden: [Bool], text: [u8], answer: [u8]) -> Bool {
  is_hidden.size == text.size and every at in 0..text.size {
    if appears_at(text, answer, at) {
      every byte in at..at + answer.size { is_hidden[byte] }
    }
  }
}

// An answer, and where the blank that accepts it is in the text.
pub data Blank { answer: Text, extent: Extent }

pub fn Veil.new(take text: Text, blanks: [Blank]) -> Veil {
  claim result.text == old text
  claim every blank in blanks { result.knows(blank.answer) }

  index = Index.new(text, blanks.map(blank => blank.extent))
  (reading, typed) = (Reading.of(text), TypedIndex.new(text, index))
  var secrets = List<Secret>()
  for answer, places in blanks.group_by(blank => blank.answer) {
    var extents = exact_copies(text, answer, index)
    extents.append(reading.copies_of(answer).map(found => index.whole_words(found)))
    extents.append(index.loose_copies(answer))
    extents.append(typed.copies_of(answer))
    for place in places { extents.append(index.echoes(place.extent, answer)) }
    secrets.push(Secret { answer, extents })
  }

  Veil { text, secrets }
}

fn exact_copies(text: Str, answer: Str, index: Index) -> List<Extent> {
  claim covers_copies(result, text, answer)

  copies.find_all(text, answer)
    .map(at => index.whole_words(Extent { from: at, to: at + answer.size }))
}

// Returns whether each byte is hidden while these answers are still to be given.
pub fn Veil.hidden(self, answers: Set<Text>) -> List<Bool> {
  claim every answer: Text {
    if answers.has(answer) and @knows(answer) { hides_copies(result, @text, answer) }
  }

  var is_hidden = List.filled(@text.size, false)
  for secret in @secrets {
    if answers.has(secret.answer) { hide(edit is_hidden, secret.extents) }
  }

  is_hidden
}

fn hide(edit is_hidden: List<Bool>, extents: [Extent]) {
  claim is_hidden.size == old is_hidden.size
  claim every byte in 0..is_hidden.size {
    is_hidden[byte]
      == ((old is_hidden)[byte] or any extent in extents { extent.from <= byte < extent.to })
  }

  for extent in extents { is_hidden[extent.from..extent.to].fill(true) }
}
