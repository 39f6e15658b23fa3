// Decides which bytes of the notes are hidden while some of their phrases are blanks. The search is
// done once for a review, and what's hidden is worked out again as each blank is filled.
import ./copies
import ./repeats { Extent, Index }

// What gives one answer away: its copies, and then the echoes near each of its blanks.
data Secret { answer: Text, extents: List<Extent> }

pub type Veil { pub readonly text: Text, secrets: List<Secret> }

// `blanks` are where the answers are in the text.
pub fn Veil.new(take text: Text, blanks: [Extent]) -> Veil {
  index = Index.new(text, blanks)
  var secrets = List<Secret>()
  for answer, places in blanks.group_by(blank => Text(text[blank.from..blank.to])) {
    var extents = exact_copies(text, answer, index)
    extents.append(index.loose_copies(answer))
    for place in places { extents.append(index.echoes(place)) }
    secrets.push(Secret { answer, extents })
  }

  Veil { text, secrets }
}

fn exact_copies(text: Str, answer: Str, index: Index) -> List<Extent> {
  copies.find_all(text, answer)
    .map(at => index.whole_words(Extent { from: at, to: at + answer.size }))
}

// Returns whether each byte is hidden while these answers are still to be given.
pub fn Veil.hidden(self, answers: Set<Text>) -> List<Bool> {
  var is_hidden = List.filled(@text.size, false)
  for secret in @secrets {
    if not answers.has(secret.answer) { continue }
    for extent in secret.extents { is_hidden[extent.from..extent.to].fill(true) }
  }

  is_hidden
}
