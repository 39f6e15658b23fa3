// Finds the text that reads as an exact copy of an answer, though its bytes may differ. Pasted
// notes have ligatures, no-break spaces and accents that are separate from their letters.
import unicode
import ./answer
import ./copies
import ./repeats { Extent }

// A text without its typography, and with one space for each gap. `sources` says which character of
// the original each byte came from.
pub type Reading { text: Text = "", sources: List<Extent> = [] }

pub fn Reading.of(original: Str) -> Reading {
  var reading = Reading {}, from = 0
  for grapheme in unicode.graphemes(original) {
    for char in answer.plain(grapheme).chars {
      if not char.is_space() {
        reading.text.push_char(char)
      } else if not reading.text.ends_with(" ") {
        reading.text.push(' ')
      }
    }

    reading.sources.grow_to(reading.text.size, Extent { from, to: from + grapheme.size })
    from += grapheme.size
  }

  reading
}

// Returns where each copy is in the original.
pub fn Reading.copies_of(self, phrase: Str) -> List<Extent> {
  reading = Reading.of(phrase)
  wanted = reading.text.trim()
  if wanted.is_empty() { return [] }
  copies.find_all(@text, wanted)
    .map(at => Extent { from: @sources[at].from, to: @sources[at + wanted.size - 1].to })
}
