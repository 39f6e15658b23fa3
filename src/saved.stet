// The notes as they're kept in a file. The text and the histories are saved together, so they can't
// get out of step.
import json { Json }
import ./page { Item }
import ./phrase { Phrase }

// The clipboard is saved too, or a phrase that has been cut would be lost if the program stopped
// before it was pasted.
pub data Notes { items: List<Item> = [], clipboard: List<Item> = [] }

type Piece = text(Text) | phrase(Phrase)
data Saved { notes: List<Piece>, clipboard: List<Piece> = [] }
Saved is Json { is_saved = true }

pub fn encode(items: [Item], clipboard: [Item]) -> Text {
  json.encode(Saved { notes: pieces_of(items), clipboard: pieces_of(clipboard) }) + "\n"
}

// An unknown field is refused, because the next save would drop it.
pub fn decode(bytes: [u8]) -> Notes {
  if bytes.is_empty() { return Notes {} }
  saved = json.decode_saved<Saved>(bytes)
  Notes { items: items_of(saved.notes), clipboard: items_of(saved.clipboard) }
}

// **What's saved reads back as it was,** with every history.
pub proof fn notes_read_back(items: [Item], clipboard: [Item]) {
  claim decode(encode(items, clipboard)) returns notes
    and notes.items == items
    and notes.clipboard == clipboard
}

spec fn contents_of(pieces: [Piece]) -> [Item] {
  pieces.flat_map(piece => match piece {
    :text(text) => text.chars.remaining().map(char => Item.char(char))
    :phrase(phrase) => [page.item_of(phrase)]
  })
}

fn pieces_of(items: [Item]) -> List<Piece> {
  claim contents_of(result) == items

  var pieces = List<Piece>()
  for at, item in items {
    invariant contents_of(pieces) == items[..at]

    match item {
      :phrase(phrase) => pieces.push(:phrase(phrase.value))
      :char(char) => if edit pieces.last() is some(:text(text)) {
        text.push_char(char)
      } else {
        pieces.push(:text("{char}"))
      }
    }
  }

  pieces
}

fn items_of(pieces: [Piece]) -> List<Item> {
  claim result == contents_of(pieces)

  var items = List<Item>()
  for piece in pieces {
    match piece {
      :text(text) => items.append(page.items_of(text))
      :phrase(phrase) => items.push(page.item_of(phrase))
    }
  }

  items
}
