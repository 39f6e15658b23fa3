// Tests write a page as text, with each phrase in brackets, or in braces if it's grouped.
import time { Date }
import ./page { Item }
import ./phrase { Phrase }
import ./schedule { Result }

pub const today = Date { year: 2027, month: 1, day: 9 }

// After a colon, a phrase has a y (correct) or an n (missed) for each of today's results, as in
// "[foam:ny]". Each of its other answers follows a bar, as in "[foam|AFFF:ny]".
pub fn page_of(written: Str) -> List<Item> {
  var items = List<Item>()
  for part in written.replace(`{`, "[*").replace(`}`, "]").split('[') {
    (inside, some(after)) = part.cut(']') else {
      items.append(page.items_of(part))
      continue
    }

    (answers, letters) = inside.trim_prefix("*").cut(':')
    (text, others) = answers.cut('|')
    var marked = Phrase.new(text).grouped(inside.starts_with("*"))
    if others is some(listed) {
      marked = marked.with_other_answers(listed.split('|').map(other => "{other}"))
    }

    for letter in (letters else "").chars {
      marked = marked.reviewed(Result { date: today, is_correct: letter == 'y' })
    }

    items.push(page.item_of(marked))
    items.append(page.items_of(after))
  }

  items
}

// The reverse of `page_of`.
pub fn written(items: [Item]) -> Text {
  parts = items.map(item => match item {
    :char(char) => "{char}"
    :phrase(marked) => {
      letters = marked.results().map(result => if result.is_correct { "y" } else { "n" }).join("")
      answers = marked.text + marked.other_answers().map(other => "|{other}").join("")
      inside = if letters.is_empty() { answers } else { "{answers}:{letters}" }
      if marked.is_grouped { "\{{inside}}" } else { "[{inside}]" }
    }
  })

  parts.join("")
}
