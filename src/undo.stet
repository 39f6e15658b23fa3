// The edits that can be undone and redone.
import ./page { Cursor, Item }

// Taking a step replaces the items in `from..to` with `items`, and puts the cursor back.
data Step { from: Size, to: Size, items: List<Item>, cursor: Cursor }

pub type Steps {
  past: List<Step> = [],
  future: List<Step> = [],
  // Whether the last step may still grow, so that a word is undone as one.
  is_open: Bool = false,
}

// The page that a step leads to.
spec fn Step.page_from(self, items: [Item]) -> [Item] {
  items[..min(@from, items.size)] + @items + items[min(@to, items.size)..]
}

pub spec data Page { items: List<Item> }

// The pages that taking these steps, from the last one back, would go through. The nearest is last.
spec fn pages(steps: [Step], items: [Item]) -> [Page] {
  last = steps.last() else return []
  next = last.page_from(items)
  pages(steps[..steps.size - 1], next) + [Page { items: next }]
}

pub spec fn Steps.earlier(self, items: [Item]) -> [Page] { pages(@past, items) }

pub spec fn Steps.later(self, items: [Item]) -> [Page] { pages(@future, items) }

pub fn Steps.new() -> Steps { Steps {} }

// Notes that `removed`, which starts at `from`, is about to be replaced by `added` items.
pub fn Steps.add(edit self, from: Size, removed: [Item], added: Size, cursor: Cursor) {
  @future.clear()
  if @is_open
      and edit @past.last() is some(last)
      and last.from <= from
      and from + removed.size <= last.to {
    last.to += added - removed.size
    return
  }

  @past.push(Step { from, to: from + added, items: copy removed, cursor })
  @is_open = true
}

// Makes the next edit a step of its own.
pub fn Steps.close(edit self) { @is_open = false }

// Returns where the cursor goes, or none if there's nothing to undo.
pub fn Steps.undo(edit self, edit items: List<Item>, cursor: Cursor) -> Cursor? {
  step = try @past.pop()
  @close()
  @future.push(step.apply(edit items, cursor))
  step.cursor
}

pub fn Steps.redo(edit self, edit items: List<Item>, cursor: Cursor) -> Cursor? {
  step = try @future.pop()
  @close()
  @past.push(step.apply(edit items, cursor))
  step.cursor
}

// Returns the step that goes back.
fn Step.apply(self, edit items: List<Item>, cursor: Cursor) -> Step {
  back = Step { from: @from, to: @from + @items.size, items: copy items[@from..@to], cursor }
  items.replace_range(@from, @to, @items)
  back
}
