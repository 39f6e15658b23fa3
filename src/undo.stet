// The edits that can be undone and redone.
import ./page { Cursor, Item }

// Taking a step replaces the items in `from..to` with `items`, and puts the cursor back.
data Step { from: Size, to: Size, items: List<Item>, cursor: Cursor }

// Edits that are undone together: a typed word, or presses of one key that deletes. Deleting in a
// step that had added the text would leave no page to bring it back from.
pub type Run = typing | backspaces | deletes

pub type Steps {
  past: List<Step> = [],
  future: List<Step> = [],
  // The run that the last step holds, while that may still grow.
  pub readonly run: Run? = none,
}

// The page that a step leads to.
spec fn Step.page_from(self, items: [Item]) -> [Item] {
  items[..min(@from, items.size)] + @items + items[min(@to, items.size)..]
}

pub spec data Page { items: List<Item> }

// The pages that taking these steps, from the last one back, would go through. The nearest is last.
spec fn pages(steps: [Step], items: [Item]) -> [Page] {
  last = steps.last() else return []
  next = last.page_from(items)
  pages(steps[..steps.size - 1], next) + [Page { items: next }]
}

pub spec fn Steps.earlier(self, items: [Item]) -> [Page] { pages(@past, items) }

pub spec fn Steps.later(self, items: [Item]) -> [Page] { pages(@future, items) }

pub fn Steps.new() -> Steps { Steps {} }

// Notes that `removed`, which starts at `from`, is about to be replaced by `added` items. An edit
// that's in no run is a step of its own.
pub fn Steps.add(edit self, from: Size, removed: [Item], added: Size, cursor: Cursor, run: Run?) {
  @future.clear()
  if run is not none
      and run == @run
      and edit @past.last() is some(last)
      and last.from <= from + removed.size <= last.to {
    if from < last.from {
      last.items.replace_range(0, 0, removed[..last.from - from])
      last.from = from
    }

    last.to += added - removed.size
    return
  }

  @past.push(Step { from, to: from + added, items: copy removed, cursor })
  @run = run
}

// Makes the next edit a step of its own.
pub fn Steps.close(edit self) { @run = none }

// Returns where the cursor goes, or none if there's nothing to undo.
pub fn Steps.undo(edit self, edit items: List<Item>, cursor: Cursor) -> Cursor? {
  step = try @past.pop()
  @close()
  @future.push(step.apply(edit items, cursor))
  step.cursor
}

pub fn Steps.redo(edit self, edit items: List<Item>, cursor: Cursor) -> Cursor? {
  step = try @future.pop()
  @close()
  @past.push(step.apply(edit items, cursor))
  step.cursor
}

// Returns the step that goes back.
fn Step.apply(self, edit items: List<Item>, cursor: Cursor) -> Step {
  back = Step { from: @from, to: @from + @items.size, items: copy items[@from..@to], cursor }
  items.replace_range(@from, @to, @items)
  back
}
