// The state of the interface.
import ./editor { Editor }
import ./layout { Place }

pub data App {
  name: Text,
  editor: Editor,
  // The first row in view.
  top: Place = Place {},
  // Shown on the status line until the next key.
  notice: Text = "",
  // Why the notes aren't saved. It takes the place of the line of keys.
  warning: Text = "",
  // The column that Up and Down aim for, so that a short row doesn't pull the cursor to the left.
  wanted_column: Int? = none,
}
