// The state of the interface.
import extra/tui
import ./answer
import ./clue
import ./editor { Editor }
import ./layout { Place }
import ./review { Review }

pub data App {
  name: Text,
  editor: Editor,
  // The review that's under way, during which the notes can't be edited.
  quiz: Quiz? = none,
  // The other answers of the phrase at the cursor, while they're open in place of the page.
  panel: AnswerPanel? = none,
  // The first row in view.
  top: Place = Place {},
  // Shown on the status line until the next key.
  notice: Text = "",
  // Why the notes aren't saved. It takes the place of the line of keys.
  warning: Text = "",
  // The column that Up and Down aim for, so that a short row doesn't pull the cursor to the left.
  wanted_column: Int? = none,
}

// Whether any review that's under way is of the page as it now is.
pub spec fn App.is_in_step(self) -> Bool {
  if @quiz is some(quiz) { quiz.review.is_of(@editor.items) }
}

// The two ways to make a miss right.
pub type Overruling =
  | typo    // Ctrl-T
  | accept  // Ctrl-A, which also keeps what was typed as another answer

pub data Quiz {
  review: Review,
  // What has been typed in the current blank.
  typed: tui.Editor = tui.Editor.new([]),
  // How many letters the current blank's clue has, once one has been asked for.
  clue_letters: clue.LetterCount? = none,
  // What the last key asked for, if that key has to be pressed again.
  unconfirmed: Overruling? = none,
  // The first row in view, while the reader is looking away from the current blank.
  scrolled_to: Place? = none,
}

// Whether a miss is being shown, and wasn't for an answer that the reader didn't know.
pub fn Quiz.can_overrule(self) -> Bool {
  claim result
    == (@review.stage is :showing(:missed) and answer.key(@typed.text()) != answer.key("?"))

  @review.stage is :showing(:missed) and not answer.is_dont_know(@typed.text())
}

pub data AnswerPanel {
  // The answer that Enter would add.
  typed: tui.Editor = tui.Editor.new([]),
  // The position of the answer that Delete would remove.
  chosen: Size? = none,
  // How many steps of undo have been made here.
  changes: Size = 0,
}
