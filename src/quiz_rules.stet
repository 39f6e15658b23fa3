// What a key may do during a review. `view.handle` is proved to follow these rules, which call
// nothing in quiz.stet, so that one slip can't change both.
import time { Date }
import extra/tui { Event }
import ./answer
import ./app { Overruling, Quiz }
import ./page { Item }
import ./review { Verdict, has_changed_result, has_new_result }

// An event that didn't leave the review, with the quiz and the page on each side of it. In the
// rules below, `typed` is what was in the current blank.
pub spec data Press { event: Event, was: Quiz, now: Quiz, before: [Item], after: [Item] }

// **Enter checks all that's been typed in an open blank,** and gives one phrase one result. No
// other key changes the page.
pub spec fn Press.suits_a_question(self, typed: Str, today: Date) -> Bool {
  shown = @now.review.question()
  if @event is :key(:enter, _) and not answer.key(typed).is_empty() {
    if @was.review.is_of(@before) {
      @was.review.gives_result_to(@now.review.current, typed, @before)
        and page.phrase_at(@before, shown.at) is some(phrase)
        and has_new_result(@before, @after, shown.at, phrase.accepts(typed), today)
    }
  } else {
    @after == @before
  }
}

pub spec fn Press.suits_a_result(self, typed: Text, verdict: Verdict) -> Bool {
  match @event {
    // **Going on makes a result final,** since it goes to an open question or finishes the review.
    :key(:enter | :tab, _) => @after == @before and @now.review.stage is :asking | :finished

    // **Ctrl-T and Ctrl-A overrule a miss,** unless it was for a question mark.
    :key(:char('t'), :ctrl) if @was.can_overrule() => @overrules(:typo, [])
    :key(:char('a'), :ctrl) if @was.can_overrule() => @overrules(:accept, [typed])

    // **Ctrl-Z takes that back.** No other key changes the page.
    :key(:char('z'), :ctrl) if verdict is :overruled(others) =>
      has_changed_result(@before, @after, @was.review.question().at, false, others)
    else => @after == @before
  }
}

// The miss turns right, and its phrase gains the `added` answers. But while its list has another
// open blank, a first press changes nothing.
spec fn Press.overrules(self, way: Overruling, added: [Text]) -> Bool {
  missed = @was.review.question()
  is_in_doubt = any other in @was.review.questions {
    other.state is :open and other.list is not none and other.list == missed.list
  }

  if is_in_doubt and @was.unconfirmed != way {
    @after == @before and @now.unconfirmed == way
  } else {
    page.phrase_at(@before, missed.at) is some(phrase)
      and has_changed_result(@before, @after, missed.at, true, phrase.others() + added)
  }
}

// **Once a review is finished, no key changes the notes or a result.**
pub spec fn Press.suits_the_totals(self) -> Bool {
  @after == @before and @now.review.stage is :finished
}

// The rest hold at every stage.

// **No key opens a question again,** and a question whose result is recorded is closed. Only the
// result that's being shown can change.
pub spec fn Press.keeps_earlier_results(self) -> Bool {
  (was, now) = (@was.review.questions, @now.review.questions)
  now.size == was.size
    and every i, question in was {
      now[i].at == question.at
        and (question.state is :open
          or now[i] == question
          or (i == @was.review.current and now[i].state is not :open))
    }
    and (@after == @before or now[@now.review.current].state is not :open)
}

// **A first press only counts for the very next key,** and for the same miss.
pub spec fn Press.keeps_no_stale_press(self) -> Bool {
  if @now.unconfirmed is some(way) {
    @event == :key(:char(if way is :typo { 't' } else { 'a' }), :ctrl)
      and @was.can_overrule()
      and identical(@now.review, @was.review)
  }
}

// **Only Ctrl-N gives a clue, and it's never carried over** to another blank, or to a result.
pub spec fn Press.keeps_no_stale_clue(self) -> Bool {
  if @now.clue_letters is not none {
    (@now.clue_letters == @was.clue_letters or @event is :key(:char('n'), :ctrl))
      and @now.review.current == @was.review.current
      and (@now.review.stage is :asking) == (@was.review.stage is :asking)
  }
}
