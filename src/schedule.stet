// When a phrase is asked again, and how well it's known. Both follow from its past results, which
// are listed oldest first.
import json { Json }
import time { Date }

pub data Result is Json { date: Date, is_correct: Bool }

// The days to wait after a miss, after one correct answer, after two in a row, and so on.
const waits: [Int; 8] = [1, 3, 7, 14, 30, 60, 120, 240]

type Streak = Int where 0 <= it < waits.size

// Travel across time zones can take today's date back by this many days.
const max_days_back = 1

// From the one that needs the most work to the one that needs the least.
pub type Strength = weak | new | shaky | solid

pub fn weakest(strengths: [Strength?]) -> Strength? {
  strengths.filter_map(known => known).min_by(known => Int(known))
}

// Counts the correct answers since the last miss, as far as they lengthen the wait.
fn streak(results: [Result]) -> Streak {
  claim (result == 0) == (results.is_empty() or not results[results.size - 1].is_correct)

  recent = results.last_items(waits.size - 1)
  last_miss = recent.find_last_where(each => not each.is_correct) else return recent.size
  recent.size - 1 - last_miss
}

// Returns how many days there are until the next review, which is 0 if it's due.
pub fn days_until_due(results: [Result], today: Date) -> Size {
  // The wait is limited, whatever dates a wrong clock has recorded.
  claim result <= 241
  claim if results.is_empty() { result == 0 }

  // **A miss comes back the next day,** and a correct answer earns at least three.
  claim if results.last() is some(latest) and latest.date == today {
    if latest.is_correct { result >= 3 } else { result == 1 }
  }

  claim if results.last() is some(latest) and not latest.is_correct {
    if today.day_number() > latest.date.day_number() { result == 0 }
  }

  last = results.last() else return 0
  days_since = today.day_number() - last.date.day_number()

  // A result from the future means that a clock was wrong, so its date can't be trusted.
  if days_since < -max_days_back { return 0 }
  max(waits[streak(results)] - days_since, 0)
}

// **Nothing is put off for ever.** The wait goes down by one each day, and stays at 0.
pub proof fn a_wait_counts_down(results: [Result], today: Date, later: Date) {
  require today.day_number() <= later.day_number()

  spec (wait, passed) = (days_until_due(results, today), later.day_number() - today.day_number())
  claim if wait > 0 { days_until_due(results, later) == max(wait - passed, 0) }
  claim if wait == 0 and every past in results { past.date.day_number() <= today.day_number() } {
    days_until_due(results, later) == 0
  }
}

pub fn strength(results: [Result]) -> Strength {
  claim (result is :weak) == (results.last() is some(latest) and not latest.is_correct)

  if results.is_empty() { return :new }
  match streak(results) {
    0 => :weak
    1 | 2 => :shaky
    else => :solid
  }
}
