// Which group of the call list a traveler is in. The page works this out as the clock moves.
import ./airport_time { Minute, day }
import ./flight { Outcome }
import ./odds { Ending, odds_by }

// In the order that they're shown.
pub table Urgency | title: Str {
  stranded        | "Stranded"
  at_risk         | "At risk"
  watching        | "Watching"
  older           | "Older"
}

// The board counts these.
pub fn is_stranded(outcome: Outcome?, deadline: Minute, now: Int) -> Bool {
  now <= deadline + day and match outcome {
    some(:departed(minute)) => minute > deadline
    some(:canceled) => true
    none => deadline < now
  }
}

// This is for someone who's on the list, so their flight hasn't left by their deadline.
pub fn urgency(
  outcome: Outcome?,
  promised: Minute,
  deadline: Minute,
  now: Int,
  endings: [Ending],
) -> Urgency {
  spec is_recent = now <= deadline + 24 * 60
  spec is_waiting = outcome is none and now <= deadline
  spec counts = odds_by(endings, promised, deadline, now)
  claim (result is :older) == not is_recent
  claim (result is :stranded) == is_stranded(outcome, deadline, now)
  claim if outcome is none { (result is :stranded) == (is_recent and deadline < now) }
  claim if is_recent and outcome is some(:canceled) { result is :stranded }
  claim if is_recent and outcome is some(:departed(minute)) and minute > deadline {
    result is :stranded
  }

  claim if is_waiting {
    (result is :at_risk) == (promised > deadline or 2 * counts.in_time < counts.total)
  }

  // Nobody is folded away while there's still time to help them.
  claim if now <= deadline { result is not :older }

  // Nor are they just watched when every flight like theirs was canceled.
  claim if not endings.is_empty() and endings.all(ending => ending is :canceled) {
    result is not :watching
  }

  if deadline + day < now { return :older }
  if is_stranded(outcome, deadline, now) { return :stranded }
  odds = odds_by(endings, promised, deadline, now)
  if promised > deadline or 2 * odds.in_time < odds.total { :at_risk } else { :watching }
}
