// Counts how many past flights would have made a traveler's deadline. The page runs this as the
// clock moves, and as an agent changes the spare minutes.
import ./airport_time { Minute, hour }
import ./flight { Outcome }

// How a past flight went on from one of its promises. It `left` that many minutes after the
// promised time, which is negative if it left before it.
pub type Ending = left(Int) | canceled

pub fn ending_of(outcome: Outcome, promised: Minute) -> Ending {
  match outcome {
    :departed(minute) => :left(minute - promised)
    :canceled => :canceled
  }
}

// This is 0 up to and including the promised minute.
pub fn minutes_overdue(promised: Minute, now: Int) -> Int { max(now - promised, 0) }

// How much longer a flight can take, and still leave by the deadline. The minutes run from the
// promise, or from now once that has passed.
pub fn spare_minutes(promised: Minute, deadline: Minute, now: Int) -> Int {
  claim max(promised, now) + result == deadline

  // Nobody is shown more minutes than the clock leaves them.
  claim now + result <= deadline

  deadline - max(promised, now)
}

// Whether a past flight had gone by the time that it was this overdue. It then says nothing about
// one that's still at the gate.
pub fn had_left(ending: Ending, overdue: Int) -> Bool {
  overdue > 0 and ending is :left(slip) and slip < overdue
}

pub type Verdict = in_time | too_late | canceled

// The counts and the chart both go by this.
pub fn verdict(ending: Ending, spare: Int, overdue: Int) -> Verdict {
  claim (result is :in_time) == (ending is :left(slip) and slip <= overdue + spare)
  claim (result is :canceled) == (ending is :canceled)

  match ending {
    // An agent can type any number of spare minutes, so adding to them could overflow.
    :left(slip) => if slip - overdue <= spare { :in_time } else { :too_late }
    :canceled => :canceled
  }
}

pub data Tally { total: Size, in_time: Size, too_late: Size, canceled: Size }

pub fn tally(endings: [Ending], spare: Int, overdue: Int) -> Tally {
  claim result.in_time == endings.count(ending => {
    ending is :left(slip) and (overdue <= 0 or overdue <= slip) and slip <= overdue + spare
  })

  // A canceled flight stays in the total however overdue the promise is, and no number of spare
  // minutes puts it in time.
  claim result.canceled == endings.count(ending => ending is :canceled)
  claim result.in_time + result.too_late + result.canceled == result.total

  // Each flight is counted once, unless it had left.
  claim result.total
    == endings.count(ending => not (overdue > 0 and ending is :left(slip) and slip < overdue))

  var in_time: Size = 0, too_late: Size = 0, canceled: Size = 0
  for ending in endings {
    if had_left(ending, overdue) { continue }
    match verdict(ending, spare, overdue) {
      :in_time => in_time += 1
      :too_late => too_late += 1
      :canceled => canceled += 1
    }
  }

  Tally { total: in_time + too_late + canceled, in_time, too_late, canceled }
}

// A traveler with less time is never shown better odds than one with more.
pub proof fn less_time_never_helps(endings: [Ending], less: Int, more: Int, overdue: Int) {
  require less <= more
  claim tally(endings, less, overdue).in_time <= tally(endings, more, overdue).in_time
}

// Whether a past flight would still be there, if it had been given this promise.
spec fn is_to_come(ending: Ending, promised: Int, now: Int) -> Bool {
  now <= promised or not (ending is :left(slip) and promised + slip < now)
}

// The count is over the flights that would still be there. Those in time would leave by the
// deadline.
spec fn counts_by(odds: Tally, endings: [Ending], promised: Int, deadline: Int, now: Int) -> Bool {
  odds.total == endings.count(ending => is_to_come(ending, promised, now))
    and odds.in_time == endings.count(ending => {
      is_to_come(ending, promised, now) and ending is :left(slip) and promised + slip <= deadline
    })
    and odds.canceled == endings.count(ending => ending is :canceled)
    and odds.in_time + odds.too_late + odds.canceled == odds.total
}

// With no deadline, these are the odds for an hour of spare minutes.
pub fn odds_by(endings: [Ending], promised: Minute, deadline: Minute?, now: Int) -> Tally {
  claim if deadline is some(minute) {
    counts_by(result, endings, promised, minute, now)
  } else {
    counts_by(result, endings, promised, max(promised, now) + 60, now)
  }

  spare = if deadline is some(minute) { spare_minutes(promised, minute, now) } else { hour }
  tally(endings, spare, minutes_overdue(promised, now))
}

// Where a traveler stands. While they're `waiting`, they have spare minutes, and odds to go with
// them. If their flight is canceled, there are `minutes_left` in which to find them another.
pub type Standing =
  | left_in_time
  | missed
  | needs_flight(minutes_left: Int)
  | deadline_passed
  | waiting(spare: Int, odds: Tally)

pub fn standing(
  outcome: Outcome?,
  promised: Minute,
  deadline: Minute,
  now: Int,
  endings: [Ending],
) -> Standing {
  claim (result is :left_in_time) == (outcome is some(:departed(minute)) and minute <= deadline)
  claim (result is :left_in_time | :missed | :needs_flight(_)) == (outcome is not none)
  claim (result is :needs_flight(_)) == (outcome is some(:canceled) and now <= deadline)
  claim if outcome is some(:canceled) and deadline < now { result is :missed }
  claim if result is :needs_flight(minutes_left) { now + minutes_left == deadline }

  // Nobody is given odds on a deadline that has gone by.
  claim (result is :waiting(_, _)) == (outcome is none and now <= deadline)
  claim if result is :waiting(spare, odds) {
    max(promised, now) + spare == deadline and counts_by(odds, endings, promised, deadline, now)
  }

  // Nor are they shown more minutes than the clock leaves them.
  claim if result is :waiting(spare, _) { now + spare <= deadline }

  match outcome {
    some(:departed(minute)) if minute <= deadline => :left_in_time
    some(:canceled) if now <= deadline => :needs_flight(deadline - now)
    some(_) => :missed
    none if deadline < now => :deadline_passed
    none =>
      :waiting(spare_minutes(promised, deadline, now), odds_by(endings, promised, deadline, now))
  }
}

// The fewest minutes after the promise by which this percentage of the flights had left. It's none
// if so many were canceled that no number is enough.
pub fn spare_needed(endings: [Ending], percent: Int) -> Int? {
  slips = endings.filter_map(ending => if ending is :left(slip) { some(slip) } else { none })
  slips.sorted().get((endings.size * percent).ceil_div(100) - 1)
}
