// Counts how many past flights would have made a traveler's deadline. The page runs this as an
// agent changes the spare minutes, and the server runs it for the board.
import ./airport_time { Minute }
import ./flight { Outcome }

// How a past flight went on from one of its promises. It `left` that many minutes after the
// promised time, which is negative if it left before it.
pub type Ending = left(Int) | canceled

pub fn ending_of(outcome: Outcome, promised: Minute) -> Ending {
  match outcome {
    :departed(minute) => :left(minute - promised)
    :canceled => :canceled
  }
}

// How much further a promise can slip, and the flight still leave by the deadline.
pub fn spare_minutes(promised: Minute, deadline: Minute) -> Int {
  claim promised + result == deadline

  deadline - promised
}

pub type Verdict = in_time | too_late | canceled

// The counts, the chart and the list of travelers all go by this.
pub fn verdict(ending: Ending, spare: Int) -> Verdict {
  claim (result is :in_time) == (ending is :left(slip) and slip <= spare)
  claim (result is :canceled) == (ending is :canceled)

  match ending {
    :left(slip) => if slip <= spare { :in_time } else { :too_late }
    :canceled => :canceled
  }
}

pub data Tally { total: Size, in_time: Size, too_late: Size, canceled: Size }

pub fn tally(endings: [Ending], spare: Int) -> Tally {
  claim result.in_time == endings.count(ending => ending is :left(slip) and slip <= spare)
  claim result.canceled == endings.count(ending => ending is :canceled)

  // Each flight is counted once. A canceled one stays in the total, and no number of spare minutes
  // puts it in time.
  claim result.total == endings.size
  claim result.in_time + result.too_late + result.canceled == result.total

  var in_time: Size = 0, too_late: Size = 0, canceled: Size = 0
  for ending in endings {
    match verdict(ending, spare) {
      :in_time => in_time += 1
      :too_late => too_late += 1
      :canceled => canceled += 1
    }
  }

  Tally { total: endings.size, in_time, too_late, canceled }
}

// A traveler with less time is never shown better odds than one with more.
pub proof fn less_time_never_helps(endings: [Ending], less: Int, more: Int) {
  require less <= more
  claim tally(endings, less).in_time <= tally(endings, more).in_time
}

// Where a traveler stands. While they're `waiting`, they have spare minutes, and odds to go with
// them.
pub type Standing = left_in_time | missed | deadline_passed | waiting(spare: Int, odds: Tally)

pub fn standing(
  outcome: Outcome?,
  promised: Minute,
  deadline: Minute,
  now: Int,
  endings: [Ending],
) -> Standing {
  claim (result is :left_in_time) == (outcome is some(:departed(minute)) and minute <= deadline)
  claim (result is :left_in_time | :missed) == (outcome is not none)
  claim if outcome is some(:canceled) { result is :missed }

  // Nobody is given odds on a deadline that has gone by.
  claim (result is :waiting(_, _)) == (outcome is none and now <= deadline)
  claim if result is :waiting(spare, odds) {
    promised + spare == deadline and odds == tally(endings, spare)
  }

  // Nor are they shown more minutes than the clock leaves them.
  claim if result is :waiting(spare, _) { now + spare <= deadline }

  spare = spare_minutes(promised, deadline)
  match outcome {
    some(ended) if verdict(ending_of(ended, promised), spare) is :in_time => :left_in_time
    some(_) => :missed
    none if deadline < now => :deadline_passed
    none => :waiting(spare, tally(endings, spare))
  }
}

// The fewest spare minutes with which this percentage of the flights would have been in time. It's
// none if so many were canceled that no number is enough.
pub fn spare_needed(endings: [Ending], percent: Int) -> Int? {
  slips = endings.filter_map(ending => if ending is :left(slip) { some(slip) } else { none })
  slips.sorted().get((endings.size * percent).ceil_div(100) - 1)
}
