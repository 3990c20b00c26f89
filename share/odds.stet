// Counts how many past flights would have made a traveler's deadline. The page runs this as an
// agent changes the spare minutes, and the server runs it for the board.

// How a past flight went on from one of its promises. It `left` that many minutes after the
// promised time, which is negative if it left before it.
pub type Ending = left(Int) | canceled

pub type Verdict = in_time | too_late | canceled

pub fn verdict(ending: Ending, spare: Int) -> Verdict {
  match ending {
    :left(slip) => if slip <= spare { :in_time } else { :too_late }
    :canceled => :canceled
  }
}

pub data Tally { total: Size, in_time: Size, too_late: Size, canceled: Size }

pub fn tally(endings: [Ending], spare: Int) -> Tally {
  claim result.in_time == endings.count(ending => ending is :left(slip) and slip <= spare)
  claim result.canceled == endings.count(ending => ending is :canceled)

  // Each flight is counted once. A canceled one stays in the total, and no number of spare minutes
  // puts it in time.
  claim result.total == endings.size
  claim result.in_time + result.too_late + result.canceled == result.total

  var in_time: Size = 0, too_late: Size = 0, canceled: Size = 0
  for ending in endings {
    match verdict(ending, spare) {
      :in_time => in_time += 1
      :too_late => too_late += 1
      :canceled => canceled += 1
    }
  }

  Tally { total: endings.size, in_time, too_late, canceled }
}

// A traveler with less time is never shown better odds than one with more.
pub proof fn less_time_never_helps(endings: [Ending], less: Int, more: Int) {
  require less <= more
  claim tally(endings, less).in_time <= tally(endings, more).in_time
}

// The fewest spare minutes with which this percentage of the flights would have been in time. It's
// none if so many were canceled that no number is enough.
pub fn spare_needed(endings: [Ending], percent: Int) -> Int? {
  slips = endings.filter_map(ending => if ending is :left(slip) { some(slip) } else { none })
  slips.sorted().get((endings.size * percent).ceil_div(100) - 1)
}
