const endings: List<Ending> = [:left(30), :canceled, :left(-5), :left(31), :left(120)]

test "a flight that left on the last spare minute is in time, and a canceled one never is" {
  expect tally(endings, 30, 0) == Tally { total: 5, in_time: 2, too_late: 2, canceled: 1 }
  expect tally(endings, Int.max_value(), 0).in_time == 4
  expect tally(endings, -10, 0).in_time == 0
}

test "cancellations raise the spare minutes that are needed" {
  expect spare_needed(endings, 50) == 31 and spare_needed(endings, 80) == 120
  expect spare_needed(endings, 81) is none and spare_needed([], 50) is none
}

test "the spare minutes that are needed are just enough" (slips: List<i8?>) {
  drawn =
    slips.map(slip => if slip is some(minutes) { Ending.left(minutes) } else { Ending.canceled })
  match spare_needed(drawn, 50) {
    some(spare) => {
      expect 2 * tally(drawn, spare, 0).in_time >= drawn.size
      expect 2 * tally(drawn, spare - 1, 0).in_time < drawn.size
    }
    none => {
      expect drawn.is_empty() or 2 * tally(drawn, 127, 0).in_time < drawn.size
    }
  }
}

test "a canceled flight's traveler needs another until their deadline's minute is over" {
  expect standing(:canceled, 100, 1 << 33, 0, endings) == :needs_flight(1 << 33)
  expect standing(:canceled, 100, 130, 130, endings) == :needs_flight(0)
  expect standing(:canceled, 100, 130, 131, endings) is :missed
}

test "a traveler whose flight has left either made their deadline or missed it" {
  expect standing(:departed(131), 100, 130, 130, endings) is :missed
  expect standing(:departed(130), 100, 130, 200, endings) is :left_in_time
  expect standing(:departed(131), 100, 130, 200, endings) is :missed
}

test "a traveler has odds until their deadline's minute is over" {
  odds = Tally { total: 4, in_time: 1, too_late: 2, canceled: 1 }
  expect standing(none, 100, 130, 130, endings) == :waiting(0, odds)
  expect standing(none, 100, 130, 131, endings) is :deadline_passed
}

test "a flight that left before its promise is only left out once the promised minute is over" {
  expect odds_by(endings, 100, 130, 100) == tally(endings, 30, 0)
  expect odds_by(endings, 100, 130, 101) == Tally { total: 4, in_time: 1, too_late: 2, canceled: 1 }
}
