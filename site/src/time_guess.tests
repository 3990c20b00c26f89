// Each test draws a delay and a moment that an agent means. They type only what the clock shows
// then, and the suggested date has to lead back to that moment.
import ../../src/shown { ShownReason, ShownStep }
import ./time_field { TimeEntry }

// Times are on the half hour, so that they often show the same on different days.
type HalfHours = Int where 0 <= it <= 36
type Rises = List<HalfHours> where 1 <= it.size <= 8

// 22:00 on 28 February 2027 in Chicago.
const scheduled = 30_064_560

fn delay_rising_by(rises: Rises, due: Minute = scheduled) -> ShownDelay {
  reason = ShownReason { id: "crew", name: "Crew", hue: 1 }
  var steps = List<ShownStep>(), promised = due
  for rise in rises {
    promised += 30 * (rise + 1)
    steps.push(ShownStep { promised, reason, heard_by: ["ann"] })
  }

  flight = Flight {
    number: "UA 482",
    origin: "ORD",
    destination: "SFO",
    zone: "America/Chicago",
    date: AirportClock("America/Chicago").date(due),
    scheduled: due,
  }

  ShownDelay { id: "", flight, steps, outcome: none, other_numbers: [] }
}

fn is_understood(meant: Int, guess: TimeGuess) -> Bool {
  TimeEntry { typed: AirportClock(guess.zone).bare_text(meant) }.minute(guess) == meant
}

test "a deadline in the coming hours is understood" (rises: Rises, waited: HalfHours) {
  (delay, now) = (delay_rising_by(rises), scheduled + 30 * waited)
  for deadline in now - 6 * hour..now + 18 * hour by 30 {
    expect is_understood(deadline, TimeGuess.for_deadline(delay, now))
  }
}

test "a departure near the latest promise is understood" (rises: Rises) {
  delay = delay_rising_by(rises)
  for slip in -6 * hour..18 * hour by 30 {
    expect is_understood(latest_promise(delay) + slip, TimeGuess.for_departure(delay))
  }
}

test "a recent promise is understood, and so is a new one soon after the latest" (
  rises: Rises,
  hours_left: HalfHours,
) {
  delay = delay_rising_by(rises)
  now = latest_promise(delay) - hour * hours_left
  recent = delay.steps.map(it => Int(it.promised)).filter(it => it >= now - 12 * hour)
  new = List.filled_by(11, i => latest_promise(delay) + 30 * (i + 1))

  // Where two of these show the same time, only the agent can tell which is meant.
  plausible = recent + new
  for meant in plausible {
    if plausible.count(other => (other - meant) % day == 0) == 1 {
      expect is_understood(meant, TimeGuess.for_promise(delay, now))
    }
  }
}

// 00:00 on 7 November 2027 in Chicago, two hours before the clocks go back.
const long_midnight = 30_426_060

test "a promise that reads as a logged step is the last such step, however the clocks change" (
  rises: Rises,
) {
  delay = delay_rising_by(rises.map(it => HalfHours(it % 3)), long_midnight)
  (clock, promises) = (delay.flight.clock(), delay.steps.map(it => it.promised))
  for promised in promises {
    last = promises.last_where(it => clock.bare_text(it) == clock.bare_text(promised))
    meant = last else panic("it reads as itself")
    expect is_understood(meant, TimeGuess.for_promise(delay, long_midnight))
    expect is_understood(meant, TimeGuess.for_joining(delay, long_midnight))
  }
}
