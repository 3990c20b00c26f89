// An agent on the phone types only a time. These say which date each form suggests for it, and
// which hour if the clock shows it twice.
import time
import ../../share/airport_time {
  AirportClock, Minute, Showing, WallTime, ZoneName, day, hour, parse_clock, same_reading,
}
import ../../share/flight { Flight }
import ../../src/shown { ShownDelay }
import ./latest { latest_promise }

// A saved time, which one that's typed takes its date or its hour from if they read the same.
data Landmark { minute: Int, gives_date: Bool, gives_hour: Bool }

// Unless a landmark gives its date, a typed time is put in the 24 hours that begin at `from`.
pub type TimeGuess { pub readonly zone: ZoneName, from: Int, landmarks: List<Landmark> = [] }

pub fn TimeGuess.date_for(self, typed: Str) -> time.Date? {
  (clock, shown) = (AirportClock(@zone), try parse_clock(typed))
  same =
    @landmarks.last_where(it => it.gives_date and parse_clock(clock.bare_text(it.minute)) == shown)
  if same is some(found) { clock.date(found.minute) } else { clock.next_date_showing(shown, @from) }
}

// If this is none and the clock shows the time twice, the agent has to say.
pub fn TimeGuess.hour_for(self, wall: WallTime) -> Showing? {
  minutes = @landmarks.filter(it => it.gives_hour).map(it => it.minute)
  AirportClock(@zone).which_among(wall, minutes)
}

fn around(zone: ZoneName, minute: Int) -> TimeGuess { TimeGuess { zone, from: minute - 12 * hour } }

// ## A new time

// `namesakes` are the live delays with this flight's number and airport. However late one of them
// is, it's the flight that's meant for as long as it's still expected to leave.
pub fn TimeGuess.for_schedule(zone: ZoneName, namesakes: [ShownDelay], now: Int) -> TimeGuess {
  expected = namesakes.filter(it => latest_promise(it) >= now - 2 * hour)
  schedules = expected.map(it => Int(it.flight.scheduled)).filter(it => it < now + 12 * hour)
  landmarks =
    schedules.sorted().map(minute => Landmark { minute, gives_date: true, gives_hour: false })
  TimeGuess { ..around(zone, now), landmarks }
}

// A time just before the schedule stays on its night, to be refused, and isn't taken for a promise
// that's nearly a day late. Until there's a schedule, now stands in for it.
pub fn TimeGuess.for_first_promise(zone: ZoneName, scheduled: Int?, now: Int) -> TimeGuess {
  TimeGuess { zone, from: (scheduled else now) - 2 * hour }
}

// A departure is near the latest promise, whatever was promised before.
pub fn TimeGuess.for_departure(delay: ShownDelay) -> TimeGuess {
  TimeGuess { zone: delay.flight.zone, from: latest_promise(delay) - 6 * hour }
}

// If the steps didn't give their dates, an evening's announcement that's logged again in the
// morning would be put on the next evening, and make a second step. Those that are long past and
// far below the top don't, since a flight that's held for a day comes round to their times again.
pub fn TimeGuess.for_promise(delay: ShownDelay, now: Int) -> TimeGuess {
  oldest = min(now - 12 * hour, latest_promise(delay) - 18 * hour)
  landmarks = delay.steps.map(step => Landmark {
    minute: step.promised,
    gives_date: step.promised >= oldest,
    gives_hour: true,
  })

  TimeGuess { ..TimeGuess.for_departure(delay), landmarks }
}

// An agent who opens a flight that's already logged may be hours behind their colleague, so a time
// from earlier in the night stays there.
pub fn TimeGuess.for_joining(delay: ShownDelay, now: Int) -> TimeGuess {
  usual = TimeGuess.for_promise(delay, now)
  from = max(delay.flight.scheduled - 2 * hour, min(usual.from, now - 12 * hour))
  TimeGuess { ..usual, from }
}

// A deadline doesn't follow the promises. If it did, one that they have overtaken would be put on
// the next day, and the traveler would seem to have hours to spare.
pub fn TimeGuess.for_deadline(delay: ShownDelay, now: Int) -> TimeGuess {
  TimeGuess { zone: delay.flight.zone, from: max(now, delay.flight.scheduled) - 6 * hour }
}

// ## A saved time that's retyped
// It stays near the saved one, as from 00:10 back to 23:50.

// `zone` is the one in the form, which may have been corrected too.
pub fn TimeGuess.for_saved_schedule(flight: Flight, zone: ZoneName) -> TimeGuess {
  around(zone, same_reading(flight.scheduled, flight.zone, zone) else flight.scheduled)
}

pub fn TimeGuess.for_saved_promise(delay: ShownDelay, promised: Minute) -> TimeGuess {
  landmarks =
    delay.steps.map(step => Landmark { minute: step.promised, gives_date: false, gives_hour: true })
  TimeGuess { ..around(delay.flight.zone, promised), landmarks }
}

// It gets the date that a new deadline would, unless the saved one is from another day.
pub fn TimeGuess.for_saved_deadline(delay: ShownDelay, deadline: Minute, now: Int) -> TimeGuess {
  usual = TimeGuess.for_deadline(delay, now)
  if usual.from <= deadline < usual.from + day { usual } else { around(usual.zone, deadline) }
}
