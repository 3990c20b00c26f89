// A flight, and how its delay ended.
import time
import ./airport_time { AirportClock, Minute, ZoneName }
import ./airports { AirportCode, FlightNumber, well_known_zone }

// `date` is the day of the scheduled departure at `origin`, whose time zone is `zone`.
pub data Flight {
  number: FlightNumber,
  origin: AirportCode,
  destination: AirportCode,
  zone: ZoneName,
  date: time.Date,
  scheduled: Minute,
}

// What tells one flight from another. A number may fly several legs in a day, but leaves each
// airport once.
pub type FlightKey = (Text, Text, time.Date)

pub fn Flight.identity(self) -> FlightKey { (@number, @origin, @date) }
pub fn Flight.clock(self) -> AirportClock { AirportClock(@zone) }
pub fn Flight.route(self) -> Text { "{@origin} → {@destination}" }

// The time zone that an agent chose, which they only do for an airport that isn't well known.
pub fn Flight.chosen_zone(self) -> ZoneName? {
  if well_known_zone(@origin) is none { @zone } else { none }
}

// As in 21:10 on Mon 1 Mar.
pub fn Flight.schedule_text(self) -> Text {
  clock = @clock()
  "{clock.time_text(@scheduled)} on {clock.day_text(@scheduled)}"
}

// As in 23:15, or as a timetable has it, 00:40⁺¹ for the day after the scheduled one.
pub fn Flight.time_text(self, minute: Int) -> Text {
  clock = @clock()
  "{clock.time_text(minute)}{day_mark(time.days_between(@date, clock.date(minute)))}"
}

fn day_mark(days: Int) -> Text {
  if days == 0 { return "" }
  raised = ["⁰", "¹", "²", "³", "⁴", "⁵", "⁶", "⁷", "⁸", "⁹"]
  var mark = if days < 0 { "⁻" } else { "⁺" }
  for digit in "{days.abs()}".bytes { mark.add(raised[digit - '0']) }
  mark
}

pub type Outcome = departed(Minute) | canceled
