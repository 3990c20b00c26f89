// A flight, and how its delay ended.
import time
import ./airport_time { AirportClock, Minute, ZoneName }

// `date` is the day of the scheduled departure at `origin`, whose time zone is `zone`.
pub data Flight {
  number: Text,
  origin: Text,
  destination: Text,
  zone: ZoneName,
  date: time.Date,
  scheduled: Minute,
}

// What tells one flight from another. A number may fly several legs in a day, but leaves each
// airport once.
pub type FlightKey = (Text, Text, time.Date)

pub fn Flight.identity(self) -> FlightKey { (@number, @origin, @date) }
pub fn Flight.clock(self) -> AirportClock { AirportClock(@zone) }
pub fn Flight.route(self) -> Text { "{@origin} → {@destination}" }

pub type Outcome = departed(Minute) | canceled
