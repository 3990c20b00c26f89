// Checks what agents type. Each refusal names the form's field, so that it's shown there.
import calls
import ../share/airport_time { AirportClock, Minute, WallTime, ZoneName, minute_of, names_a_place }
import ../share/airports { AirportCode, FlightNumber, well_known_zone }
import ../share/flight { Flight, FlightKey }
import ./model/delay { horizon }
import ./state { State }

fn refusal(message: Str, field: Str) -> calls.CallError {
  calls.invalid(message, field: "{field}.time")
}

fn minute_at(clock: AirportClock, wall: WallTime, field: Str) -> Minute {
  if clock.minute_at(wall) is some(minute) { return minute }
  if clock.shows_twice(wall) {
    fail calls.invalid("Say whether that's the first or the second.", field: "{field}.which")
  }

  fail refusal("The clocks go forward that night, and skip that time.", field)
}

fn scheduled_time(clock: AirportClock, wall: WallTime, now: Moment) -> Minute {
  if wall.date.year < 2000 {
    fail refusal("That's before the year 2000. Check the date.", "scheduled")
  }

  minute = minute_at(clock, wall, "scheduled")
  if minute > minute_of(now) + horizon {
    fail refusal("That's more than a week from now. Check the date.", "scheduled")
  }

  minute
}

// Reads a time from the flight's scheduled departure on.
pub fn flight_time(flight: Flight, wall: WallTime, field: Str) -> Minute {
  minute = minute_at(flight.clock(), wall, field)
  if minute < flight.scheduled {
    fail refusal("That's before the scheduled departure, {flight.schedule_text()}.", field)
  }

  if minute > flight.scheduled + horizon {
    fail refusal("That's more than a week after the scheduled departure. Check the date.", field)
  }

  minute
}

pub fn promised_time(flight: Flight, wall: WallTime) -> Minute {
  minute = flight_time(flight, wall, "promised")
  if minute == flight.scheduled {
    fail refusal("That's the scheduled departure, so it isn't a postponement.", "promised")
  }

  minute
}

// Returns the id to save for the reason that an agent chose, from a list that may be out of date.
pub fn chosen_reason(db: State, id: Str) -> Text {
  reason = db.reasons.get(db.surviving_reason(id))
    else fail calls.invalid("Choose a reason.", field: "reason_id")
  if reason.is_retired {
    fail calls.invalid("A supervisor has retired that reason. Choose another.", field: "reason_id")
  }

  id
}

// ## A flight

// `zone` is only needed for an airport that isn't well known.
pub data FlightEntry {
  number: FlightNumber,
  origin: AirportCode,
  destination: AirportCode,
  zone: ZoneName? = none,
  scheduled: WallTime,
}

// What the form that corrects a flight starts with.
pub fn entry_of(flight: Flight) -> FlightEntry {
  FlightEntry {
    number: flight.number,
    origin: flight.origin,
    destination: flight.destination,
    zone: flight.chosen_zone(),
    scheduled: flight.clock().wall_time(flight.scheduled),
  }
}

pub spec fn key_of(entry: FlightEntry) -> FlightKey {
  (airports.spell_number(entry.number), airports.spell_airport(entry.origin), entry.scheduled.date)
}

// `was` is the flight that's being corrected, which may keep whatever zone it has.
pub fn read_flight(entry: FlightEntry, now: Moment, was: Flight? = none) -> Flight {
  claim if succeeds {
    names_a_place(result.zone) or (was?.origin == result.origin and was?.zone == result.zone)
  }

  claim if succeeds { result.identity() == key_of(entry) }
  claim if succeeds {
    result.date.year >= 2000 and result.scheduled <= minute_of(now) + horizon
  }

  (origin, destination) =
    (airports.spell_airport(entry.origin), airports.spell_airport(entry.destination))
  if origin == destination {
    fail calls.invalid("That's where the flight leaves from.", field: "destination")
  }

  zone = (well_known_zone(origin) else entry.zone)
    else fail calls.invalid("Choose {origin}'s time zone.", field: "zone")
  if not names_a_place(zone) and (was?.origin != origin or was?.zone != zone) {
    fail calls.invalid("Choose a city's time zone, such as America/Chicago.", field: "zone")
  }

  Flight {
    number: airports.spell_number(entry.number),
    origin,
    destination,
    zone,
    date: entry.scheduled.date,
    scheduled: scheduled_time(AirportClock(zone), entry.scheduled, now),
  }
}
