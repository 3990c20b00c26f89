// Checks what agents type. Each refusal names the form's field, so that it's shown there.
import calls
import ../share/airport_time { AirportClock, Minute, WallTime, minute_of }
import ../share/flight { Flight }
import ./model/delay { horizon }
import ./state { State }

fn refusal(message: Str, field: Str) -> calls.CallError {
  calls.invalid(message, field: "{field}.time")
}

fn minute_at(clock: AirportClock, wall: WallTime, field: Str) -> Minute {
  if clock.minute_at(wall) is some(minute) { return minute }
  if clock.shows_twice(wall) {
    fail calls.invalid("Say whether that's the first or the second.", field: "{field}.which")
  }

  fail refusal("The clocks go forward that night, and skip that time.", field)
}

pub fn scheduled_time(clock: AirportClock, wall: WallTime, now: Moment) -> Minute {
  if wall.date.year < 2000 {
    fail refusal("That's before the year 2000. Check the date.", "scheduled")
  }

  minute = minute_at(clock, wall, "scheduled")
  if minute > minute_of(now) + horizon {
    fail refusal("That's more than a week from now. Check the date.", "scheduled")
  }

  minute
}

// Reads a time from the flight's scheduled departure on.
pub fn flight_time(flight: Flight, wall: WallTime, field: Str) -> Minute {
  minute = minute_at(flight.clock(), wall, field)
  if minute < flight.scheduled {
    fail refusal("That's before the scheduled departure, {flight.schedule_text()}.", field)
  }

  if minute > flight.scheduled + horizon {
    fail refusal("That's more than a week after the scheduled departure. Check the date.", field)
  }

  minute
}

pub fn promised_time(flight: Flight, wall: WallTime) -> Minute {
  minute = flight_time(flight, wall, "promised")
  if minute == flight.scheduled {
    fail refusal("That's the scheduled departure, so it isn't a postponement.", "promised")
  }

  minute
}

// Returns the id to save for the reason that an agent chose, from a list that may be out of date.
pub fn chosen_reason(db: State, id: Str) -> Text {
  reason = db.reasons.get(db.surviving_reason(id))
    else fail calls.invalid("Choose a reason.", field: "reason_id")
  if reason.is_retired {
    fail calls.invalid("A supervisor has retired that reason. Choose another.", field: "reason_id")
  }

  id
}
