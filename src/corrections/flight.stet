// Correcting a delay's flight: its number, airports, time zone and schedule.
part of corrections

// Whether the only change to the delays is what `with_flight` does to this one, whose promises keep
// their readings. So do its travelers' deadlines, and no other traveler changes. Only another
// airport or zone gives it a new stamp.
spec fn has_new_flight(before: State, after: State, user: User, id: Text) -> Bool {
  was = before.delays.row(id) else return false
  corrected = after.delays.row(id) else return false
  after.delays.differs_only_at(before.delays, id)
    and retiming.keeps_each_step(was, corrected.flight.zone, corrected.steps)
    and Delay { ..corrected, zone_stamp: was.zone_stamp }
      == with_flight(was, corrected.flight, corrected.steps)
    and (corrected.zone_stamp == was.zone_stamp
      or (corrected.flight.origin, corrected.flight.zone) != (was.flight.origin, was.flight.zone))
    and every key: (Text, Text) {
      if key.0 == id {
        retiming.keeps_traveler(before, after, user, key, was.flight, corrected.flight.zone)
      } else {
        after.travelers.row(key) == before.travelers.row(key)
      }
    }
}

export mutation correct_flight(
  user: User,
  edit db: State,
  edit tx: Tx,
  delay_id: Text,
  change: Edit<FlightEntry>,
) -> FlightEntry {
  claim if succeeds {
    any id: Text {
      access.leads_to(old db, delay_id, id) and has_new_flight(old db, db, user, id)
    }
  }

  // However the times move, nobody is lost and no announcement is.
  claim every key: (Text, Text) {
    if succeeds {
      (db.travelers.row(key) is none) == ((old db).travelers.row(key) is none)
    }
  }

  claim every id: Text {
    if succeeds {
      db.delays.row(id)?.steps.size == (old db).delays.row(id)?.steps.size
    }
  }

  Found { id, delay } = access.live_delay(db, delay_id)
  was = delay.flight
  flight = read_flight(change.over(entry_of(was)), tx.now, was)
  steps = retiming.steps_in(delay, flight.zone)
  if flight.scheduled >= steps[0].promised {
    fail calls.invalid("That has to be before the first postponed time.", field: "scheduled.time")
  }

  var corrected = with_flight(delay, flight, steps)
  if flight.origin != was.origin or flight.zone != was.zone { corrected.zone_stamp = tx.new_id() }
  if corrected.last_minute() > flight.scheduled + horizon {
    fail calls.invalid(
      "That's more than a week before the latest promise. Check the date.",
      field: "scheduled.time",
    )
  }

  clashes.check_flights_are_free(db, Found { id, delay }, corrected)
  db.delays.put(id, corrected)
  retiming.move_deadlines(edit db, tx, user, id, was, flight.zone)
  if flight != was {
    var deed = "corrected the flight, which was {was.number} {was.route()} at {was.schedule_text()}"
    if flight.zone != was.zone { deed.add(", in the time zone {was.zone}") }
    history.record(edit db, edit tx, id, deed)
  }

  entry_of(flight)
}
