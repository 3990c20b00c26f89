// Joining two delays that turn out to be one flight, as with a codeshare or a mistyped number.
import /share/airport_time { AirportClock, hour }
import /share/flight { Flight, FlightKey }
import ./delay { Absorbed, Delay, horizon }
import ./staircase { Steps, is_union, with_step }

// This is short of a day, so that tonight's flight is never merged with last night's.
pub const widest_gap = 12 * hour

pub type Obstacle = other_flight | other_outcome | before_schedule | past_horizon

pub fn obstacle(kept: Delay, duplicate: Delay) -> Obstacle? {
  // A merge can't be undone, so it never joins two airports' flights, or two nights'.
  claim if result is none {
    kept.flight.origin == duplicate.flight.origin
      and -720 <= kept.flight.scheduled - duplicate.flight.scheduled <= 720
  }

  (ours, theirs) = (kept.flight, duplicate.flight)
  is_near = (ours.scheduled - theirs.scheduled).abs() <= widest_gap
  if ours.origin != theirs.origin or not is_near or not reads_alike(ours.clock(), duplicate) {
    return :other_flight
  }

  if kept.finish is some(first)
      and duplicate.finish is some(second)
      and first.outcome != second.outcome {
    return :other_outcome
  }

  left_early = duplicate.finish?.outcome is some(:departed(minute)) and minute < ours.scheduled
  if left_early or duplicate.steps[0].promised <= ours.scheduled { return :before_schedule }
  if duplicate.last_minute() > ours.scheduled + horizon { :past_horizon } else { none }
}

// Whether this clock shows a delay's times as they were typed. Agents may name different cities for
// one small airport's time zone.
fn reads_alike(clock: AirportClock, delay: Delay) -> Bool {
  typed_by = delay.flight.clock()
  ends = [delay.flight.scheduled, delay.last_minute()]
  ends.all(
    minute => clock.wall_time(minute).carried_over() == typed_by.wall_time(minute).carried_over()
  )
}

// What a supervisor says that the duplicate's own number is.
pub type NumberKind = codeshare | mistyped

// The kind only matters for a number that the kept delay doesn't have.
pub fn brings_new_number(kept: Delay, duplicate: Delay) -> Bool {
  claim result == not kept.has_number(duplicate.flight.number)

  number = duplicate.flight.number
  kept.flight.number != number and kept.absorbed.all(it => it.flight.number != number)
}

pub fn merged(kept: Delay, duplicate_id: Str, duplicate: Delay, kind: NumberKind) -> Delay {
  require obstacle(kept, duplicate) is none

  claim is_union(result.steps, kept.steps, duplicate.steps)
  claim result.flight == kept.flight and result.zone_stamp == kept.zone_stamp

  // The duplicate brings no promise from beyond the kept delay's week.
  claim if kept.steps.all(step => step.promised - kept.flight.scheduled <= horizon) {
    result.steps.all(step => step.promised - kept.flight.scheduled <= horizon)
  }

  // No outcome is lost, and none is made up.
  claim if kept.finish is some(finish) { result.finish?.outcome == finish.outcome }
  claim if duplicate.finish is some(finish) { result.finish?.outcome == finish.outcome }
  claim result.finish == kept.finish or result.finish == duplicate.finish

  // It has the numbers and the ids that either of them did, less a mistyped number, and no others.
  // The numbers are all on the kept delay's day, since a duplicate on the other side of midnight
  // had the wrong schedule.
  claim every key: FlightKey {
    result.is_flight(key)
      == (key == (key.0, kept.flight.origin, kept.flight.date)
        and (kept.has_number(key.0)
          or (duplicate.has_number(key.0)
            and (kind is :codeshare or key.0 != duplicate.flight.number))))
  }

  claim every id: Text {
    result.has_absorbed(id)
      == (id == duplicate_id or kept.has_absorbed(id) or duplicate.has_absorbed(id))
  }

  // A link that went by a mistyped number stays, under the right one.
  links = duplicate.absorbed + [Absorbed { id: duplicate_id, flight: duplicate.flight }]
  absorbed = kept.absorbed + links.map(it => {
    is_slip = kind is :mistyped and it.flight.number == duplicate.flight.number
    Absorbed { id: it.id, flight: if is_slip { kept.flight } else { it.flight } }
  })

  Delay {
    ..kept,
    steps: with_steps(kept.steps, duplicate.steps),
    finish: kept.finish else duplicate.finish,
    absorbed: absorbed.map(it => Absorbed {
      id: it.id,
      flight: Flight { ..kept.flight, number: it.flight.number },
    }),
  }
}

fn with_steps(ours: Steps, theirs: Steps) -> Steps {
  claim is_union(result, ours, theirs)

  var all = copy ours
  for step in theirs { all = with_step(all, step) }
  all
}

// Corrects a delay's flight. The duplicates that were merged into it are that same flight, so they
// have to follow. `steps` are its own, by the corrected flight's clock.
pub fn with_flight(delay: Delay, flight: Flight, steps: Steps) -> Delay {
  require flight.scheduled < steps[0].promised

  spec was = delay.flight
  claim identical(result, Delay { ..delay, flight, steps, absorbed: result.absorbed })
  claim every id: Text { result.has_absorbed(id) == delay.has_absorbed(id) }

  // Each of its other numbers still leads here, and so does the old number if one of those has
  // taken its place.
  claim every duplicate in delay.absorbed {
    duplicate.flight.number == was.number
      or result.is_flight((duplicate.flight.number, flight.origin, flight.date))
  }

  claim if any duplicate in delay.absorbed { duplicate.flight.number == flight.number } {
    result.is_flight((was.number, flight.origin, flight.date))
  }

  // Otherwise the old number was a mistake, and is free again.
  claim if not delay.has_number(flight.number) { not result.has_number(was.number) }

  // All its numbers leave from the corrected airport, so they're free at any other.
  claim every key: FlightKey {
    if result.is_flight(key) { key.1 == flight.origin }
  }

  absorbed = delay.absorbed.map(duplicate => Absorbed {
    id: duplicate.id,
    flight: following(duplicate.flight, delay.flight, flight),
  })

  Delay { ..delay, flight, steps, absorbed }
}

fn following(duplicate: Flight, was: Flight, corrected: Flight) -> Flight {
  number = if duplicate.number == corrected.number {
    was.number
  } else if duplicate.number == was.number {
    corrected.number
  } else {
    duplicate.number
  }

  Flight { ..corrected, number }
}
