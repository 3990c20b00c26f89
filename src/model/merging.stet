// Joining two delays that turn out to be one flight, as with a codeshare or a mistyped number.
import /share/airport_time { hour }
import /share/flight { Flight, FlightKey }
import ./delay { Absorbed, Delay, horizon }
import ./staircase { Steps, is_union, with_step }

// This is short of a day, so that tonight's flight is never merged with last night's.
pub const widest_gap = 12 * hour

pub type Obstacle = other_flight | other_outcome | before_schedule | past_horizon

pub fn obstacle(kept: Delay, duplicate: Delay) -> Obstacle? {
  (ours, theirs) = (kept.flight, duplicate.flight)
  is_near = (ours.scheduled - theirs.scheduled).abs() <= widest_gap
  if ours.origin != theirs.origin or ours.zone != theirs.zone or not is_near {
    return :other_flight
  }

  if kept.finish is some(first)
      and duplicate.finish is some(second)
      and first.outcome != second.outcome {
    return :other_outcome
  }

  left_early = duplicate.finish?.outcome is some(:departed(minute)) and minute < ours.scheduled
  if left_early or duplicate.steps[0].promised <= ours.scheduled { return :before_schedule }
  if duplicate.last_minute() > ours.scheduled + horizon { :past_horizon } else { none }
}

pub fn merged(kept: Delay, duplicate_id: Str, duplicate: Delay) -> Delay {
  require obstacle(kept, duplicate) is none

  claim is_union(result.steps, kept.steps, duplicate.steps)
  claim result.flight == kept.flight

  // No outcome is lost, and none is made up.
  claim if kept.finish is some(finish) { result.finish?.outcome == finish.outcome }
  claim if duplicate.finish is some(finish) { result.finish?.outcome == finish.outcome }
  claim result.finish == kept.finish or result.finish == duplicate.finish

  // It stands for the flights and the ids that either of them did, and for no others.
  claim every key: FlightKey {
    result.is_flight(key) == (kept.is_flight(key) or duplicate.is_flight(key))
  }

  claim every id: Text {
    result.has_absorbed(id)
      == (id == duplicate_id or kept.has_absorbed(id) or duplicate.has_absorbed(id))
  }

  var absorbed = kept.absorbed + duplicate.absorbed
  absorbed.push(Absorbed { id: duplicate_id, flight: duplicate.flight })
  Delay {
    flight: kept.flight,
    steps: with_steps(kept.steps, duplicate.steps),
    finish: kept.finish else duplicate.finish,
    absorbed,
  }
}

fn with_steps(ours: Steps, theirs: Steps) -> Steps {
  claim is_union(result, ours, theirs)

  var all = copy ours
  for step in theirs { all = with_step(all, step) }
  all
}

// Corrects a delay's flight. The duplicates that were merged into it are that same flight, so they
// have to follow.
pub fn with_flight(delay: Delay, flight: Flight) -> Delay {
  require flight.scheduled < delay.steps[0].promised

  spec was = delay.flight
  claim identical(result, Delay { ..delay, flight, absorbed: result.absorbed })
  claim every id: Text { result.has_absorbed(id) == delay.has_absorbed(id) }

  // Each duplicate's number still leads here, and so does the old number if a duplicate's has taken
  // its place.
  claim every duplicate in delay.absorbed {
    result.is_flight((duplicate.flight.number, flight.origin, flight.date))
      or (flight.date == was.date and result.is_flight(duplicate.flight.identity()))
  }

  claim if any duplicate in delay.absorbed { duplicate.flight.number == flight.number } {
    result.is_flight((was.number, flight.origin, flight.date))
  }

  // It doesn't go on collecting the announcements for the wrong day's flight.
  claim every key: FlightKey {
    if flight.date != was.date and result.is_flight(key) { key.2 == flight.date }
  }

  absorbed = delay.absorbed.map(duplicate => Absorbed {
    id: duplicate.id,
    flight: following(duplicate.flight, delay.flight, flight),
  })

  Delay { ..delay, flight, absorbed }
}

fn following(duplicate: Flight, was: Flight, corrected: Flight) -> Flight {
  if corrected.number != was.number and corrected.number == duplicate.number {
    Flight { ..corrected, number: was.number }
  } else if corrected.date != was.date {
    Flight { ..corrected, number: duplicate.number }
  } else {
    duplicate
  }
}
