// Joining two delays that turn out to be one flight, as with a codeshare or a mistyped number.
import /share/airport_time { hour }
import ./delay { Absorbed, Delay, horizon }
import ./staircase { Steps, promises, with_step }

// This is short of a day, so that tonight's flight is never merged with last night's.
pub const widest_gap = 12 * hour

pub type Obstacle = other_flight | other_outcome | before_schedule | past_horizon

pub fn obstacle(kept: Delay, duplicate: Delay) -> Obstacle? {
  (ours, theirs) = (kept.flight, duplicate.flight)
  is_near = (ours.scheduled - theirs.scheduled).abs() <= widest_gap
  if ours.origin != theirs.origin or ours.zone != theirs.zone or not is_near {
    return :other_flight
  }

  if kept.finish is some(first)
      and duplicate.finish is some(second)
      and first.outcome != second.outcome {
    return :other_outcome
  }

  left_early = duplicate.finish?.outcome is some(:departed(minute)) and minute < ours.scheduled
  if left_early or duplicate.steps[0].promised <= ours.scheduled { return :before_schedule }
  if duplicate.last_minute() > ours.scheduled + horizon { :past_horizon } else { none }
}

pub fn merged(kept: Delay, duplicate_id: Str, duplicate: Delay) -> Delay {
  require obstacle(kept, duplicate) is none

  // No announcement or outcome is lost.
  claim every step in kept.steps { promises(result.steps, step.promised) }
  claim every step in duplicate.steps { promises(result.steps, step.promised) }
  claim if kept.finish is some(finish) { result.finish?.outcome == finish.outcome }
  claim if duplicate.finish is some(finish) { result.finish?.outcome == finish.outcome }

  var absorbed = kept.absorbed + duplicate.absorbed
  absorbed.push(Absorbed { id: duplicate_id, flight: duplicate.flight })
  Delay {
    flight: kept.flight,
    steps: with_steps(kept.steps, duplicate.steps),
    finish: kept.finish else duplicate.finish,
    absorbed,
  }
}

fn with_steps(ours: Steps, theirs: Steps) -> Steps {
  claim every step in ours { promises(result, step.promised) }
  claim every step in theirs { promises(result, step.promised) }

  var all = copy ours
  for step in theirs { all = with_step(all, step) }
  all
}
