// Which past flights a live delay is compared with, and how each of them went on.
import time
import /share/odds { Ending, ending_of }
import ./delay { Delay }

pub type Postponement = Size where it >= 1

// How far a delay has got: its number of postponements, and the reason for the last of them. That
// may go by several ids.
pub data Stage { postponement: Postponement, reason_ids: List<Text> }

pub data Comparison {
  key id: Text,
  number: Text,
  date: time.Date,
  ending: Ending,
  later_postponements: Size,
}

pub spec fn has_reached(past: Delay, stage: Stage) -> Bool {
  past.steps.size >= stage.postponement
    and stage.reason_ids.has(past.steps[stage.postponement - 1].reason_id)
}

spec fn is_comparable(past: Delay, stage: Stage) -> Bool {
  past.finish is not none and has_reached(past, stage)
}

pub spec fn ended_so(past: Delay, postponement: Postponement, ending: Ending) -> Bool {
  match (past.finish?.outcome, ending) {
    (some(:canceled), :canceled) => true
    (some(:departed(minute)), :left(slip)) =>
      past.steps.get(postponement - 1) is some(step) and step.promised + slip == minute
    else => false
  }
}

fn compare(id: Str, past: Delay, stage: Stage) -> Comparison? {
  claim (result is not none) == is_comparable(past, stage)
  claim if result is some(found) {
    found.id == id
      and ended_so(past, stage.postponement, found.ending)
      and stage.postponement + found.later_postponements == past.steps.size
  }

  finish = try past.finish
  step = try past.steps.get(stage.postponement - 1)
  if not stage.reason_ids.has(step.reason_id) { return none }
  ending = ending_of(finish.outcome, step.promised)
  later_postponements = past.steps.size - stage.postponement
  Comparison { id, number: past.flight.number, date: past.flight.date, ending, later_postponements }
}

pub fn comparisons(delays: Map<Text, Delay>, stage: Stage) -> List<Comparison> {
  // Each is a finished delay that reached this stage, and has its real ending.
  claim every found in result {
    delays.get(found.id) is some(past)
      and is_comparable(past, stage)
      and ended_so(past, stage.postponement, found.ending)
  }

  // None is counted twice, and none is left out.
  claim every later in 0..result.size {
    every earlier in 0..later { result[earlier].id != result[later].id }
  }

  claim every id, past in delays {
    if is_comparable(past, stage) {
      any found in result { found.id == id }
    }
  }

  var all = List<Comparison>()
  for id, past in delays {
    // Every id so far is that of a delay that's done, so the next one is new.
    invariant every found in all { not _rest.has(found.id) }

    if compare(id, past, stage) is some(found) { all.push(found) }
  }

  all
}
