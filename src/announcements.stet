// Logging what the airline has announced. Mutations run one at a time, so of two agents who save at
// once, the second finds the first one's delay and step, and adds to them.
import calls
import server/backend { Tx, User }
import ../share/airport_time { WallTime, ZoneName, span_text }
import ../share/flight { Flight, FlightKey }
import ../share/questions { is_far_promise }
import ./access { Found }
import ./entries { FlightEntry, key_of, read_flight }
import ./history
import ./model/delay { Delay }
import ./model/staircase { Step, is_union, position_of, promises, with_step }
import ./shown
import ./state { State }

part last_zone

pub data Announcement { promised: WallTime, reason_id: Text }

// `other_reason` has the name of the reason that the step was first logged with.
pub type Effect = opened | new_step | earlier_step | same_step | other_reason(Text)

pub data Logged { delay_id: Text, effect: Effect }

// Whether the only change to the delays is that the one with this id now has the announcement.
spec fn is_added(
  before: State,
  after: State,
  id: Text,
  heard: Announcement,
  agent_id: Text,
) -> Bool {
  delay = after.delays.row(id) else return false
  promised = delay.flight.clock().minute_at(heard.promised) else return false
  step = Step { promised, reason_id: heard.reason_id, heard_by: [agent_id] }
  after.delays.differs_only_at(before.delays, id)
    and delay.finish is none
    and promised <= delay.flight.scheduled + 7 * 24 * 60
    and match before.delays.row(id) {
      some(was) => gains_step(was, delay, step)
      none => delay.steps == [step]
    }
}

spec fn gains_step(was: Delay, delay: Delay, step: Step) -> Bool {
  identical((delay.flight, delay.finish, delay.absorbed), (was.flight, was.finish, was.absorbed))
    and is_union(delay.steps, was.steps, [step])
    and promises(delay.steps, step.promised)
    and delay.steps.size
      == was.steps.size + (if promises(was.steps, step.promised) { 0 } else { 1 })
}

// Whether each new step comes after all that its delay had, so that those keep their numbers.
spec fn only_grows_at_the_top(before: State, after: State, id: Text) -> Bool {
  was = before.delays.row(id) else return true
  delay = after.delays.row(id) else return false
  every step in delay.steps {
    promises(was.steps, step.promised) or step.promised > was.steps[was.steps.size - 1].promised
  }
}

// Whether each new step is within 24 hours of its delay's schedule.
spec fn only_grows_within_a_day(before: State, after: State, id: Text) -> Bool {
  delay = after.delays.row(id) else return false
  every step in delay.steps {
    step.promised <= delay.flight.scheduled + 24 * 60
      or (before.delays.row(id) is some(was) and promises(was.steps, step.promised))
  }
}

// A live delay has to take its latest promise again, or any later one that's within the week, for a
// reason that's in use. Only a new time that's over a day late needs its date confirmed.
spec fn is_welcome(db: State, delay: Delay, heard: Announcement, is_date_confirmed: Bool) -> Bool {
  delay.finish is none
    and delay.flight.clock().minute_at(heard.promised) is some(promised)
    and delay.steps[delay.steps.size - 1].promised
      <= promised
      <= delay.flight.scheduled + 7 * 24 * 60
    and (is_date_confirmed
      or promised <= delay.flight.scheduled + 24 * 60
      or promises(delay.steps, promised))
    and is_in_use(db, heard.reason_id)
    and is_in_use(db, delay.steps[delay.steps.size - 1].reason_id)
}

spec fn is_in_use(db: State, reason_id: Text) -> Bool {
  db.reasons.row(reason_id) is some(reason) and reason.merged_into is none and not reason.is_retired
}

// Starts a flight's delay, or adds to the one that it already has, just as `log` would.
export mutation open(
  _: User,
  edit db: State,
  edit tx: Tx,
  entry: FlightEntry,
  heard: Announcement,
  was_missed: Bool = false,
  is_date_confirmed: Bool = false,
) -> Logged {
  spec key = key_of(entry)
  claim if succeeds { is_added(old db, db, result.delay_id, heard, tx.user_id) }
  claim if succeeds and not was_missed { only_grows_at_the_top(old db, db, result.delay_id) }
  claim if succeeds and not is_date_confirmed {
    only_grows_within_a_day(old db, db, result.delay_id)
  }

  claim if succeeds {
    db.delays.row(result.delay_id) is some(delay) and delay.is_flight(key)
  }

  // A flight that has a delay, under any of its numbers, never gets a second.
  claim every id: Text {
    if succeeds and (old db).delays.row(id) is some(delay) and delay.is_flight(key) {
      result.delay_id == id
    }
  }

  flight = read_flight(entry, tx.now)
  if db.delays.find(it => it.flight, flight.identity()) is some((id, delay)) {
    // Without this step, the proof that it's still that flight's delay takes a long search.
    prove delay.is_flight(key)
    return add_step(edit db, edit tx, Found { id, delay }, heard, was_missed, is_date_confirmed)
  }

  delay_id = tx.new_id()
  step = read_step(db, flight, heard, tx.user_id)
  if not is_date_confirmed { check_is_near(flight, step.promised) }
  db.delays.insert(delay_id, Delay { flight, steps: [step], zone_stamp: delay_id })
  history.record(edit db, edit tx, delay_id, "logged {shown.step_text(db, flight, step)}")
  Logged { delay_id, effect: :opened }
}

// `was_missed` says that this announcement came before one that's already logged.
// `is_date_confirmed` is needed for a new time that's over a day after the schedule.
export mutation log(
  _: User,
  edit db: State,
  edit tx: Tx,
  id: Text,
  heard: Announcement,
  was_missed: Bool = false,
  is_date_confirmed: Bool = false,
) -> Logged {
  claim if succeeds { access.leads_to(old db, id, result.delay_id) }
  claim if succeeds { is_added(old db, db, result.delay_id, heard, tx.user_id) }
  claim if succeeds and not was_missed { only_grows_at_the_top(old db, db, result.delay_id) }
  claim if succeeds and not is_date_confirmed {
    only_grows_within_a_day(old db, db, result.delay_id)
  }

  claim if (old db).delays.row(id) is some(delay)
      and is_welcome(old db, delay, heard, is_date_confirmed) {
    succeeds
  }

  add_step(edit db, edit tx, access.delay(db, id), heard, was_missed, is_date_confirmed)
}

fn add_step(
  edit db: State,
  edit tx: Tx,
  found: Found,
  heard: Announcement,
  was_missed: Bool,
  is_date_confirmed: Bool,
) -> Logged {
  proved require identical(db.delays.row(found.id), some(found.delay))
  claim if succeeds {
    result.delay_id == found.id and is_added(old db, db, found.id, heard, tx.user_id)
  }

  claim if succeeds and not was_missed { only_grows_at_the_top(old db, db, found.id) }
  claim if succeeds and not is_date_confirmed { only_grows_within_a_day(old db, db, found.id) }

  claim every key: FlightKey {
    if succeeds and found.delay.is_flight(key) {
      db.delays.row(found.id) is some(delay) and delay.is_flight(key)
    }
  }

  claim if is_welcome(old db, found.delay, heard, is_date_confirmed) { succeeds }

  Found { id, delay } = found
  access.check_is_live(delay)
  step = read_step(db, delay.flight, heard, tx.user_id)
  effect = effect_of(db, delay, step)
  if effect is :earlier_step and not was_missed {
    latest = delay.flight.time_text(delay.latest().promised)
    fail calls.invalid(
      "The latest promise is already {latest}. If the airline has brought that forward, correct its step.",
      field: "promised.time",
    ).with_code("earlier")
  }

  is_new = effect is :new_step | :earlier_step
  if is_new and not is_date_confirmed { check_is_near(delay.flight, step.promised) }
  db.delays.put(id, Delay { ..delay, steps: with_step(delay.steps, step) })
  verb = if is_new { "logged" } else { "also heard" }
  history.record(edit db, edit tx, id, "{verb} {shown.step_text(db, delay.flight, step)}")
  Logged { delay_id: id, effect }
}

fn check_is_near(flight: Flight, promised: Int) {
  if is_far_promise(promised, flight.scheduled) {
    fail calls.invalid(
      "That's on {flight.clock().day_text(promised)}, {span_text(promised - flight.scheduled)} after the schedule. Change the date, or confirm it.",
      field: "promised.time",
    ).with_code("far")
  }
}

fn effect_of(db: State, delay: Delay, step: Step) -> Effect {
  if step.promised > delay.latest().promised { return :new_step }
  at = position_of(delay.steps, step.promised) else return :earlier_step
  first_reason = shown.reason(db, delay.steps[at].reason_id)
  if first_reason.id == db.surviving_reason(step.reason_id) {
    :same_step
  } else {
    :other_reason(first_reason.name)
  }
}

fn read_step(db: State, flight: Flight, heard: Announcement, agent_id: Str) -> Step {
  Step {
    promised: entries.promised_time(flight, heard.promised),
    reason_id: entries.chosen_reason(db, heard.reason_id),
    heard_by: [agent_id],
  }
}

// Two agents open the same flight with the same announcement, though they may spell the flight
// differently and give different reasons and answers. Nothing calls this, since it's only here to
// be proved.
pub fn two_agents_create_one_step(
  edit db: State,
  first: User,
  second: User,
  edit first_tx: Tx,
  edit second_tx: Tx,
  entries_typed: (FlightEntry, FlightEntry),
  heard: Announcement,
  second_reason_id: Text,
  dates_confirmed: (Bool, Bool),
) -> ProofOnly<Bool> {
  claim if succeeds { result }

  one = open(
    first,
    edit db,
    edit first_tx,
    entries_typed.0,
    heard,
    is_date_confirmed: dates_confirmed.0,
  )
  between = copy db

  // Without this step, the proof takes a long search.
  prove between.delays.row(one.delay_id) is some(delay)
    and delay.flight.clock().minute_at(heard.promised) is some(promised)
    and promises(delay.steps, promised)

  two = open(
    second,
    edit db,
    edit second_tx,
    entries_typed.1,
    Announcement { ..heard, reason_id: second_reason_id },
    is_date_confirmed: dates_confirmed.1,
  )

  proof_only(
    if key_of(entries_typed.0) == key_of(entries_typed.1) {
      two.delay_id == one.delay_id
        and db.delays.differs_only_at(between.delays, one.delay_id)
        and db.delays.row(one.delay_id)?.steps.size == between.delays.row(one.delay_id)?.steps.size
    }
  )
}
