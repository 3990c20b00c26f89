// Putting right what was misheard or mistyped. Any agent may correct a live delay, and the history
// keeps what it said before.
import calls { Edit, Seen }
import server/backend { Staff, Tx, User }
import ../share/airport_time { Minute, WallTime }
import ../share/flight { Flight }
import ./access { Found, Version }
import ./announcements { Announcement }
import ./duplicates
import ./entries { FlightEntry, entry_of, read_flight }
import ./history
import ./model/delay { Delay, horizon }
import ./model/merging { with_flight }
import ./model/staircase { Step, Steps, position_of, records, with_step }
import ./retiming
import ./shown
import ./shown { ShownDelay }
import ./state { State }

fn find_step(delay: Delay, promised: Int) -> Size {
  position_of(delay.steps, promised)
    else fail calls.invalid("Someone else has just corrected or removed that step.")
}

// Returns none if that's the only step.
fn other_steps(delay: Delay, at: Size) -> Steps? {
  Steps.of(delay.steps[..at] + delay.steps[at + 1..])
}

// If the step that was corrected was the latest, the time that it was given is the latest now.
spec fn stays_on_top(
  before: State,
  after: State,
  id: Text,
  corrected: Minute,
  to: WallTime,
) -> Bool {
  was = before.delays.row(id) else return false
  delay = after.delays.row(id) else return false
  if was.steps[was.steps.size - 1].promised == corrected {
    delay.flight.clock().minute_at(to) == delay.steps[delay.steps.size - 1].promised
  }
}

// Whether each other step is still there, unless it's one of those that were to be removed.
spec fn keeps_the_rest(
  before: State,
  after: State,
  id: Text,
  corrected: Minute,
  removed: [Minute],
) -> Bool {
  was = before.delays.row(id) else return false
  delay = after.delays.row(id) else return false
  every step in was.steps {
    step.promised == corrected or removed.has(step.promised) or records(delay.steps, step)
  }
}

// Why the latest step is being put before another promise.
pub type CorrectionKind = mistyped | brought_forward

// A step that's corrected to another's time is the same announcement, so the two become one. The
// other's reason stands. `overtaken` has the promises that the agent was told would go if the time
// was brought forward.
export mutation correct_step(
  _: User,
  edit db: State,
  edit tx: Tx,
  delay_id: Text,
  promised: Minute,
  change: Edit<Announcement>,
  kind: CorrectionKind? = none,
  overtaken: List<Minute> = [],
) -> Announcement {
  claim if succeeds {
    any id: Text {
      access.leads_to(old db, delay_id, id)
        and (kind == :mistyped or stays_on_top(old db, db, id, promised, result.promised))
        and keeps_the_rest(
          old db,
          db,
          id,
          promised,
          if kind == :brought_forward { overtaken } else { [] },
        )
    }
  }

  Found { id, delay } = access.live_delay(db, delay_id)
  at = find_step(delay, promised)
  wrong = delay.steps[at]
  reason_id = shown.reason(db, wrong.reason_id).id
  heard =
    change.over(Announcement { promised: delay.flight.clock().wall_time(promised), reason_id })

  // A step may keep a reason that has been retired since.
  var step = Step { ..wrong, promised: entries.promised_time(delay.flight, heard.promised) }
  if heard.reason_id != reason_id { step.reason_id = entries.chosen_reason(db, heard.reason_id) }
  if step == wrong { return Announcement { ..heard, reason_id } }

  var steps: Steps = if other_steps(delay, at) is some(others) {
    with_step(others, step)
  } else {
    [step]
  }

  place = position_of(steps, step.promised) else panic("it has just been added")
  saved = steps[place]
  later = if at == delay.steps.size - 1 { steps[place + 1..] } else { [] }
  check_answer(later, kind, overtaken)

  (was, now) = (shown.step_text(db, delay.flight, wrong), shown.step_text(db, delay.flight, saved))
  var deed = "corrected {was} to {now}"
  if kind == :brought_forward and not later.is_empty() {
    removed = later.map(it => shown.step_text(db, delay.flight, it)).join(", ")
    deed = "brought {was} forward to {now}, and removed {removed}"
    steps.truncate(place + 1)
  }

  db.delays.put(id, Delay { ..delay, steps })
  history.record(edit db, edit tx, id, deed)

  // Without these steps, the proof takes a long search.
  prove kind == :mistyped or stays_on_top(old db, db, id, promised, heard.promised)
  prove keeps_the_rest(
    old db,
    db,
    id,
    promised,
    if kind == :brought_forward { overtaken } else { [] },
  )
  Announcement { ..heard, reason_id: db.surviving_reason(saved.reason_id) }
}

// `later` has the steps that a correction of the latest one would leave above it.
fn check_answer(later: [Step], kind: CorrectionKind?, overtaken: [Minute]) {
  if kind is none and not later.is_empty() {
    fail calls.invalid("Say whether that time was mistyped or brought forward.", field: "kind")
  }

  if kind == :brought_forward and later.map(it => it.promised) != overtaken {
    fail calls.invalid("Someone else has just changed this delay's steps. Look at them again.")
  }
}

export mutation remove_step(
  _: User,
  edit db: State,
  edit tx: Tx,
  seen: Seen<ShownDelay>,
  promised: Minute,
) {
  Found { id, delay } = access.live_delay(db, seen.value.id)
  seen.check_unchanged(shown.delay(db, id, delay))
  at = find_step(delay, promised)
  steps = other_steps(delay, at) else fail calls.invalid(
    "That's the only step. Correct it, or have a supervisor delete the delay."
  )
  db.delays.put(id, Delay { ..delay, steps })
  history.record(
    edit db,
    edit tx,
    id,
    "removed {shown.step_text(db, delay.flight, delay.steps[at])}",
  )
}

// Whether the only change to the delays is what `with_flight` does to this one, whose promises keep
// their readings. So do its travelers' deadlines, and no other traveler changes. Only another
// airport or zone gives it a new stamp.
spec fn has_new_flight(before: State, after: State, user: User, id: Text) -> Bool {
  was = before.delays.row(id) else return false
  corrected = after.delays.row(id) else return false
  after.delays.differs_only_at(before.delays, id)
    and retiming.keeps_each_step(was, corrected.flight.zone, corrected.steps)
    and Delay { ..corrected, zone_stamp: was.zone_stamp }
      == with_flight(was, corrected.flight, corrected.steps)
    and (corrected.zone_stamp == was.zone_stamp
      or (corrected.flight.origin, corrected.flight.zone) != (was.flight.origin, was.flight.zone))
    and every key: (Text, Text) {
      if key.0 == id {
        retiming.keeps_traveler(before, after, user, key, was.flight, corrected.flight.zone)
      } else {
        after.travelers.row(key) == before.travelers.row(key)
      }
    }
}

export mutation correct_flight(
  user: User,
  edit db: State,
  edit tx: Tx,
  delay_id: Text,
  change: Edit<FlightEntry>,
) -> FlightEntry {
  claim if succeeds {
    any id: Text {
      access.leads_to(old db, delay_id, id) and has_new_flight(old db, db, user, id)
    }
  }

  // However the times move, nobody is lost and no announcement is.
  claim every key: (Text, Text) {
    if succeeds {
      (db.travelers.row(key) is none) == ((old db).travelers.row(key) is none)
    }
  }

  claim every id: Text {
    if succeeds {
      db.delays.row(id)?.steps.size == (old db).delays.row(id)?.steps.size
    }
  }

  Found { id, delay } = access.live_delay(db, delay_id)
  was = delay.flight
  flight = read_flight(change.over(entry_of(was)), tx.now, was)
  steps = retiming.steps_in(delay, flight.zone)
  if flight.scheduled >= steps[0].promised {
    fail calls.invalid("That has to be before the first postponed time.", field: "scheduled.time")
  }

  var corrected = with_flight(delay, flight, steps)
  if flight.origin != was.origin or flight.zone != was.zone { corrected.zone_stamp = tx.new_id() }
  if corrected.last_minute() > flight.scheduled + horizon {
    fail calls.invalid(
      "That's more than a week before the latest promise. Check the date.",
      field: "scheduled.time",
    )
  }

  check_flights_are_free(db, Found { id, delay }, corrected)
  db.delays.put(id, corrected)
  retiming.move_deadlines(edit db, tx, user, id, was, flight.zone)
  if flight != was {
    var deed = "corrected the flight, which was {was.number} {was.route()} at {was.schedule_text()}"
    if flight.zone != was.zone { deed.add(", in the time zone {was.zone}") }
    history.record(edit db, edit tx, id, deed)
  }

  entry_of(flight)
}

// The refusal's code has the other delay's id, for the form to link to.
fn check_flights_are_free(db: State, saved: Found, corrected: Delay) {
  for flight in [corrected.flight] + corrected.absorbed.map(it => it.flight) {
    (id, delay) = db.delays.find(it => it.flight, flight.identity()) else continue
    if id == saved.id { continue }
    whose = if flight.number == corrected.flight.number { "That flight" } else { flight.number }
    fail calls.invalid("{whose} already has a delay. {advice(db, saved, Found { id, delay })}")
      .with_code("clash:{id}")
  }
}

fn advice(db: State, own: Found, other: Found) -> Text {
  if duplicates.can_be_merged(db, own, other) { return "A supervisor can merge the two." }
  work = "log the missing times there, move the travelers, and have a supervisor delete this one."
  if other.delay.finish is none { return "To keep that one, {work}" }
  "It has ended, so reopen that first, or have a supervisor do it. Then {work} Last, record that one's outcome again."
}

// All that deleting a delay would take away. The travelers are in the order that it lists them.
pub data Deletion { delay: ShownDelay, travelers: List<Version> }

// For a delay that never happened. Its travelers go with it.
export mutation delete(staff: Staff, edit db: State, seen: Seen<Deletion>) {
  // No other delay loses a traveler.
  claim every key: (Text, Text) {
    if succeeds and db.delays.row(key.0) is not none {
      db.travelers.row(key) == (old db).travelers.row(key)
    }
  }

  Found { id, delay } = access.delay(db, seen.value.delay.id)
  travelers = access.travelers(db, User.of_staff(staff), id).map(it => it.version)
  seen.check_unchanged(Deletion { delay: shown.delay(db, id, delay), travelers })
  _ = db.travelers.remove_range(:under(id))
  db.delays.remove(id)
}
