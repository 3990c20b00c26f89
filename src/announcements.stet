// Logging what the airline has announced. Mutations run one at a time, so of two agents who save at
// once, the second finds the first one's delay and step, and adds to them.
import calls
import server/backend { Tx, User }
import ../share/airport_time { AirportClock, WallTime, ZoneName }
import ../share/airports { AirportCode, FlightNumber, airport_code, flight_number, well_known_zone }
import ../share/flight { Flight }
import ./access { Found }
import ./entries
import ./history
import ./model/delay { Delay }
import ./model/staircase { Step, position_of, with_step }
import ./shown
import ./state { State }

// `zone` is only needed for an airport that isn't well known.
pub data FlightEntry {
  number: FlightNumber,
  origin: AirportCode,
  destination: AirportCode,
  zone: ZoneName? = none,
  scheduled: WallTime,
}

pub data Announcement { promised: WallTime, reason_id: Text }

// `other_reason` has the name of the reason that the step was first logged with.
pub type Effect = opened | new_step | earlier_step | same_step | other_reason(Text)

pub data Logged { delay_id: Text, effect: Effect }

// Starts a flight's delay, or adds to the one that it already has.
export mutation open(
  _: User,
  edit db: State,
  edit tx: Tx,
  entry: FlightEntry,
  heard: Announcement,
) -> Logged {
  flight = read_flight(entry, tx.now)
  if db.delays.find(it => it.flight, flight.identity()) is some((id, delay)) {
    return add_step(edit db, edit tx, Found { id, delay }, heard, may_be_earlier: true)
  }

  delay_id = tx.new_id()
  step = read_step(db, flight, heard, tx.user_id)
  db.delays.insert(delay_id, Delay { flight, steps: [step] })
  history.record(edit db, edit tx, delay_id, "logged {shown.step_text(db, flight, step)}")
  Logged { delay_id, effect: :opened }
}

// `was_missed` says that this announcement came before one that's already logged.
export mutation log(
  _: User,
  edit db: State,
  edit tx: Tx,
  id: Text,
  heard: Announcement,
  was_missed: Bool = false,
) -> Logged {
  add_step(edit db, edit tx, access.delay(db, id), heard, may_be_earlier: was_missed)
}

fn add_step(
  edit db: State,
  edit tx: Tx,
  found: Found,
  heard: Announcement,
  may_be_earlier: Bool,
) -> Logged {
  Found { id, delay } = found
  access.check_is_live(delay)
  step = read_step(db, delay.flight, heard, tx.user_id)
  effect = effect_of(db, delay, step)
  if effect is :earlier_step and not may_be_earlier {
    latest = delay.flight.time_text(delay.latest().promised)
    fail calls.invalid(
      "The latest promise is already {latest}. If the airline has brought that forward, correct its step.",
      field: "promised.time",
    ).with_code("earlier")
  }

  db.delays.put(id, Delay { ..delay, steps: with_step(delay.steps, step) })
  verb = if effect is :new_step | :earlier_step { "logged" } else { "also heard" }
  history.record(edit db, edit tx, id, "{verb} {shown.step_text(db, delay.flight, step)}")
  Logged { delay_id: id, effect }
}

fn effect_of(db: State, delay: Delay, step: Step) -> Effect {
  if step.promised > delay.latest().promised { return :new_step }
  at = position_of(delay.steps, step.promised) else return :earlier_step
  first_reason = shown.reason(db, delay.steps[at].reason_id)
  if first_reason.id == db.surviving_reason(step.reason_id) {
    :same_step
  } else {
    :other_reason(first_reason.name)
  }
}

fn read_step(db: State, flight: Flight, heard: Announcement, agent_id: Str) -> Step {
  Step {
    promised: entries.promised_time(flight, heard.promised),
    reason_id: entries.chosen_reason(db, heard.reason_id),
    heard_by: [agent_id],
  }
}

pub fn read_flight(entry: FlightEntry, now: Moment) -> Flight {
  (origin, destination) =
    (airports.spell_airport(entry.origin), airports.spell_airport(entry.destination))
  if origin == destination {
    fail calls.invalid("That's where the flight leaves from.", field: "destination")
  }

  zone = (well_known_zone(origin) else entry.zone)
    else fail calls.invalid("Choose {origin}'s time zone.", field: "zone")

  Flight {
    number: airports.spell_number(entry.number),
    origin,
    destination,
    zone,
    date: entry.scheduled.date,
    scheduled: entries.scheduled_time(AirportClock(zone), entry.scheduled, now),
  }
}

// The time zone that the desk last gave this airport.
export query last_zone(_: User, db: State, airport: Text) -> ZoneName? {
  latest = db.delays.all_by(it => it.airport).under(airport).reversed().limit(1).values()
  latest.first()?.flight.zone
}
