// Putting a delay's times on another clock, when its airport or time zone was wrong. The agents
// typed what they heard, so each time keeps its date and its reading, and its instant moves.
import calls
import server/backend { Tx, User }
import ../share/airport_time { AirportClock, Minute, WallTime, ZoneName, same_reading }
import ../share/flight { Flight }
import ./access
import ./model/delay { Delay }
import ./model/staircase { Step, Steps }
import ./model/traveler { Traveler }
import ./state { State }
import ./trail
import ./traveler_rules { has_one_more_entry, leaves_the_log, saved_at }
import ./travelers { deadline_text }

// Whether `now` is what would be saved if the date and time that `was` showed were typed in `zone`.
// If that clock shows them twice, it's the first, unless `was` was a second.
spec fn is_retyped(flight: Flight, was: Minute, zone: ZoneName, now: Minute) -> Bool {
  if zone == flight.zone {
    now == was
  } else {
    wall = flight.clock().wall_time(was)
    AirportClock(zone).minute_at(WallTime { ..wall, which: wall.which else :first }) == now
  }
}

// Whether these are the delay's steps, each in its place, with its reason and those who heard it.
pub spec fn keeps_each_step(delay: Delay, zone: ZoneName, steps: [Step]) -> Bool {
  steps.size == delay.steps.size and every i in 0..steps.size {
    is_retyped(delay.flight, delay.steps[i].promised, zone, steps[i].promised)
      and identical(steps[i], Step { ..delay.steps[i], promised: steps[i].promised })
  }
}

// Whether the traveler under `key` is still there, and only has a new deadline. If it differs,
// their trail has one more entry.
pub spec fn keeps_traveler(
  before: State,
  after: State,
  user: User,
  key: (Text, Text),
  flight: Flight,
  zone: ZoneName,
) -> Bool {
  was = saved_at(before, user, key)
    else return after.travelers.row(key) == before.travelers.row(key)
  now = saved_at(after, user, key) else return false
  is_retyped(flight, was.deadline, zone, now.deadline)
    and Traveler { ..now, deadline: was.deadline, trail: was.trail } == was
    and if now.deadline == was.deadline {
      now.trail == was.trail
    } else {
      has_one_more_entry(was, now)
    }
}

// `whose` names the time in a refusal.
fn retimed(minute: Minute, was: Flight, zone: ZoneName, whose: Str) -> Minute {
  claim if succeeds { is_retyped(was, minute, zone, result) }

  same_reading(minute, was.zone, zone) else fail calls.invalid(
    "The clocks go forward there that night, and skip {whose}, {was.clock().bare_text(minute)}. Correct that first.",
    field: "origin",
  )
}

pub fn steps_in(delay: Delay, zone: ZoneName) -> Steps {
  claim if succeeds { keeps_each_step(delay, zone, result) }

  var steps = List<Step>()
  for step in delay.steps {
    steps.push(Step { ..step, promised: retimed(step.promised, delay.flight, zone, "a promise") })
  }

  Steps.of(steps) else fail calls.invalid(
    "The clocks don't go back there at that hour, so the promises would be out of order. Correct them first.",
    field: "origin",
  )
}

// This isn't an edit, so it covers those who are settled or have a handler too.
pub fn move_deadlines(edit db: State, tx: Tx, user: User, id: Text, was: Flight, zone: ZoneName) {
  claim leaves_the_log(old db, db)
  claim every key: (Text, Text) {
    if succeeds and key.0 == id { keeps_traveler(old db, db, user, key, was, zone) }
  }

  claim every key: (Text, Text) {
    key.0 == id or db.travelers.row(key) == (old db).travelers.row(key)
  }

  if zone == was.zone { return }
  keys = db.travelers.all().under(id).keys()
  for done, key in keys {
    invariant every other: (Text, Text) {
      if any i in 0..done { keys[i] == other } {
        keeps_traveler(old db, db, user, other, was, zone)
      } else {
        db.travelers.row(other) == (old db).travelers.row(other)
      }
    }

    move_deadline(edit db, tx, user, key, was, zone)
  }
}

fn move_deadline(
  edit db: State,
  tx: Tx,
  user: User,
  key: (Text, Text),
  was: Flight,
  zone: ZoneName,
) {
  claim db.travelers.differs_only_at(old db.travelers, key)
  claim if succeeds { keeps_traveler(old db, db, user, key, was, zone) }

  stored = db.travelers.get(key) else return
  traveler = access.open_row(user, stored) else return
  deadline = retimed(traveler.deadline, was, zone, "{traveler.name}'s deadline")
  if deadline == traveler.deadline { return }
  deed = "corrected the flight's clock, and with it the deadline, which was {deadline_text(was, traveler)}"
  _ = trail.save(edit db, tx, key, Traveler { ..traveler, deadline }, deed)
}
