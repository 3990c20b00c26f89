// Putting a delay's times on another clock, when its airport or time zone was wrong. The agents
// typed what they heard, so each time keeps its date and its reading, and its instant moves.
import calls
import server/backend { Tx, User }
import ../share/airport_time { Minute, ZoneName, same_reading }
import ../share/flight { Flight }
import ./access
import ./model/delay { Delay }
import ./model/staircase { Step, Steps }
import ./model/traveler { Traveler }
import ./state { State }
import ./trail
import ./travelers { deadline_text }

// `whose` names the time in a refusal.
fn retimed(minute: Minute, was: Flight, zone: ZoneName, whose: Str) -> Minute {
  same_reading(minute, was.zone, zone) else fail calls.invalid(
    "The clocks go forward there that night, and skip {whose}, {was.clock().time_text(minute)}. Correct that first.",
    field: "origin",
  )
}

pub fn steps_in(delay: Delay, zone: ZoneName) -> Steps {
  var steps = List<Step>()
  for step in delay.steps {
    steps.push(Step { ..step, promised: retimed(step.promised, delay.flight, zone, "a promise") })
  }

  Steps.of(steps) else fail calls.invalid(
    "The clocks don't go back there at that hour, so the promises would be out of order. Correct them first.",
    field: "origin",
  )
}

// This isn't an edit, so it covers those who are settled or have a handler too.
pub fn move_deadlines(edit db: State, tx: Tx, user: User, id: Text, was: Flight, zone: ZoneName) {
  if zone == was.zone { return }
  for (key, stored) in db.travelers.all().under(id).to_list() {
    traveler = access.open_row(user, stored) else continue
    deadline = retimed(traveler.deadline, was, zone, "{traveler.name}'s deadline")
    if deadline == traveler.deadline { continue }
    deed = "corrected the flight's clock, and with it the deadline, which was {deadline_text(was, traveler)}"
    _ = trail.save(edit db, tx, key, Traveler { ..traveler, deadline }, deed)
  }
}
