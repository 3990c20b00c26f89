// Refusing a correction that would give a flight a second delay, with advice on what to do instead.
import calls
import ../share/clash_code
import ./access { Found }
import ./duplicates
import ./model/delay { Delay }
import ./state { State }

pub fn check_flights_are_free(db: State, saved: Found, corrected: Delay) {
  for flight in [corrected.flight] + corrected.absorbed.map(it => it.flight) {
    (id, delay) = db.delays.find(it => it.flight, flight.identity()) else continue
    if id == saved.id { continue }
    whose = if flight.number == corrected.flight.number { "That flight" } else { flight.number }
    fail calls.invalid("{whose} already has a delay. {advice(db, saved, Found { id, delay })}")
      .with_code(clash_code.for_delay(id))
  }
}

fn advice(db: State, own: Found, other: Found) -> Text {
  if duplicates.can_be_merged(db, own, other) { return "A supervisor can merge the two." }
  work = "log the missing times there, move the travelers, and have a supervisor delete this one."
  if other.delay.finish is none { return "To keep that one, {work}" }
  "It has ended, so reopen that first, or have a supervisor do it. Then {work} Last, record that one's outcome again."
}
