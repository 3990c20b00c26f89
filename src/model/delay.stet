// One flight's delay, from its first postponement until it leaves or is canceled.
import /share/airport_time { Minute, day, minute_of }
import /share/flight { Flight, FlightKey, Outcome }
import ./staircase { Step, Steps }

// A time that's further off than this is almost surely a mistyped date, and would spoil the counts.
pub const horizon = 7 * day

// Who recorded the outcome, and when they did.
pub data Finish { outcome: Outcome, agent_id: Text, at: Moment }

// A duplicate that was merged into a delay. Its id and its number still lead there. If its number
// was mistyped, it has the delay's own in its place.
pub data Absorbed { id: Text, flight: Flight }

// A delay is live until it has a `finish`. `zone_stamp` is an id that was made when it was last
// given an airport or a time zone, so later ones sort after it. An earlier release's delays have
// "".
pub data Delay {
  flight: Flight,
  steps: Steps,
  finish: Finish? = none,
  absorbed: List<Absorbed> = [],
  zone_stamp: Text = "",
} where flight.scheduled < steps[0].promised

pub fn Delay.latest(self) -> read Step { @steps[@steps.size - 1] }

// The last of its promises and its departure.
pub fn Delay.last_minute(self) -> Minute {
  claim every step in @steps { step.promised <= result }

  promised = @latest().promised
  if @finish?.outcome is some(:departed(minute)) { max(minute, promised) } else { promised }
}

// Whether this is that flight's delay, by its own number or a duplicate's. An earlier release could
// leave a duplicate on another day, where its number is a different flight's.
pub spec fn Delay.is_flight(self, key: FlightKey) -> Bool {
  key.2 == @flight.date
    and (@flight.identity() == key
      or any duplicate in @absorbed { duplicate.flight.identity() == key })
}

pub spec fn Delay.has_number(self, number: Str) -> Bool {
  @flight.number == number or any duplicate in @absorbed { duplicate.flight.number == number }
}

pub spec fn Delay.has_absorbed(self, id: Str) -> Bool {
  any duplicate in @absorbed { duplicate.id == id }
}

pub fn Delay.flight_keys(self) -> Set<FlightKey> {
  claim every key: FlightKey { result.has(key) == @is_flight(key) }

  // Whatever was merged or corrected, it never takes the announcements for another day's flight.
  claim every key: FlightKey {
    if result.has(key) { key.2 == @flight.date }
  }

  same_day = @absorbed.filter(duplicate => duplicate.flight.date == @flight.date)
  var keys = Set.of(same_day.map(duplicate => duplicate.flight.identity()))
  keys.add(@flight.identity())
  keys
}

// This allows for a clock at the gate that's a little ahead of the server's.
pub fn has_happened(outcome: Outcome, now: Moment) -> Bool {
  // The mutations and `State.rules` both call this, so it needs a claim of its own.
  claim result == not (outcome is :departed(minute) and minute * 60 > now.seconds() + 120)

  match outcome {
    :departed(minute) => minute <= minute_of(now) + 2
    :canceled => true
  }
}
