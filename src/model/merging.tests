import time
import /share/airport_time { AirportClock, ClockText, Minute, WallTime, ZoneName }
import ./staircase { step }

// A delay that was due at 00:30 and put off to 04:00, as an agent who chose this zone would save
// it.
fn typed_in(zone: ZoneName, date: time.Date) -> Delay {
  flight = Flight {
    number: "UA 482",
    origin: "BZN",
    destination: "SFO",
    zone,
    date,
    scheduled: minute_at(zone, date, "00:30"),
  }

  Delay { flight, steps: [step(minute_at(zone, date, "04:00"))] }
}

fn minute_at(zone: ZoneName, date: time.Date, shown: ClockText) -> Minute {
  AirportClock(zone).minute_at(WallTime { date, time: shown }) else panic("that isn't skipped")
}

// Phoenix is on Denver's time in winter and Los Angeles's in summer. The clocks change during the
// delay on 14 March and 7 November.
const zones: List<ZoneName> = [
  "America/Denver", "America/Boise", "America/Phoenix", "America/Los_Angeles",
]

test "two delays that were typed alike can be merged just if their times came out the same" {
  (month, day) = each((1, 9), (3, 14), (7, 1), (11, 7))
  date = time.Date { year: 2027, month, day }
  for ours in zones {
    for theirs in zones {
      (kept, duplicate) = (typed_in(ours, date), typed_in(theirs, date))
      are_same =
        kept.flight.scheduled == duplicate.flight.scheduled and kept.steps == duplicate.steps
      expect (obstacle(kept, duplicate) is none) == are_same
    }
  }
}
