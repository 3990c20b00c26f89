// These tests break each rule in `State.rules` on purpose. The mutations never do, so nothing else
// would notice if a rule were weakened or removed.
import time
import ../share/airport_time { Minute, ZoneName }
import ../share/airports { FlightNumber }
import ../share/flight { Flight, Outcome }
import ./model/delay { Finish }
import ./model/reason { Wording }
import ./model/staircase { step }

const crew = Reason { wording: Wording { name: "Crew", hint: "" }, hue: 1 }

fn live_delay(number: FlightNumber) -> Delay {
  date = time.date(Moment.epoch())
  Delay {
    flight: Flight {
      number,
      origin: "LHR",
      destination: "JFK",
      zone: "Europe/London",
      date,
      scheduled: 0,
    },
    steps: [step(30)],
  }
}

// The time at which the rules are run.
const now = Moment.epoch() + 2h

fn finished_delay(number: FlightNumber, outcome: Outcome, ago: Duration = 0s) -> Delay {
  Delay { ..live_delay(number), finish: Finish { outcome, agent_id: "ann", at: now - ago } }
}

const event = Event { agent_id: "ann", at: now, deed: "logged 00:30 for Crew" }

fn lind() -> Private<Traveler> {
  Private("desk", Traveler { name: "Lind", note: "", deadline: 90 })
}

fn sample_state() -> State {
  var sample = State {}
  sample.reasons.insert("crew", crew)
  sample.delays.insert("live", live_delay("BA 1"))
  sample.delays.insert("recent", finished_delay("BA 2", :canceled, ago: 60m))
  sample.delays.insert("old", finished_delay("BA 3", :canceled, ago: 61m))
  sample.travelers.insert(("old", "1"), lind())
  sample.history.insert(("live", "1"), event)
  sample
}

// Returns whether the rules let this user make an edit to the sample.
fn is_allowed(user_id: Str, role: Role, make_edit: fn(edit State)) -> Bool {
  before = sample_state()
  var after = copy before, tx = saved_state.fake_tx(user_id, now, role.rank())
  make_edit(edit after)
  saved_state.run_rules(before, after, edit tx)
  tx.broken_rule is none
}

test "only a supervisor sets someone else's name" {
  expect is_allowed("ann", :agent, db => db.names.put("ann", "Ann"))
  expect not is_allowed("bo", :agent, db => db.names.put("ann", "Ann"))
  expect is_allowed("sue", :supervisor, db => db.names.put("ann", "Ann"))
}

test "only a supervisor changes the reasons" {
  retired = Reason { ..crew, is_retired: true }
  expect is_allowed("sue", :supervisor, db => db.reasons.put("crew", retired))
  expect not is_allowed("ann", :agent, db => db.reasons.put("crew", retired))
}

test "an agent only changes a finished delay by reopening it within an hour of finishing it" {
  expect not is_allowed("ann", :agent, db => db.delays.put("recent", live_delay("BA 9")))
  expect not is_allowed(
    "ann",
    :agent,
    db => db.delays.put("recent", finished_delay("BA 2", :departed(40))),
  )
  expect is_allowed("ann", :agent, db => db.delays.put("recent", live_delay("BA 2")))
  expect not is_allowed("bo", :agent, db => db.delays.put("recent", live_delay("BA 2")))
  expect not is_allowed("ann", :agent, db => db.delays.put("old", live_delay("BA 3")))
  expect is_allowed("sue", :supervisor, db => db.delays.put("old", live_delay("BA 3")))
}

test "an agent's outcome has their own name and time" {
  expect is_allowed("ann", :agent, db => db.delays.put("live", finished_delay("BA 1", :canceled)))
  expect not is_allowed(
    "bo",
    :agent,
    db => db.delays.put("live", finished_delay("BA 1", :canceled)),
  )
  postdated = finished_delay("BA 1", :canceled, ago: -1m)
  expect not is_allowed("ann", :agent, db => db.delays.put("live", postdated))
}

test "nobody records a departure that hasn't happened" {
  expect is_allowed(
    "ann",
    :agent,
    db => db.delays.put("live", finished_delay("BA 1", :departed(122))),
  )
  expect not is_allowed(
    "sue",
    :admin,
    db => db.delays.put("live", finished_delay("BA 1", :departed(123))),
  )
}

fn scheduled_at(scheduled: Minute, promised: Minute) -> Delay {
  Delay { flight: Flight { ..live_delay("BA 1").flight, scheduled }, steps: [step(promised)] }
}

test "a flight is scheduled at most a week ahead" {
  expect is_allowed("ann", :agent, db => db.delays.put("live", scheduled_at(10_200, 10_300)))
  expect not is_allowed("sue", :admin, db => db.delays.put("live", scheduled_at(10_201, 10_300)))
}

test "a flight isn't scheduled before 2000" {
  id = each("live", "new")
  for (typed, is_fair) in [("2000-01-01", true), ("1999-12-31", false)] {
    date = time.Date.parse(typed) else panic("not a date")
    dated = Delay { ..live_delay("BA 9"), flight: Flight { ..live_delay("BA 9").flight, date } }
    expect is_allowed("sue", :admin, db => db.delays.put(id, dated)) == is_fair
  }
}

test "an airport is only given a zone that names a place" {
  id = each("live", "new")
  zones: List<(ZoneName, Bool)> = [("Europe/Jersey", true), ("GMT", false), ("Etc/GMT+5", false)]
  for (zone, is_fair) in zones {
    var given = live_delay("BA 9")
    (given.flight.zone, given.flight.date) = (zone, time.Date { year: 2027, month: 7, day: 1 })
    expect is_allowed("sue", :admin, db => db.delays.put(id, given)) == is_fair
  }
}

test "a delay's times are within a week of its schedule" {
  for (scheduled, is_fair) in [(-10_050, true), (-10_051, false)] {
    promised_late = scheduled_at(scheduled, 30)
    finish = Finish { outcome: :departed(30), agent_id: "ann", at: now }
    left_late = Delay { ..scheduled_at(scheduled, 0), finish }
    expect is_allowed("ann", :agent, db => db.delays.put("live", promised_late)) == is_fair
    expect is_allowed("ann", :agent, db => db.delays.put("live", left_late)) == is_fair
  }
}

test "a flight doesn't leave before its schedule" {
  for (minute, is_fair) in [(0, true), (-1, false)] {
    left = finished_delay("BA 1", :departed(minute))
    expect is_allowed("ann", :agent, db => db.delays.put("live", left)) == is_fair
  }
}

test "the history is never rewritten" {
  expect is_allowed("ann", :agent, db => db.history.put(("live", "2"), event))
  expect not is_allowed("sue", :admin, db => db.history.put(("live", "1"), Event {
    ..event,
    deed: "",
  }))

  expect not is_allowed("sue", :admin, db => db.history.remove(("live", "1")))
}

test "only a supervisor removes a delay" {
  expect is_allowed("sue", :supervisor, db => db.delays.remove("live"))
  expect not is_allowed("ann", :agent, db => db.delays.remove("live"))
}

test "a reason is only merged into one that stands alone" {
  pilots = Reason { ..crew, wording: Wording { name: "Pilots", hint: "" }, merged_into: "crew" }
  expect is_allowed("sue", :supervisor, db => db.reasons.put("pilots", pilots))
  lost = Reason { ..crew, merged_into: each("crew", "missing") }
  expect not is_allowed("sue", :supervisor, db => db.reasons.put("crew", lost))
}

test "a step's reason is in the list, and stays there" {
  unlisted = Delay { ..live_delay("BA 1"), steps: [step(30), step(40, "weather")] }
  expect not is_allowed("sue", :admin, db => db.delays.put("live", unlisted))
  expect not is_allowed("sue", :admin, db => db.reasons.remove("crew"))
}

test "a traveler is always on a delay that's in the log" {
  expect is_allowed("ann", :agent, db => db.travelers.put(("live", "2"), lind()))
  expect not is_allowed("ann", :agent, db => db.travelers.put(("missing", "2"), lind()))
  expect not is_allowed("sue", :supervisor, db => db.delays.remove("old"))
  expect is_allowed("sue", :supervisor, db => {
    db.travelers.remove(("old", "1"))
    db.delays.remove("old")
  })
}
