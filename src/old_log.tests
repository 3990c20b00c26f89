// Logs that earlier releases wrote.
import test_tabs { css }
import time
import server/private_rows { Private }
import server/rules
import server/saved_state
import server/scenarios
import server/store
import ../share/airport_time { AirportClock, ClockText, Minute, WallTime, ZoneName }
import ../share/airports { AirportCode, FlightNumber }
import ../share/flight { Flight, Outcome }
import ./announcements { Announcement }
import ./delays
import ./desk { at, entry, groups, pick, suggested }
import ./entries { FlightEntry }
import ./main { test_settings }
import ./model/delay { Absorbed, Finish }
import ./model/reason { Reason, Wording }
import ./model/staircase { Steps, step }
import ./people { invited }
import ./state { store_options }

data OldTraveler { name: Text, note: Text, deadline: Minute }

data OldDelay {
  flight: Flight,
  steps: Steps,
  finish: Finish? = none,
  absorbed: List<Absorbed> = [],
}

// The same tables as State's, without its rules.
type OldState {
  reasons: store.Table<Text, Reason> = store.Table(),
  delays: store.Table<Text, OldDelay> = store.Table(),
  travelers: store.Table<(Text, Text), Private<OldTraveler>> = store.Table(),
}

OldState is store.Tables

OldState is saved_state.Stored {
  keeps_members = true
  keeps_jobs = true
  fn rules(_before: OldState, _after: OldState, edit _tx: saved_state.Tx) {}
}

const zone = "America/Chicago"

fn minute_at(wall: WallTime) -> Minute {
  AirportClock(zone).minute_at(wall) else panic("that isn't skipped")
}

fn from_chicago(number: FlightNumber, date: time.Date) -> Flight {
  scheduled = minute_at(WallTime { date, time: "22:00" })
  Flight { number, origin: "ORD", destination: "SFO", zone, date, scheduled }
}

// Writes an old log, and then starts today's server on it.
fn upgraded_main(fill: pure fn(edit OldState)) -> u8 {
  write_old_log(fill) catch e { panic("the old log wasn't written: {e}") }
  main.main()
}

fn write_old_log(fill: pure fn(edit OldState)) {
  database = saved_state.Database<OldState>.new()
  with saved_state.Store = database.open(store_options) {
    database.change(rules.no_caller(), (db, _) => {
      for name in ["crew", "weather", "maintenance"] {
        db.reasons.insert(name, Reason {
          wording: Wording { name: "For {name}", hint: "" },
          hue: 1,
        })
      }

      fill(edit db)
    })

    database.close()
  }
}

// Today's rules would refuse this flight.
fn main_after_year_27() -> u8 {
  flight = from_chicago("UA 27", time.Date { year: 27, month: 2, day: 28 })
  upgraded_main(db => db.delays.insert("old", OldDelay {
    flight,
    steps: [step(flight.scheduled + 60)],
  }))
}

test "a log with a flight from the year 0027 opens, and a supervisor can delete it"
    with scenarios, test_tabs {
  scenarios.run(main_after_year_27, settings: test_settings(), () => {
    tab = invited("sue", :supervisor).0.open_tab("/")
    for control in ["UA 27", "More", "Delete this delay", "Delete"] { tab.click(control) }
    expect tab.has_text(css("main"), "A quiet night.")
  })
}

// ## Before a zone had to name a place

fn small_delay(
  number: FlightNumber,
  origin: AirportCode,
  chosen: ZoneName,
  due: ClockText,
) -> OldDelay {
  wall = at(due)
  scheduled = AirportClock(chosen).minute_at(wall) else panic("that isn't skipped")
  flight = Flight { number, origin, destination: "SFO", zone: chosen, date: wall.date, scheduled }
  OldDelay { flight, steps: [step(scheduled + 60)] }
}

fn main_after_est() -> u8 {
  upgraded_main(db => db.delays.insert("old", small_delay("DL 7", "RDU", "EST", "22:00")))
}

test "a delay that was saved with EST keeps working, but that zone is never suggested or passed on"
    with scenarios, test_tabs {
  set_time_limit(120s)
  scenarios.run(main_after_est, settings: test_settings(), () => {
    bo = invited("bo").0
    tab = bo.open_tab("/delays/old")
    expect tab.is_visible("Scheduled for 22:00 on Sun 28 Feb 2027. Times are RDU's (EST).")
    tab.type("New time", "23:30")
    for control in ["Log it", "More", "Correct the flight"] { tab.click(control) }
    tab.type("To", "ATL")
    tab.click("Save")
    expect tab.texts(css("h1")) == ["DL 7 RDU → ATL"]
    expect tab.texts(css(".staircase .clock")) == ["22:00", "23:00", "23:30"]
    expect bo.send(Server.delays.one("old")).flight.zone == "EST" and suggested(bo, "RDU") == ""

    for control in ["More", "Correct the flight"] { tab.click(control) }
    tab.type("From", "GSO")
    tab.type("GSO's time zone", "EST")
    tab.click("Save")
    expect tab.is_visible("Choose a city's time zone, such as America/Chicago.")
    tab.type("From", "RDU")
    tab.type("RDU's time zone", "york")
    for control in ["America/New_York", "Save"] { tab.click(control) }
    expect suggested(bo, "RDU") == "America/New_York"
  })
}

fn main_after_three_zones() -> u8 {
  upgraded_main(db => {
    db.delays.insert("a", small_delay("UA 1", "ASE", "MST", "23:55"))
    db.delays.insert("b", small_delay("UA 2", "ASE", "America/Boise", "23:50"))
    db.delays.insert("c", small_delay("UA 3", "ASE", "America/Denver", "22:00"))
  })
}

test "saved delays' zones go by their schedules, and count as earlier than any that's given now"
    with scenarios {
  scenarios.run(main_after_three_zones, settings: test_settings(), () => {
    bo = invited("bo").0
    expect bo.send(Server.announcements.last_zone("ASE")) == "America/Boise"
    flight = FlightEntry { ..entry("UA 4", nights_ago: 30), origin: "ASE", zone: "America/Phoenix" }
    _ = bo.send(Server.announcements.open(flight, Announcement {
      promised: at("23:00", 30),
      reason_id: "crew",
    }))

    expect bo.send(Server.announcements.last_zone("ASE")) == "America/Phoenix"
  })
}

// ## Before the call list

fn OldState.add(
  edit self,
  number: FlightNumber,
  reason_id: Str,
  promises: [ClockText],
  outcome: Outcome?,
) {
  steps = Steps.of(promises.map(it => step(minute_at(at(it)), reason_id))) else panic("they rise")
  finish = outcome.map(it => Finish { outcome: it, agent_id: "ann", at: Moment.epoch() })
  @delays.insert(number, OldDelay { flight: from_chicago(number, at("22:00").date), steps, finish })
}

// This is the night of `on_the_night` in desk.tests.
fn main_after_the_night() -> u8 {
  upgraded_main(db => {
    for (number, slip) in [("AA 1", 10), ("AA 2", 45), ("AA 4", 130)] {
      db.add(number, "crew", ["22:30", "23:00"], :departed(minute_at(at("23:00")) + slip))
    }

    db.add("AA 3", "crew", ["22:30", "23:00"], :canceled)
    db.add("UA 482", "crew", ["22:30", "03:30"], none)
    db.add("WN 5", "maintenance", ["04:00"], none)
    db.add("DL 9", "weather", ["23:30"], :canceled)
    db.add("AA 7", "weather", ["02:00"], :departed(minute_at(at("02:30"))))
    everyone: List<(Text, Text, ClockText)> = [
      ("UA 482", "Kim", "03:15"), ("UA 482", "Lee", "04:14"), ("UA 482", "Max", "04:15"),
      ("WN 5", "Una", "04:05"), ("DL 9", "Roy", "06:00"), ("AA 7", "Sam", "02:29"),
      ("AA 7", "Tia", "02:30"),
    ]
    for (id, name, deadline) in everyone {
      traveler = OldTraveler { name, note: "", deadline: minute_at(at(deadline)) }
      db.travelers.insert((id, name), Private("desk", traveler))
    }
  })
}

test "travelers who were already saved start untaken and unsettled" with scenarios, test_tabs {
  scenarios.run(main_after_the_night, settings: test_settings(), () => {
    tab = invited("bo").0.open_tab("/calls")
    expect groups(tab) == "Sam Roy | Kim Lee | Una Max"
    expect tab.texts(css(".handler")) == List.filled(6, "Untaken")
    pick(tab, "Roy", "Trail")
    expect tab.is_visible("They were added before the desk kept trails.")
    for control in ["Close", "Take Roy", "Mine"] { tab.click(control) }
    expect groups(tab) == "Roy |  | "
  })
}
