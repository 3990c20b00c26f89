// A log that an earlier release wrote, with a flight that today's rules would refuse.
import test_tabs { css }
import time
import server/rules
import server/saved_state
import server/scenarios
import server/store
import ../share/airport_time { AirportClock, WallTime }
import ../share/flight { Flight }
import ./main { test_settings }
import ./model/delay { Delay }
import ./model/reason { Reason, Wording }
import ./model/staircase { step }
import ./people { invited }
import ./state { State, store_options }

// The same tables as State's, without its rules.
type OldState {
  reasons: store.Table<Text, Reason> = store.Table(),
  delays: store.Table<Text, Delay> = store.Table(),
}

OldState is store.Tables

OldState is saved_state.Stored {
  keeps_members = true
  keeps_jobs = true
  fn rules(_before: OldState, _after: OldState, edit _tx: saved_state.Tx) {}
}

fn write_old_log() {
  (zone, date) = ("America/Chicago", time.Date { year: 27, month: 2, day: 28 })
  scheduled =
    AirportClock(zone).minute_at(WallTime { date, time: "22:00" }) else panic("that isn't skipped")
  flight = Flight { number: "UA 27", origin: "ORD", destination: "SFO", zone, date, scheduled }
  database = saved_state.Database<OldState>.new()
  with saved_state.Store = database.open(store_options) {
    database.change(rules.no_caller(), (db, _) => {
      db.reasons.insert("crew", Reason { wording: Wording { name: "Crew", hint: "" }, hue: 1 })
      db.delays.insert("old", Delay { flight, steps: [step(scheduled + 60)] })
    })

    database.close()
  }
}

fn upgraded_main() -> u8 {
  write_old_log() catch e { panic("the old log wasn't written: {e}") }
  main.main()
}

test "a log with a flight from the year 0027 opens, and a supervisor can delete it"
    with scenarios, test_tabs {
  scenarios.run(upgraded_main, settings: test_settings(), () => {
    tab = invited("sue", :supervisor).0.open_tab("/")
    for control in ["UA 27", "More", "Delete this delay", "Delete"] { tab.click(control) }
    expect tab.has_text(css("main"), "A quiet night.")
  })
}
