// What the server saves, and the rules that it follows. Rows are held in memory, and each change is
// synced to a log on disk before the reply is sent.
import unicode
import server/members
import server/private_rows { Private }
import server/saved_state
import server/store
import ../share/airport_time { day, minute_of, names_a_place }
import ../share/flight { FlightKey }
import ./model/delay { Delay, has_happened }
import ./model/reason { Merges, Reason, after_merges, leads_to, only_survivor }
import ./model/traveler { Traveler }
import ./roles { Role }

// A form shows the message that follows each `where`.
pub type UserName = Text
  where not it.is_blank() and it.char_count() <= 100, "Enter a name of up to 100 characters."

pub data Event { agent_id: Text, at: Moment, deed: Text }

pub data ReasonIndexes { name: store.Index<Text> }

pub ReasonIndexes is store.Indexes<Text, Reason> {
  fn add_keys(edit self, _id: Text, reason: Reason) {
    @name.add_unique(unicode.name_key(reason.wording.name))
  }
}

pub data DelayIndexes {
  flight: store.Index<FlightKey>,
  airport: store.Index<(Text, Int)>,           // with the scheduled time
  place_zone: store.Index<(Text, Text, Int)>,  // the airport, the zone's stamp and the schedule
  absorbed_id: store.Index<Text>,
  slot: store.Index<(Int, Text, Text)>,  // the scheduled time and the route
  is_live: store.Index<Bool>,
  departure: store.Index<(Text, Int)>,  // with the delay's id
  stage: store.Index<(Text, Int)>,      // each step's reason and its number, from 1
}

pub DelayIndexes is store.Indexes<Text, Delay> {
  fn add_keys(edit self, own_id: Text, delay: Delay) {
    // These tell a proof which delays each lookup finds.
    claim every key: FlightKey {
      @flight.has(key) == ((old @flight).has(key) or delay.is_flight(key))
    }

    claim every id: Text {
      @absorbed_id.has(id) == ((old @absorbed_id).has(id) or delay.has_absorbed(id))
    }

    claim every is_live: Bool {
      @is_live.has(is_live) == ((old @is_live).has(is_live) or is_live == (delay.finish is none))
    }

    claim every key: (Text, Int) {
      @departure.has(key)
        == ((old @departure).has(key)
          or (delay.finish?.outcome is some(:departed(minute)) and key == (own_id, minute)))
    }

    claim every key: (Text, Int) {
      @stage.has(key)
        == ((old @stage).has(key)
          or (1 <= key.1 <= delay.steps.size and delay.steps[key.1 - 1].reason_id == key.0))
    }

    // This is what keeps a flight from having two delays.
    keys = delay.flight_keys()
    for key in keys {
      invariant every other: FlightKey {
        @flight.has(other)
          == ((old @flight).has(other) or (keys.has(other) and not _rest.has(other)))
      }

      @flight.add_unique(key)
    }

    for duplicate in delay.absorbed { @absorbed_id.add_unique(duplicate.id) }
    @slot.add((delay.flight.scheduled, delay.flight.origin, delay.flight.destination))
    @airport.add((delay.flight.origin, delay.flight.scheduled))
    if names_a_place(delay.flight.zone) {
      @place_zone.add((delay.flight.origin, delay.zone_stamp, delay.flight.scheduled))
    }

    @is_live.add(delay.finish is none)
    if delay.finish?.outcome is some(:departed(minute)) { @departure.add((own_id, minute)) }
    for i, step in delay.steps { @stage.add((step.reason_id, i + 1)) }
  }
}

pub data TravelerIndexes { id: store.Index<Text> }

pub TravelerIndexes is store.Indexes<(Text, Text), Private<Traveler>> {
  // This finds a traveler who has moved, and keeps them from being on two delays.
  fn add_keys(edit self, key: (Text, Text), _stored: Private<Traveler>) { @id.add_unique(key.1) }
}

pub type Travelers = store.Table<(Text, Text), Private<Traveler>, store.InMemory, TravelerIndexes>

pub type State {
  // By user id. Show these to others, and not email addresses.
  pub names: store.Table<Text, UserName> = store.Table(),
  pub reasons: store.Table<Text, Reason, store.InMemory, ReasonIndexes> = store.Table(),
  pub delays: store.Table<Text, Delay, store.InMemory, DelayIndexes> = store.Table(),

  // These two are by their delay's id and their own.
  pub travelers: Travelers = store.Table(),
  pub history: store.Table<(Text, Text), Event> = store.Table(),
}

pub State is store.Tables

// The reason that this one counts as, after any merges. A rule keeps those from going in a circle.
pub fn State.surviving_reason(self, id: Str) -> Text {
  spec reasons = @reasons.contents()
  claim every survivor: Text { leads_to(reasons, id, survivor) == (survivor == result) }
  claim if @reasons.row(id)?.merged_into is none { result == id }

  var current = Text(id)
  spec var merges = 0
  while @reasons.get(current)?.merged_into is some(next) {
    invariant merges >= 0 and current == after_merges(reasons, id, merges)

    current = next
    spec merges += 1
  }

  proof only_survivor(reasons, id, Merges { count: merges })
  current
}

pub const database = saved_state.Database<State>.new()

// Users sign in with an email address that they've shown is theirs. Their session is in a cookie.
pub const store_options: saved_state.Options = saved_state.Options {
  members: members.Options {
    token_transport: :cookie,
    names: :confirmed_emails,
    // So that an admin who leaves can be removed by another. Any admin can then demote or disable
    // the rest, so say that in your README.
    top_role: Role.admin.rank(),
  },
}

pub State is saved_state.Stored {
  keeps_members = true
  keeps_jobs = true
  staff_role = Role.supervisor.rank()  // The lowest rank for an export that takes `Staff`.

  // This runs after every change, whichever mutation made it. If a rule is broken, nothing is
  // saved.
  fn rules(before: State, after: State, edit tx: saved_state.Tx) {
    State { names, reasons, delays, travelers: _, history } = after
    is_supervisor = tx.role >= Role.supervisor.rank()

    only_own_name = names.all_changes(before.names, (member_id, _, _) => member_id == tx.user_id)
    tx.guard_rule("only a supervisor sets someone else's name", only_own_name or is_supervisor)

    same_reasons = reasons.all_changes(before.reasons, (_, _, _) => false)
    kept_reasons =
      tx.keeps_rule("only a supervisor changes the reasons", is_supervisor or same_reasons)
    proved require kept_reasons

    has_no_circle = reasons.all_new_values(
      before.reasons,
      reason => reason.merged_into,
      target => {
        id = target else return true
        reasons.get(id) is some(kept) and kept.merged_into is none
      },
    )

    kept_no_circle =
      tx.keeps_rule("a reason is only merged into one that stands alone", has_no_circle)
    proved require kept_no_circle

    none_removed = delays.all_changes(before.delays, (_, _, delay) => delay is not none)
    kept_delays = tx.keeps_rule("only a supervisor removes a delay", is_supervisor or none_removed)
    proved require kept_delays

    only_own_and_recent = delays.all_changes(before.delays, (_, old_delay, new_delay) => {
      was = old_delay else return true
      finish = was.finish else return true
      finish.agent_id == tx.user_id
        and tx.now <= finish.at + 1h
        and new_delay == Delay { ..was, finish: none }
    })

    kept_finished = tx.keeps_rule(
      "an agent only changes a finished delay by reopening it within an hour of finishing it",
      is_supervisor or only_own_and_recent,
    )
    proved require kept_finished

    // The rule above goes by these.
    are_signed = delays.all_new_values(
      before.delays,
      delay => delay.finish,
      finish => finish is none or (finish?.agent_id == tx.user_id and finish?.at == tx.now),
    )

    kept_signed =
      tx.keeps_rule("an agent's outcome has their own name and time", is_supervisor or are_signed)
    proved require kept_signed

    are_past = delays.all_new_values(
      before.delays,
      delay => delay.finish?.outcome,
      outcome => outcome is none or (outcome is some(ended) and has_happened(ended, tx.now)),
    )
    kept_past = tx.keeps_rule("nobody records a departure that hasn't happened", are_past)
    proved require kept_past

    are_near = delays.all_new_values(
      before.delays,
      delay => delay.flight.scheduled,
      scheduled => scheduled <= minute_of(tx.now) + week,
    )
    kept_near = tx.keeps_rule("a flight is scheduled at most a week ahead", are_near)
    proved require kept_near

    // This isn't an invariant, since a log that already has an older flight has to open.
    are_recent =
      delays.all_new_values(before.delays, delay => delay.flight.date, date => date.year >= 2000)
    kept_recent = tx.keeps_rule("a flight isn't scheduled before 2000", are_recent)
    proved require kept_recent

    // A zone that an earlier release saved may stay, but not go to another airport.
    are_places = delays.all_new_values(
      before.delays,
      delay => (delay.flight.origin, delay.flight.zone),
      given => names_a_place(given.1),
    )
    kept_places = tx.keeps_rule("an airport is only given a zone that names a place", are_places)
    proved require kept_places

    // An earlier release could save a delay that breaks this, and the desk can still work on it.
    stay_in_week = delays.all_changes(before.delays, (_, old_delay, new_delay) => {
      delay = new_delay else return true
      is_within_a_week(delay) or (old_delay is some(was) and not is_within_a_week(was))
    })

    kept_week = tx.keeps_rule("a delay's times are within a week of its schedule", stay_in_week)
    proved require kept_week

    is_only_added_to = history.all_old_rows(before.history, _ => false)
    kept_history = tx.keeps_rule("the history is never rewritten", is_only_added_to)
    proved require kept_history
  }

  // These run after every change too, and on all the rows when a new release starts.
  fn invariants(before: State, after: State, edit checks: saved_state.Checks) {
    State { names: _, reasons, delays, travelers, history: _ } = after

    none_left_early =
      delays.all_new_values(before.delays, delay => minutes_late(delay), late => (late else 0) >= 0)
    kept_schedule = checks.keeps_rule("a flight doesn't leave before its schedule", none_left_early)
    proved require kept_schedule

    // The comparisons would miss a step whose reason wasn't in the list.
    reasons_exist = delays.all_changes(before.delays, (_, _, new_delay) => {
      delay = new_delay else return true
      delay.steps.all(step => reasons.has(step.reason_id))
    })

    checks.guard_rule("a step's reason is in the list", reasons_exist)

    reasons_stay = reasons.all_changes(before.reasons, (_, _, reason) => reason is not none)
    kept_reasons = checks.keeps_rule("a reason is never removed", reasons_stay)
    proved require kept_reasons

    // A traveler who had no delay would be on no screen.
    delays_exist = travelers.all_changes(
      before.travelers,
      (key, _, traveler) => traveler is none or delays.has(key.0),
    )
    kept_listed = checks.keeps_rule("a traveler's delay is in the log", delays_exist)
    proved require kept_listed

    none_left_behind = delays.all_changes(
      before.delays,
      (id, _, delay) => delay is not none or travelers.count_under(id) == 0,
    )
    kept_with =
      checks.keeps_rule("a delay that's removed leaves no travelers behind", none_left_behind)
    proved require kept_with
  }
}

// The rules work these out for themselves, so that a slip in the mutations' helpers can't pass.
const week = 7 * day

// Returns none for a flight that hasn't left.
fn minutes_late(delay: Delay) -> Int? {
  some(:departed(minute)) = delay.finish?.outcome else return none
  minute - delay.flight.scheduled
}

fn is_within_a_week(delay: Delay) -> Bool {
  (minutes_late(delay) else 0) <= week
    and delay.steps.all(step => step.promised - delay.flight.scheduled <= week)
}
