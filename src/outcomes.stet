// How a delay ends. Once it has an outcome it serves as a comparison, until someone reopens it.
import calls { Seen }
import server/backend { Now, Tx, User }
import ../share/airport_time { WallTime, span_text }
import ../share/flight { Outcome }
import ../share/questions { is_early_departure }
import ./access { Found }
import ./entries
import ./history
import ./model/delay { Delay, Finish, has_happened }
import ./shown
import ./shown { ShownDelay }
import ./state { State }

// Whether the only change to the delays is that the one which `id` leads to has left at the
// time that was typed, or is canceled if there is none.
spec fn is_recorded(before: State, after: State, id: Text, departed: WallTime?) -> Bool {
  any saved_id: Text {
    access.leads_to(before, id, saved_id)
      and after.delays.differs_only_at(before.delays, saved_id)
      and before.delays.row(saved_id) is some(was)
      and after.delays.row(saved_id) is some(delay)
      and (delay.flight, delay.steps, delay.absorbed) == (was.flight, was.steps, was.absorbed)
      and match (delay.finish?.outcome, departed) {
        (some(:departed(minute)), some(typed)) => was.flight.clock().minute_at(typed) == minute
        (some(:canceled), none) => true
        else => false
      }
  }
}

// Whether each delay that has just ended with a departure left at most 30 minutes before any of its
// promises.
spec fn none_left_early(before: State, after: State) -> Bool {
  every id: Text {
    if before.delays.row(id) is some(was)
        and was.finish is none
        and after.delays.row(id)?.finish?.outcome is some(:departed(minute)) {
      every step in was.steps { minute >= step.promised - 30 }
    }
  }
}

export mutation record_departure(
  _: User,
  edit db: State,
  edit tx: Tx,
  id: Text,
  departed: WallTime,
  is_confirmed: Bool = false,
) {
  claim if succeeds { is_recorded(old db, db, id, departed) }
  claim if succeeds and not is_confirmed { none_left_early(old db, db) }

  // Any other departure that has happened within the week is accepted, and so is a confirmed one.
  claim if (old db).delays.row(id) is some(delay)
      and delay.finish is none
      and delay.flight.clock().minute_at(departed) is some(minute)
      and delay.flight.scheduled <= minute <= delay.flight.scheduled + 7 * 24 * 60
      and minute * 60 <= tx.now.seconds()
      and (is_confirmed or minute >= delay.steps[delay.steps.size - 1].promised - 30) {
    succeeds
  }

  found = access.delay(db, id)
  (flight, latest) = (found.delay.flight, found.delay.latest().promised)
  minute = entries.flight_time(flight, departed, "departed")
  outcome = Outcome.departed(minute)
  if not has_happened(outcome, tx.now) {
    fail calls.invalid(
      "That time hasn't come yet. If it's a promise, log it as a new time.",
      field: "departed.time",
    )
  }

  if found.delay.finish is none and is_early_departure(minute, latest) and not is_confirmed {
    fail calls.invalid(
      "That's {span_text(latest - minute)} before the latest promise, {flight.time_text(latest)}. Check it, and confirm it if it's right.",
      field: "departed.time",
    ).with_code("early")
  }

  finish(edit db, edit tx, found, outcome)
}

export mutation record_cancellation(_: User, edit db: State, edit tx: Tx, id: Text) {
  claim if succeeds { is_recorded(old db, db, id, none) }
  claim if (old db).delays.row(id) is some(delay) and delay.finish is none { succeeds }

  finish(edit db, edit tx, access.delay(db, id), :canceled)
}

fn finish(edit db: State, edit tx: Tx, found: Found, outcome: Outcome) {
  Found { id, delay } = found
  if delay.finish?.outcome == outcome { return }  // Another agent saw the same thing.
  access.check_is_live(delay)
  db.delays.put(id, Delay { ..delay, finish: Finish { outcome, agent_id: tx.user_id, at: tx.now } })
  deed = match outcome {
    :departed(minute) => "recorded the departure at {delay.flight.time_text(minute)}"
    :canceled => "recorded the cancellation"
  }

  history.record(edit db, edit tx, id, deed)
}

export query may_reopen(user: User, now: Now, db: State, id: Text) -> Bool {
  access.delay(db, id).delay.finish is some(saved)
    and access.may_reopen(saved, user.id, user.role, now)
}

export mutation reopen(_: User, edit db: State, edit tx: Tx, seen: Seen<ShownDelay>) {
  Found { id, delay } = access.delay(db, seen.value.id)
  saved = delay.finish else return
  if not access.may_reopen(saved, tx.user_id, tx.role, tx.now) {
    fail calls.forbidden("Only a supervisor can reopen this now.")
  }

  seen.check_unchanged(shown.delay(db, id, delay))
  db.delays.put(id, Delay { ..delay, finish: none })
  history.record(edit db, edit tx, id, "reopened it")
}
