// Correcting or removing one of a delay's steps.
part of corrections

fn find_step(delay: Delay, promised: Int) -> Size {
  position_of(delay.steps, promised)
    else fail calls.invalid("Someone else has just corrected or removed that step.")
}

// If the step that was corrected was the latest, the time that it was given is the latest now.
spec fn stays_on_top(
  before: State,
  after: State,
  id: Text,
  corrected: Minute,
  to: WallTime,
) -> Bool {
  was = before.delays.row(id) else return false
  delay = after.delays.row(id) else return false
  if was.steps[was.steps.size - 1].promised == corrected {
    delay.flight.clock().minute_at(to) == delay.steps[delay.steps.size - 1].promised
  }
}

// Whether each other step is still there, unless it's one of those that were to be removed.
spec fn keeps_the_rest(
  before: State,
  after: State,
  id: Text,
  corrected: Minute,
  removed: [Minute],
) -> Bool {
  was = before.delays.row(id) else return false
  delay = after.delays.row(id) else return false
  every step in was.steps {
    step.promised == corrected or removed.has(step.promised) or records(delay.steps, step)
  }
}

// Why the latest step is being put before another promise.
pub type CorrectionKind = mistyped | brought_forward

// A step that's corrected to another's time is the same announcement, so the two become one. The
// other's reason stands. `overtaken` has the promises that the agent was told would go if the time
// was brought forward.
export mutation correct_step(
  _: User,
  edit db: State,
  edit tx: Tx,
  delay_id: Text,
  promised: Minute,
  change: Edit<Announcement>,
  kind: CorrectionKind? = none,
  overtaken: List<Minute> = [],
) -> Announcement {
  claim if succeeds {
    any id: Text {
      access.leads_to(old db, delay_id, id)
        and (kind == :mistyped or stays_on_top(old db, db, id, promised, result.promised))
        and keeps_the_rest(
          old db,
          db,
          id,
          promised,
          if kind == :brought_forward { overtaken } else { [] },
        )
    }
  }

  Found { id, delay } = access.live_delay(db, delay_id)
  at = find_step(delay, promised)
  wrong = delay.steps[at]
  (heard, step) = read_correction(db, delay.flight, wrong, change)
  if step == wrong {
    return Announcement { ..heard, reason_id: db.surviving_reason(wrong.reason_id) }
  }

  corrected = with_correction(delay.steps, at, step, is_brought_forward: kind == :brought_forward)
  check_answer(corrected.overtaken, kind, overtaken)
  db.delays.put(id, Delay { ..delay, steps: corrected.steps })
  history.record(edit db, edit tx, id, correction_text(db, delay.flight, wrong, corrected, kind))

  // Without these steps, the proof takes a long search.
  prove kind == :mistyped or stays_on_top(old db, db, id, promised, heard.promised)
  prove keeps_the_rest(
    old db,
    db,
    id,
    promised,
    if kind == :brought_forward { overtaken } else { [] },
  )
  Announcement { ..heard, reason_id: db.surviving_reason(corrected.step.reason_id) }
}

// Returns what the form sent, and the step that it asks for in place of the `wrong` one.
fn read_correction(
  db: State,
  flight: Flight,
  wrong: Step,
  change: Edit<Announcement>,
) -> (Announcement, Step) {
  reason_id = shown.reason(db, wrong.reason_id).id
  heard =
    change.over(Announcement { promised: flight.clock().wall_time(wrong.promised), reason_id })
  var step = Step { ..wrong, promised: entries.promised_time(flight, heard.promised) }

  // A step may keep a reason that has been retired since.
  if heard.reason_id != reason_id { step.reason_id = entries.chosen_reason(db, heard.reason_id) }
  (heard, step)
}

// `later` has the steps that a correction of the latest one would leave above it.
fn check_answer(later: [Step], kind: CorrectionKind?, overtaken: [Minute]) {
  if kind is none and not later.is_empty() {
    fail calls.invalid("Say whether that time was mistyped or brought forward.", field: "kind")
  }

  if kind == :brought_forward and later.map(it => it.promised) != overtaken {
    fail calls.invalid("Someone else has just changed this delay's steps. Look at them again.")
  }
}

// What the history says.
fn correction_text(
  db: State,
  flight: Flight,
  wrong: Step,
  corrected: Corrected,
  kind: CorrectionKind?,
) -> Text {
  (was, now) = (shown.step_text(db, flight, wrong), shown.step_text(db, flight, corrected.step))
  if kind != :brought_forward or corrected.overtaken.is_empty() {
    return "corrected {was} to {now}"
  }

  removed = corrected.overtaken.map(it => shown.step_text(db, flight, it)).join(", ")
  "brought {was} forward to {now}, and removed {removed}"
}

export mutation remove_step(
  _: User,
  edit db: State,
  edit tx: Tx,
  seen: Seen<ShownDelay>,
  promised: Minute,
) {
  Found { id, delay } = access.live_delay(db, seen.value.id)
  seen.check_unchanged(shown.delay(db, id, delay))
  at = find_step(delay, promised)
  steps = without_step(delay.steps, at) else fail calls.invalid(
    "That's the only step. Correct it, or have a supervisor delete the delay."
  )
  db.delays.put(id, Delay { ..delay, steps })
  history.record(
    edit db,
    edit tx,
    id,
    "removed {shown.step_text(db, delay.flight, delay.steps[at])}",
  )
}
