// The list of a delay's steps, and the forms that correct one of them or the flight.
import calls
import editing { Draft }
import widgets/dialog
import ../../share/airport_time {
  AirportClock, Minute, WallTime, ZoneName, same_reading, span_text,
}
import ../../share/airports { airport_code }
import ../../share/clash_code
import ../../share/flight { Flight }
import ../../src/announcements { Announcement }
import ../../src/corrections
import ../../src/entries { FlightEntry }
import ../../src/reasons { ListedReason }
import ../../src/shown { ShownDelay, ShownStep }
import ./latest { latest_step }
import ./layout { Field }
import ./parts { FormButtons, ReasonBadge, TitledDialog }
import ./time_field { SavedTimeField }
import ./time_guess { TimeGuess }
import ./zone_field { TypedAirport, ZoneField }

// A step is known by its reading, since correcting the airport can give its instant to another.
fn reading(delay: ShownDelay, step: ShownStep) -> WallTime {
  delay.flight.clock().wall_time(step.promised).carried_over()
}

pub view StepList(delay: ShownDelay, reasons: List<ListedReason>) {
  live decision = calls.deciding_on(delay)
  var correcting: WallTime? = none

  <ul class="list steps" tabindex="-1">
    for step in delay.steps {
      time = delay.flight.time_text(step.promised)
      <li>
        <strong class="clock">{time}</strong>
        <ReasonBadge name={step.reason.name} hue={step.reason.hue}/>
        <p class="muted">"Heard by {step.heard_by.join(", ")}"</p>
        if delay.outcome is none {
          <button
            class="ghost small"
            aria-label="Correct {time}"
            on.click={@correcting = reading(delay, step)}
          >
            "Correct"
          </button>
        }
        if delay.outcome is none and delay.steps.size > 1 {
          <button
            class="ghost small"
            aria-label="Remove {time}"
            on.click={
              if await dialog.confirm(
                "Remove the step for {time}?",
                accept: "Remove",
                is_destructive: true,
              ) {
                await Server.corrections.remove_step(@decision.seen, step.promised)
              }
            }
          >
            "Remove"
          </button>
        }
      </li>
    }
  </ul>
  if delay.steps.first_where(step => reading(delay, step) == @correcting) is some(step) {
    <StepDialog
      delay={delay}
      step={step}
      key={@correcting}
      reasons={reasons}
      on.close={@correcting = none}
    />
  }
}

view StepDialog(delay: ShownDelay, step: ShownStep, reasons: List<ListedReason>, on.close) {
  var draft = Draft.of(Announcement {
    promised: delay.flight.clock().wall_time(step.promised),
    reason_id: step.reason.id,
  })

  // The promises that would be left above the latest step.
  live typed = @draft.promised.value().map(wall => delay.flight.clock().minute_at(wall))
  live overtaken = if step == latest_step(delay) and @typed is some(some(minute)) {
    delay.steps.map(it => it.promised).filter(it => minute < it < step.promised)
  } else {
    []
  }

  <TitledDialog title="Correct this step" on.close={on.close()}>
    <form
      edits={edit @draft}
      key={reading(delay, step)}
      on.submit={
        await Server.corrections.correct_step(delay.id, step.promised, form)
        await on.close()
      }
    >
      <SavedTimeField
        label="Promised time"
        guess={TimeGuess.for_saved_promise(delay, step.promised)}
        wall={edit @draft.promised}
      />
      if not @overtaken.is_empty() {
        <OvertakingQuestion flight={delay.flight} overtaken={@overtaken} key={@overtaken}/>
      }
      <label>
        "Reason"
        <select value={edit @draft.reason_id}>
          <option value={step.reason.id}>{step.reason.name}</option>
          for reason in reasons if reason.id != step.reason.id {
            <option value={reason.id}>{reason.wording.name}</option>
          }
        </select>
      </label>
      <FormButtons submit="Save" on.cancel={on.close()}/>
    </form>
  </TitledDialog>
}

view OvertakingQuestion(flight: Flight, overtaken: List<Minute>) {
  live times = overtaken.map(minute => flight.time_text(minute)).join(", ")

  <fieldset name="kind">
    <legend>"Why is that before another promise?"</legend>
    <label>
      <input type="radio" name="kind" value="mistyped"/>"It was mistyped, so keep {@times}"
    </label>
    <label>
      <input type="radio" name="kind" value="brought_forward"/>
      "The airline brought it forward, so remove {@times}"
    </label>
    for minute in overtaken { <input type="hidden" name="overtaken" value={minute}/> }
  </fieldset>
}

// A correction that was refused because the flight has another delay.
data Clash { other_id: Text, advice: Text }

pub view FlightDialog(delay: ShownDelay, deadlines: List<Minute>, on.close) {
  live flight = delay.flight
  var draft = Draft.of(FlightEntry {
    number: @flight.number,
    origin: @flight.origin,
    destination: @flight.destination,
    zone: @flight.chosen_zone(),
    scheduled: @flight.clock().wall_time(@flight.scheduled),
  })

  var clash: Clash? = none
  live airport = TypedAirport(@draft.origin.text(), @draft.zone.text())
  live zone = @airport.zone else @flight.zone

  // One airport's time zone is never taken for another's.
  fn reset_zone() {
    is_own = airport_code(@draft.origin.text()) == @flight.origin
    editing.enter(edit @draft.zone, if is_own { @flight.chosen_zone() else "" } else { "" })
  }

  // A schedule that isn't retyped goes to another clock as the promises do.
  task carry_schedule_over {
    restart on @zone

    saved = @flight.clock().wall_time(@flight.scheduled)
    if @draft.scheduled.value() == saved and AirportClock(@zone).shows_twice(saved) {
      @draft.scheduled.set(saved.carried_over())
    }
  }

  <TitledDialog title="Correct the flight" on.close={on.close()}>
    <form
      edits={edit @draft}
      key={delay.id}
      on.submit={
        @clash = none
        await Server.corrections.correct_flight(delay.id, form) catch e {
          other_id = clash_code.delay_id(e.code else "") else fail e
          @clash = Clash { other_id, advice: e.message }
          return
        }
        on.close()
      }
      on.input={if @clash is not none { @clash = none }}
    >
      <div class="field-row">
        <Field label="Flight" class="code" value={edit @draft.number} required autofocus/>
        <Field
          label="From"
          class="code"
          value={edit @draft.origin}
          on.input={reset_zone()}
          required
        />
        <Field label="To" class="code" value={edit @draft.destination} required/>
      </div>
      if @airport.code is some(code) and @airport.needs_zone {
        <ZoneField
          airport={code}
          key={code}
          form-part={edit @draft.zone}
          typed={@draft.zone.text()}
          on.enter={editing.enter(edit @draft.zone, value)}
        />
      }
      <SavedTimeField
        label="Scheduled for"
        guess={TimeGuess.for_saved_schedule(@flight, @zone)}
        wall={edit @draft.scheduled}
      />
      if @airport.code is some(code) {
        <ClockWarning delay={delay} deadlines={deadlines} airport={code} zone={@zone}/>
      }
      if @clash is some(clash) {
        <div class="alert danger" role="alert">
          <div>
            <p>{clash.advice}</p>
            <a href="/delays/{clash.other_id}">"Open the other delay"</a>
          </div>
        </div>
      }
      <FormButtons submit="Save" on.cancel={on.close()}/>
    </form>
  </TitledDialog>
}

// Two zones' clocks may agree, or only part on a night when one of them changes. So this goes by
// the delay's own times, and gives the latest promise as its example if that moves.
view ClockWarning(delay: ShownDelay, deadlines: List<Minute>, airport: Str, zone: ZoneName) {
  flight = delay.flight
  times = delay.steps.reversed().map(it => it.promised) + [flight.scheduled] + deadlines
  example = times.first_where(it => same_reading(it, flight.zone, zone) != it) else return

  <div class="alert warning" role="status">
    <p>
      "The clock differs at {airport}. The schedule, promises and deadlines keep their dates and times, "
      shown = flight.clock().time_text(example)
      match same_reading(example, flight.zone, zone) {
        some(moved)
          if moved < example => "so {shown} will come {span_text(example - moved)} sooner."
        some(moved) => "so {shown} will come {span_text(moved - example)} later."
        none => "but that clock skips {shown}."
      }
    </p>
  </div>
}
