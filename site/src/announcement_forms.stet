// The forms that log a flight's first postponement, and each one after it.
import icons { Icon }
import router
import widgets/toasts
import ../../share/airport_time { AirportClock, ZoneName, slip_text }
import ../../share/airports { flight_number }
import ../../share/questions { is_far_promise }
import ../../src/announcements { Effect }
import ../../src/reasons { ListedReason }
import ../../src/shown { ShownDelay }
import ./clock
import ./latest { latest_promise, latest_step }
import ./layout { Field }
import ./parts { Confirmation, FormButtons, TitledDialog }
import ./time_field { TimeEntry, TimeField }
import ./time_guess { TimeGuess }
import ./zone_field { TypedAirport, ZoneField }

fn announce(effect: Effect) {
  match effect {
    :opened => toasts.show("The delay is on the board.", kind: :success)
    :new_step => toasts.show("The new time is logged.", kind: :success)
    :earlier_step => toasts.show("Logged as an earlier step. A later promise still stands.")
    :same_step => toasts.show("That announcement was already logged, so it's still one step.")
    :other_reason(name) => toasts.show(
      "That time was already logged, for {name}. Correct its step if that's wrong.",
      kind: :warning,
      duration: 15s,
    )
  }
}

fn has_number(delay: ShownDelay, typed: Str) -> Bool {
  number = flight_number(typed) else return false
  delay.flight.number == number or delay.other_numbers.has(number)
}

// A time may be typed before its airport or zone is, and its date still has to be suggested by some
// clock. Nothing is saved by this one, since the server refuses a flight that has no zone.
const stand_in_zone: ZoneName = "UTC"

pub view NewDelayDialog(on_board: List<ShownDelay>, reasons: List<ListedReason>, on.close) {
  var number = ""
  var origin = ""
  var typed_zone = ""
  var scheduled = TimeEntry {}
  var promised = TimeEntry {}
  live airport = TypedAirport(@origin, @typed_zone)
  live zone = @airport.zone else stand_in_zone
  live namesakes =
    on_board.filter(it => it.flight.origin == @airport.code and has_number(it, @number))
  live schedule_guess = TimeGuess.for_schedule(@zone, @namesakes, clock.now)

  // The delay that a colleague has already opened for this flight.
  live joined = @namesakes.first_where(it => it.flight.date == @scheduled.date(@schedule_guess))
  live promise_guess = if @joined is some(delay) {
    TimeGuess.for_joining(delay, clock.now)
  } else {
    TimeGuess.for_first_promise(@zone, @scheduled.earliest_minute(@schedule_guess), clock.now)
  }

  <TitledDialog title="New delay" on.close={on.close()}>
    <form
      on.submit={
        // allow(unchecked-edit): The dates are only suggestions, and this replaces nothing.
        logged = await Server.announcements.open(form)
        announce(logged.effect)
        router.push("/delays/{logged.delay_id}")
        on.close()
      }
    >
      <div class="field-row">
        <Field
          label="Flight"
          name="number"
          value={edit @number}
          placeholder="UA 482"
          class="code"
          required
          autofocus
          autocomplete="off"
        />
        <Field
          label="From"
          name="origin"
          value={edit @origin}
          on.input={@typed_zone = ""}
          placeholder="ORD"
          class="code"
          required
          autocomplete="off"
        />
        <Field
          label="To"
          name="destination"
          placeholder="SFO"
          class="code"
          required
          autocomplete="off"
        />
      </div>
      if @airport.code is some(code) and @airport.needs_zone {
        <ZoneField
          airport={code}
          key={code}
          name="zone"
          typed={@typed_zone}
          on.enter={@typed_zone = value}
        />
      }
      <TimeField
        label="Scheduled for"
        name="scheduled"
        guess={@schedule_guess}
        entry={edit @scheduled}
      />
      <TimeField
        label="Postponed to"
        name="promised"
        guess={@promise_guess}
        entry={edit @promised}
      />
      if @promised.minute(@promise_guess) is some(minute) {
        if @joined is some(delay) {
          <StepPreview delay={delay} promised={minute}/>
        } else if @scheduled.minute(@schedule_guess) is some(due) {
          <DateQuestion zone={@zone} scheduled={due} promised={minute}/>
        }
      }
      <ReasonField reasons={reasons}/>
      <p class="muted">
        "Use the departure airport's clock. If a colleague has this flight, you'll join them."
      </p>
      <FormButtons submit="Log the delay" on.cancel={on.close()}/>
    </form>
  </TitledDialog>
}

fn option_text(reason: ListedReason) -> Text {
  (name, hint) = (reason.wording.name, reason.wording.hint)
  if hint.is_blank() { name } else { "{name} ({hint})" }
}

view ReasonField(reasons: List<ListedReason>, initial: Str = "") {
  <div>
    <label>
      "Stated reason"
      <select name="reason_id" value={initial} required>
        <option value="">
          if reasons.is_empty() { "A supervisor has to add some first" } else { "Choose…" }
        </option>
        for reason in reasons { <option value={reason.id}>{option_text(reason)}</option> }
      </select>
    </label>
  </div>
}

pub view NewStepForm(delay: ShownDelay, reasons: List<ListedReason>) {
  var promised = TimeEntry {}
  live guess = TimeGuess.for_promise(delay, clock.now)
  live minute = @promised.minute(@guess)

  <form
    class="card"
    on.submit={
      // allow(unchecked-edit): The date and reason are suggestions, and this replaces nothing.
      logged = await Server.announcements.log(delay.id, form)
      announce(logged.effect)
      @promised = TimeEntry {}
      form.reset()
    }
  >
    <h2>"Heard a new time?"</h2>
    <TimeField
      label="New time"
      name="promised"
      id="new-time"
      guess={@guess}
      entry={edit @promised}
    />
    if @minute is some(typed) { <StepPreview delay={delay} promised={typed}/> }
    <ReasonField reasons={reasons} initial={latest_step(delay).reason.id}/>
    <button class="primary"><Icon name={icons.megaphone}/>"Log it"</button>
  </form>
}

// Says where a time would go on the staircase, and asks before it goes below the top or over a day
// up.
view StepPreview(delay: ShownDelay, promised: Int) {
  latest = latest_promise(delay)

  if delay.steps.any(step => step.promised == promised) {
    <p class="muted preview">"That time is already logged. You'll be added to its step."</p>
  } else {
    <p class="muted preview">"{slip_text(promised - latest)} from the latest promise"</p>
    if promised < latest {
      <label>
        <input type="checkbox" name="was_missed"/>"It's an earlier announcement that we missed"
      </label>
    }
    <DateQuestion zone={delay.flight.zone} scheduled={delay.flight.scheduled} promised={promised}/>
  }
}

view DateQuestion(zone: ZoneName, scheduled: Int, promised: Int) {
  if is_far_promise(promised, scheduled) {
    <Confirmation name="is_date_confirmed" key={promised}>
      "It's really promised for {AirportClock(zone).day_text(promised)}"
    </Confirmation>
  }
}
