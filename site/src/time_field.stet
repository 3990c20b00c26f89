// A time and its date. An agent on the phone types only the time, and the date fills itself in
// unless they change it.
import editing { Draft }
import time
import ../../share/airport_time {
  AirportClock, ClockText, Minute, Showing, WallTime, ZoneName, hour, parse_clock,
}
import ../../src/shown { ShownDelay }
import ./latest { latest_promise }
import ./layout { Field }

// How to choose the date. It's that of a `known` minute that has the typed time, and otherwise the
// first that puts it at or after the minute `from`. A time that the clock shows twice starts on one
// of the `steps` that reads the same, and otherwise has to be asked about.
pub data DateGuess { zone: ZoneName, from: Int, known: List<Int> = [], steps: List<Int> = [] }

// `namesakes` are the live delays with this flight's number and airport. However late one of them
// is, it's the flight that's meant for as long as it's still expected to leave.
pub fn DateGuess.for_schedule(zone: ZoneName, namesakes: [ShownDelay], now: Int) -> DateGuess {
  expected = namesakes.filter(it => latest_promise(it) >= now - 2 * hour)
  schedules = expected.map(it => Int(it.flight.scheduled)).filter(it => it < now + 12 * hour)
  DateGuess { zone, from: now - 12 * hour, known: schedules.sorted() }
}

// A departure is near the latest promise, whatever was promised before.
pub fn DateGuess.for_departure(delay: ShownDelay) -> DateGuess {
  DateGuess { zone: delay.flight.zone, from: latest_promise(delay) - 6 * hour }
}

// Without `known`, an evening's announcement that's logged again in the morning would be put on the
// next evening, and make a second step. It leaves out the steps that are long past and far below
// the top, since a flight that's held for a day comes round to their times again.
pub fn DateGuess.for_promise(delay: ShownDelay, now: Int) -> DateGuess {
  oldest = min(now - 12 * hour, latest_promise(delay) - 18 * hour)
  steps = delay.steps.map(step => Int(step.promised))
  DateGuess { ..DateGuess.for_departure(delay), known: steps.filter(it => it >= oldest), steps }
}

// An agent who opens a flight that's already logged may be hours behind their colleague, so a time
// from earlier in the night stays there.
pub fn DateGuess.for_joining(delay: ShownDelay, now: Int) -> DateGuess {
  usual = DateGuess.for_promise(delay, now)
  from = max(delay.flight.scheduled - 2 * hour, min(usual.from, now - 12 * hour))
  DateGuess { ..usual, from }
}

// A deadline doesn't follow the promises. If it did, one that they have overtaken would be put on
// the next day, and the traveler would seem to have hours to spare.
pub fn DateGuess.for_deadline(delay: ShownDelay, now: Int) -> DateGuess {
  DateGuess { zone: delay.flight.zone, from: max(now, delay.flight.scheduled) - 6 * hour }
}

pub data TimeEntry { typed: Text = "", picked_date: time.Date? = none, answer: Showing? = none }

pub fn TimeEntry.date(self, guess: DateGuess) -> time.Date? {
  if @picked_date is some(picked) { return picked }
  (clock, shown) = (AirportClock(guess.zone), try parse_clock(@typed))
  same = guess.known.last_where(minute => parse_clock(clock.time_text(minute)) == shown)
  if same is some(minute) { clock.date(minute) } else { clock.next_date_showing(shown, guess.from) }
}

fn TimeEntry.wall_time(self, guess: DateGuess) -> WallTime? {
  wall = WallTime { date: try @date(guess), time: try ClockText.of(@typed) }
  WallTime { ..wall, which: @answer else AirportClock(guess.zone).which_among(wall, guess.steps) }
}

pub fn TimeEntry.minute(self, guess: DateGuess) -> Int? {
  AirportClock(guess.zone).minute_at(try @wall_time(guess))
}

// A form reads this as the WallTime called `name`.
pub view TimeField(label: Str, name: HtmlName, guess: DateGuess, edit entry: TimeEntry, ...input) {
  <fieldset class="time-field" name="{name}.time">
    <label>
      {label}
      <input
        class="clock"
        name="{name}.time"
        value={edit @entry.typed}
        // Stet doesn't bring typing back after a reload if its handler has written to a record.
        on.input={if @entry.answer is not none { @entry.answer = none }}
        placeholder="hh:mm"
        required
        autocomplete="off"
        ...
      />
    </label>
    <label>
      "Date"
      <input
        type="date"
        name="{name}.date"
        aria-label="{label}, date"
        value={@entry.date(guess)}
        on.input={(@entry.picked_date, @entry.answer) = (value, none)}
      />
    </label>
    if @entry.wall_time(guess) is some(wall) {
      <HourQuestion zone={guess.zone} wall={wall} name="{name}.which">
        view radio(which) {
          <input
            type="radio"
            name="{name}.which"
            value={which.name}
            checked={wall.which == which}
            on.change={@entry.answer = which}
          />
        }
      </HourQuestion>
    }
  </fieldset>
}

// Typing a time moves the date to keep it `near` the saved one, as from 00:10 back to 23:50. A date
// that the agent has typed stays. A retyped time that the clock shows twice is asked about afresh,
// unless it reads as one of the `steps`.
pub view SavedTimeField(
  label: Str,
  zone: ZoneName,
  near: Int,
  edit wall: Draft<WallTime>,
  steps: List<Int> = [],
) {
  var is_date_typed = false

  fn follow_typing() {
    clock = AirportClock(zone)
    if not @is_date_typed and parse_clock(@wall.time.text()) is some(shown) {
      @wall.date.set(clock.next_date_showing(shown, near - 12 * hour))
    }

    @wall.which.set(
      if @wall.value() is some(typed) { clock.which_among(typed, steps) } else { none }
    )
  }

  <div class="time-field">
    <Field label={label} class="clock" value={edit @wall.time} on.input={follow_typing()} required/>
    <Field
      label="Date"
      aria-label="{label}, date"
      type="date"
      value={edit @wall.date}
      on.input={
        @is_date_typed = true
        follow_typing()
      }
      required
    />
    if @wall.value() is some(typed) {
      <HourQuestion zone={zone} wall={typed} form-part={edit @wall.which}>
        view radio(which) {
          <input type="radio" value={which.name} checked={edit @wall.which}/>
        }
      </HourQuestion>
    }
  </div>
}

// Asks which is meant, if the clock shows this time twice.
view HourQuestion(zone: ZoneName, wall: WallTime, radio: view(Showing), ...fieldset) {
  clock = AirportClock(zone)
  if not clock.shows_twice(wall) { return }

  <fieldset ...>
    <legend>"The clocks go back that night. Which is it?"</legend>
    for which in Showing.all {
      minute = clock.minute_at(WallTime { ..wall, which }) else continue
      <label>radio(which) "The {which.name}, {clock.exact_text(minute)}"</label>
    }
  </fieldset>
}
