// The fields for a time and its date. They fill in what a TimeGuess suggests, unless the agent has
// said otherwise.
import editing { Draft }
import time
import ../../share/airport_time { AirportClock, ClockText, Showing, WallTime, ZoneName }
import ./layout { Field }
import ./time_guess { TimeGuess }

pub data TimeEntry { typed: Text = "", picked_date: time.Date? = none, answer: Showing? = none }

pub fn TimeEntry.date(self, guess: TimeGuess) -> time.Date? {
  @picked_date else guess.date_for(@typed)
}

fn TimeEntry.wall_time(self, guess: TimeGuess) -> WallTime? {
  wall = WallTime { date: try @date(guess), time: try ClockText.of(@typed) }
  WallTime { ..wall, which: @answer else guess.hour_for(wall) }
}

pub fn TimeEntry.minute(self, guess: TimeGuess) -> Int? {
  AirportClock(guess.zone).minute_at(try @wall_time(guess))
}

// This doesn't wait for an answer about the hour.
pub fn TimeEntry.earliest_minute(self, guess: TimeGuess) -> Int? {
  TimeEntry { ..self, answer: :first }.minute(guess)
}

// A form reads this as the WallTime called `name`.
pub view TimeField(label: Str, name: HtmlName, guess: TimeGuess, edit entry: TimeEntry, ...input) {
  <fieldset class="time-field" name="{name}.time">
    <label>
      {label}
      <input
        class="clock"
        name="{name}.time"
        value={edit @entry.typed}
        // Stet doesn't bring typing back after a reload if its handler has written to a record.
        on.input={if @entry.answer is not none { @entry.answer = none }}
        placeholder="hh:mm"
        required
        autocomplete="off"
        ...
      />
    </label>
    <label>
      "Date"
      <input
        type="date"
        name="{name}.date"
        aria-label="{label}, date"
        value={@entry.date(guess)}
        on.input={(@entry.picked_date, @entry.answer) = (value, none)}
      />
    </label>
    if @entry.wall_time(guess) is some(wall) {
      <HourQuestion zone={guess.zone} wall={wall} name="{name}.which">
        view radio(which) {
          <input
            type="radio"
            name="{name}.which"
            value={which.name}
            checked={wall.which == which}
            on.change={@entry.answer = which}
          />
        }
      </HourQuestion>
    }
  </fieldset>
}

// The same for a form that edits a saved time, which stays as it is until it's retyped. A date that
// the agent has typed stays too, but the hour is guessed or asked about afresh.
pub view SavedTimeField(label: Str, guess: TimeGuess, edit wall: Draft<WallTime>) {
  var is_date_typed = false

  fn follow_typing() {
    if not @is_date_typed and guess.date_for(@wall.time.text()) is some(date) {
      @wall.date.set(date)
    }

    @wall.which.set(if @wall.value() is some(typed) { guess.hour_for(typed) } else { none })
  }

  <div class="time-field">
    <Field label={label} class="clock" value={edit @wall.time} on.input={follow_typing()} required/>
    <Field
      label="Date"
      aria-label="{label}, date"
      type="date"
      value={edit @wall.date}
      on.input={
        @is_date_typed = true
        follow_typing()
      }
      required
    />
    if @wall.value() is some(typed) {
      <HourQuestion zone={guess.zone} wall={typed} form-part={edit @wall.which}>
        view radio(which) {
          <input type="radio" value={which.name} checked={edit @wall.which}/>
        }
      </HourQuestion>
    }
  </div>
}

// Asks which is meant, if the clock shows this time twice.
view HourQuestion(zone: ZoneName, wall: WallTime, radio: view(Showing), ...fieldset) {
  clock = AirportClock(zone)
  if not clock.shows_twice(wall) { return }

  <fieldset ...>
    <legend>"The clocks go back that night. Which is it?"</legend>
    for which in Showing.all {
      minute = clock.minute_at(WallTime { ..wall, which }) else continue
      <label>radio(which) "The {which.name}, {clock.time_text(minute)}"</label>
    }
  </fieldset>
}
