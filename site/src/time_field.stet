// A time and its date. An agent on the phone types only the time, and the date fills itself in
// unless they change it.
import time
import ../../share/airport_time { AirportClock, ClockText, WallTime, ZoneName, hour, parse_clock }
import ../../src/shown { ShownDelay }

// How to choose the date. It's that of a `known` minute that has the typed time, and otherwise the
// first that puts it at or after the minute `from`.
pub data DateGuess { zone: ZoneName, from: Int, known: List<Int> = [] }

// Without `known`, an evening's announcement that's logged again in the morning would be put on the
// next evening, and make a second step.
pub fn DateGuess.during(delay: ShownDelay) -> DateGuess {
  known = delay.steps.map(step => Int(step.promised))
  latest = known.last() else delay.flight.scheduled
  DateGuess { zone: delay.flight.zone, from: latest - 6 * hour, known }
}

pub data TimeEntry { typed: Text = "", picked_date: time.Date? = none, is_repeat: Bool = false }

pub fn TimeEntry.date(self, guess: DateGuess) -> time.Date? {
  if @picked_date is some(picked) { return picked }
  (clock, shown) = (AirportClock(guess.zone), try parse_clock(@typed))
  same = guess.known.last_where(minute => parse_clock(clock.time_text(minute)) == shown)
  if same is some(minute) { clock.date(minute) } else { clock.next_date_showing(shown, guess.from) }
}

fn TimeEntry.wall_time(self, guess: DateGuess) -> WallTime? {
  WallTime { date: try @date(guess), time: try ClockText.of(@typed), is_repeat: @is_repeat }
}

pub fn TimeEntry.minute(self, guess: DateGuess) -> Int? {
  AirportClock(guess.zone).minute_at(try @wall_time(guess))
}

// A form reads this as the WallTime called `name`.
pub view TimeField(label: Str, name: HtmlName, guess: DateGuess, edit entry: TimeEntry, ...input) {
  live is_ambiguous =
    @entry.wall_time(guess) is some(wall) and AirportClock(guess.zone).shows_twice(wall)

  <fieldset class="time-field" name="{name}.time">
    <label>
      {label}
      <input
        class="clock"
        name="{name}.time"
        value={edit @entry.typed}
        placeholder="hh:mm"
        required
        autocomplete="off"
        ...
      />
    </label>
    <label>
      "Date"
      <input
        type="date"
        name="{name}.date"
        aria-label="{label}, date"
        value={@entry.date(guess)}
        on.input={@entry.picked_date = value}
      />
    </label>
    if @is_ambiguous {
      <label>
        <input type="checkbox" name="{name}.is_repeat" checked={edit @entry.is_repeat}/>
        "After the clocks go back"
      </label>
    }
  </fieldset>
}
