// Airlines announce times by the departure airport's clock, so that's how agents type and read
// them, wherever they sit. They're saved as instants, so that a delay across midnight or a change
// of the clocks has its true length.
import text_search
import time
import tzdata
import zone

// An instant, in whole minutes since 1970 began in UTC. The range covers every `time.Date`.
pub type Minute = Int where -(1 << 33) <= it <= 1 << 33

pub const hour = 60
pub const day = 24 * hour

pub fn minute_of(moment: Moment) -> Minute { moment.seconds().floor_div(60) }

fn moment_of(minute: Int) -> Moment { Moment.from_seconds(minute * 60) }

// Reads a time as agents write it: 23:15, 2315, 11:15 pm or a reservation system's 1115P.
pub fn parse_clock(typed: Str) -> time.TimeOfDay? {
  text = typed.lower_ascii().replace(" ", "")
  if (text.strip_suffix("am") else text.strip_suffix("a")) is some(digits) {
    return parse_twelve_hour(digits, 0)
  }

  if (text.strip_suffix("pm") else text.strip_suffix("p")) is some(digits) {
    return parse_twelve_hour(digits, 12)
  }

  parse_digits(text)
}

fn parse_twelve_hour(digits: Str, first_hour: Int) -> time.TimeOfDay? {
  read = try parse_digits(digits)
  if not (1 <= read.hour <= 12) { return none }
  time.TimeOfDay.of(first_hour + read.hour % 12, read.minute, 0)
}

fn parse_digits(text: Str) -> time.TimeOfDay? {
  (hours, minutes) = text.cut(':')
  if minutes is some(pair) and pair.size != 2 { return none }
  digits = "{hours}{minutes else ""}"
  if not (3 <= digits.size <= 4) { return none }
  number = try digits.parse_digits(10)
  time.TimeOfDay.of(number / 100, number % 100, 0)
}

pub type ClockText = Text
  where parse_clock(it) is not none, "Enter a time such as 23:15, 2315 or 11:15p."

// On the night when the clocks go back, they show the same hour twice.
pub type Showing = first | second

// What an airport's clock and calendar show. `which` is only needed if they show it twice.
pub data WallTime { date: time.Date, time: ClockText, which: Showing? = none }

// A saved time as it's carried to another clock. Nobody is asked about that, so it's the first
// there unless it was the second.
pub fn WallTime.carried_over(self) -> WallTime { WallTime { ..self, which: @which else :first } }

pub type ZoneName = Text
  where tzdata.load(it) is not none, "Choose a city's time zone, such as America/Chicago."

// A zone such as EST or Etc/GMT+5 doesn't follow any place's changes of the clocks. This isn't part
// of ZoneName, since a delay that was saved with one has to open.
pub fn names_a_place(name: Str) -> Bool { name.has('/') and not name.starts_with("Etc/") }

// The places with a word that begins with what was typed.
pub fn zones_matching(typed: Str) -> List<Text> {
  start = " {spaced(typed).trim()}"
  tzdata.names()
    .filter(name => names_a_place(name) and text_search.contains(" {spaced(name)}", start))
}

fn spaced(name: Str) -> Text { name.replace("/", " ").replace("_", " ").replace("-", " ") }

pub type AirportClock { rules: zone.Zone }

pub fn AirportClock.new(name: ZoneName) -> AirportClock {
  AirportClock { rules: tzdata.load(name) else panic("a ZoneName is in the database") }
}

// Returns none for a time that the clocks skip, and for one that they show twice if it doesn't say
// which.
pub fn AirportClock.minute_at(self, wall: WallTime) -> Minute? {
  match @rules.to_moment(zone.LocalTime { date: wall.date, time: try parse_clock(wall.time) }) {
    :unique(moment) => minute_of(moment)
    :ambiguous(first, second) => minute_of(if (try wall.which) is :first { first } else { second })
    :skipped(_, _) => none
  }
}

// A time that doesn't say which is only read if the answer would make no difference.
pub proof fn never_guesses(clock: AirportClock, wall: WallTime, which: Showing) {
  claim if wall.which is none and clock.minute_at(wall) is some(minute) {
    clock.minute_at(WallTime { ..wall, which }) == minute
  }
}

pub fn AirportClock.wall_time(self, minute: Int) -> WallTime {
  wall = WallTime { date: @date(minute), time: @bare_text(minute) }
  WallTime { ..wall, which: @which_among(wall, [minute]) }
}

// If the clock shows this time twice, which of the two is one of `minutes`, or the later if both
// are.
pub fn AirportClock.which_among(self, wall: WallTime, minutes: [Int]) -> Showing? {
  if not @shows_twice(wall) { return none }
  Showing.all.last_where(
    which => @minute_at(WallTime { ..wall, which }) is some(minute) and minutes.has(minute)
  )
}

// The instant at which the clock in `to` shows what the one in `from` does at this minute. It's
// none if the clocks skip that time there.
pub fn same_reading(minute: Minute, from: ZoneName, to: ZoneName) -> Minute? {
  if from == to { return minute }
  AirportClock(to).minute_at(AirportClock(from).wall_time(minute).carried_over())
}

pub fn AirportClock.shows_twice(self, wall: WallTime) -> Bool {
  @minute_at(WallTime { ..wall, which: :first }) != @minute_at(WallTime { ..wall, which: :second })
}

// The date on which the clock next shows this time, from the minute `from` on.
pub fn AirportClock.next_date_showing(self, shown: time.TimeOfDay, from: Int) -> time.Date {
  start = @rules.to_local(moment_of(from))
  if shown < start.time { start.date.plus_days(1) else start.date } else { start.date }
}

pub fn AirportClock.date(self, minute: Int) -> time.Date { @rules.to_local(moment_of(minute)).date }

// As in 01:20, which doesn't say which is meant if the clock shows it twice.
pub fn AirportClock.bare_text(self, minute: Int) -> Text {
  @rules.format("%H:%M", moment_of(minute))
}

// As in 23:15, or 01:20 CST for a time that the clock shows twice.
pub fn AirportClock.time_text(self, minute: Int) -> Text {
  wall = @wall_time(minute)
  if wall.which is none { wall.time } else { @zoned_text(minute) }
}

// As in 23:15 CST, for where no airport's clock is taken for granted.
pub fn AirportClock.zoned_text(self, minute: Int) -> Text {
  "{@bare_text(minute)} {@zone_text(minute)}"
}

// As in Mon 1 Mar.
pub fn AirportClock.day_text(self, minute: Int) -> Text {
  @rules.format("%a %-d %b", moment_of(minute))
}

// As in CST.
pub fn AirportClock.zone_text(self, minute: Int) -> Text { @rules.format("%Z", moment_of(minute)) }

// As in 45 min, 2 h or 2 h 05, with no sign.
pub fn span_text(minutes: Int) -> Text {
  (hours, rest) = ((minutes / hour).abs(), (minutes % hour).abs())
  if hours == 0 { return "{rest} min" }
  if rest == 0 { return "{hours} h" }
  "{hours} h {rest.zero_pad(2)}"
}

// As in +45 min or −5 min.
pub fn slip_text(minutes: Int) -> Text {
  if minutes < 0 { "−{span_text(minutes)}" } else { "+{span_text(minutes)}" }
}
