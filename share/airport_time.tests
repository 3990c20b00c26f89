fn wall(date: Str, shown: ClockText, which: Showing? = none) -> WallTime {
  WallTime { date: time.Date.parse(date) else panic("not a date"), time: shown, which }
}

fn chicago_minutes(from: WallTime, to: WallTime) -> Int? {
  clock = AirportClock("America/Chicago")
  (try clock.minute_at(to)) - (try clock.minute_at(from))
}

test "a time is read however agents write it" {
  expect parse_clock(each("23:15", "2315", "11:15 pm", "1115P", " 23:15 "))
    == time.TimeOfDay.of(23, 15, 0)
  expect parse_clock(each("0:05", "005", "0005", "12:05am", "1205A")) == time.TimeOfDay.of(0, 5, 0)
  expect parse_clock("12:30p") == time.TimeOfDay.of(12, 30, 0)
}

test "what could be a slip of the finger isn't read as a time" {
  expect parse_clock(
    each("", "23", "24:00", "23:60", "23:1", "2:315", "13:00p", "0:30a", "-115", ":15")
  ) is none
}

test "a delay has its true length across midnight and a change of the clocks" {
  expect chicago_minutes(wall("2027-02-28", "23:40"), wall("2027-03-01", "00:25")) == 45
  expect chicago_minutes(wall("2027-03-14", "01:45"), wall("2027-03-14", "03:15")) == 30
  expect chicago_minutes(wall("2027-03-14", "01:45"), wall("2027-03-14", "02:15")) is none
  expect chicago_minutes(wall("2027-11-07", "01:45", :first), wall("2027-11-07", "01:15", :second))
    == 30
}

test "every minute of the night when the clocks go back reads back as itself" {
  clock = AirportClock("America/Chicago")
  midnight = clock.minute_at(wall("2027-11-07", "00:00")) else panic("midnight isn't skipped")
  for minute in midnight..midnight + 4 * hour {
    expect clock.minute_at(clock.wall_time(minute)) == minute
    expect clock.shows_twice(clock.wall_time(minute)) == (hour <= minute - midnight < 3 * hour)
  }
}

// The clocks differ most as they change, so this tries the hours around each zone's changes.
test "a time that's put on another clock shows the same date and time, unless that clock skips it" (
  first: u16,
  second: u16,
  days: u16,
  offset: i8,
) {
  names = tzdata.names()
  (from, to): (ZoneName, ZoneName) = (names[first % names.size], names[second % names.size])
  (old_clock, new_clock) = (AirportClock(from), AirportClock(to))
  start = moment_of((11_000 + days % 15_000) * day)  // from the year 2000 to 2041
  for clock in [copy old_clock, copy new_clock] {
    change = minute_of(clock.rules.next_change(start) else start)
    for hours in -26..=26 {
      minute: Minute = change + hours * hour + offset
      reading = old_clock.rules.to_local(moment_of(minute))
      match same_reading(minute, from, to) {
        some(moved) => { expect new_clock.rules.to_local(moment_of(moved)) == reading }
        none => { expect new_clock.rules.to_moment(reading) is :skipped(_, _) }
      }
    }
  }
}

test "a date and a time alone give an instant only if no other shows the same" (
  pick: u16,
  days: u16,
  offset: i8,
) {
  names = tzdata.names()
  clock = AirportClock(names[pick % names.size])
  start = moment_of((11_000 + days % 15_000) * day)
  change = minute_of(clock.rules.next_change(start) else start)
  minutes = List.filled_by(41, i => change + (i - 20) * 30 + offset)
  readings = minutes.map(it => WallTime { date: clock.date(it), time: clock.bare_text(it) })
  for i in 10..=30 {
    is_alone = readings.count(it => it == readings[i]) == 1
    expect clock.minute_at(readings[i]) == if is_alone { minutes[i] } else { none }
  }
}

test "a time just after midnight falls on the next day" {
  clock = AirportClock("America/Chicago")
  evening = clock.minute_at(wall("2027-02-28", "22:00")) else panic("that isn't skipped")
  (typed, date) = each(("22:00", "2027-02-28"), ("23:59", "2027-02-28"), ("00:10", "2027-03-01"))
  expect "{clock.next_date_showing(parse_clock(typed) else panic("not a time"), evening)}" == date
}

test "a place is found by the start of any of its words" {
  expect zones_matching(each("york", "new york", "New_Y", " YORK ", "America/New_York"))
    == ["America/New_York"]
  expect zones_matching("são p") == ["America/Sao_Paulo"]
  expect zones_matching("prince") == ["America/Lower_Princes", "America/Port-au-Prince"]
  expect zones_matching(each("EST", "MST", "UTC", "gmt", "etc", "ork")) == []
}

expect [0, 59, 60, 125].map(span_text) == ["0 min", "59 min", "1 h", "2 h 05"]
expect [-5, 0, 90].map(slip_text) == ["−5 min", "+0 min", "+1 h 30"]

test "any number of minutes is put in words that add up to it" (minutes: Int) {
  words = slip_text(minutes).replace("−", "").replace("+", "").split(' ').list()
  numbers = words.filter_map(word => word.to_int()).map(number => i128(number))
  total = if words[1] == "min" { numbers[0] } else { numbers[0] * 60 + (numbers.get(1) else 0) }
  expect total * (if slip_text(minutes).starts_with("−") { -1 } else { 1 }) == minutes
}
