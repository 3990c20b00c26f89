// What the scenes share: a desk with its people and reasons, and short ways to work at it. Only the
// accounts' helpers are elsewhere, in account.tests and people.tests.
//
// A scene starts at 09:00 UTC on Monday 1 March, which is 03:00 in Chicago. The flights here were
// due out of Chicago at 22:00, on the evening before unless they're from `nights_ago`.
import calls { Edit, Seen }
import tasks
import test_tabs { BrowserTab, css }
import time
import server/scenarios { Reply, TestClient, move_clock, set_disk_fault, wait }
import ../share/airport_time { ClockText, WallTime, ZoneName }
import ../share/airports { AirportCode, FlightNumber }
import ../share/odds { Ending }
import ./account { joined }
import ./announcements { Announcement }
import ./corrections { Deletion }
import ./delays
import ./duplicates { Pair }
import ./entries { FlightEntry, entry_of }
import ./main { play }
import ./model/traveler { TravelerName }
import ./outcomes
import ./people { invited }
import ./reasons
import ./shown { ListedTraveler, ShownDelay, Version }
import ./trail
import ./travelers { Details }

// Sue is a supervisor, and Ann and Bo are agents.
pub data Desk { sue: TestClient, ann: TestClient, bo: TestClient, reason_ids: Map<Text, Text> }

pub fn at_desk(scene: fn(Desk)) { play(() => scene(new_desk())) }

// Starts the scene at another moment, such as "2027-07-01T07:00" in UTC.
pub fn at_desk_on(utc: Str, scene: fn(Desk)) {
  play(() => {
    move_clock(moment(utc) - scene_start())
    scene(new_desk())
  })
}

pub fn scene_start() -> Moment { moment("2027-03-01T09:00") }

fn moment(utc: Str) -> Moment { time.parse("{utc}:00Z") else panic("not a time") }

pub fn new_desk() -> Desk {
  (sue, _) = invited("sue", :supervisor)
  sue.send(Server.reasons.add_usual())
  reason_ids = Map.of(sue.send(Server.reasons.choices()), it => (Text(it.wording.name), it.id))
  Desk { sue, ann: joined("ann"), bo: joined("bo"), reason_ids }
}

// Makes two calls at about once, in many orders. Either may have a head start, and the disk is
// slow, so that one can arrive at any point while the other is being saved.
pub fn race(first: fn() -> Reply, second: fn() -> Reply) -> (Reply, Reply) {
  head_start = each(0, 1, -1, 3, -3, 6, -6, 12, -12)
  set_disk_fault(:slow(5ms))
  simulate(
    only: [],
    () => tasks.all(
      () => {
        wait(1ms * max(-head_start, 0))
        first()
      },
      () => {
        wait(1ms * max(head_start, 0))
        second()
      },
    ),
  )
}

// ## Logging

// A time during the night, which runs from noon to noon.
pub fn at(shown: ClockText, nights_ago: Int = 0) -> WallTime {
  days = (if shown < "12:00" { 1 } else { 0 }) - nights_ago
  WallTime {
    date: time.Date { year: 2027, month: 2, day: 28 }.plus_days(days) else panic("too long ago"),
    time: shown,
  }
}

pub fn entry(number: FlightNumber, nights_ago: Int = 0) -> FlightEntry {
  FlightEntry { number, origin: "ORD", destination: "SFO", scheduled: at("22:00", nights_ago) }
}

pub fn Desk.reason(self, name: Str) -> Text { @reason_ids.get(name) else panic("no such reason") }

pub fn Desk.heard(
  self,
  promised: ClockText,
  reason: Str = "Crew",
  nights_ago: Int = 0,
) -> Announcement {
  Announcement { promised: at(promised, nights_ago), reason_id: @reason(reason) }
}

// Has Ann, or another agent, log each promise as "Log a delay" would. Returns the delay's id.
pub fn Desk.open(
  self,
  flight: FlightEntry,
  promises: [WallTime],
  reason: Str = "Crew",
  agent: TestClient? = none,
  is_date_confirmed: Bool = false,
) -> Text {
  var id = ""
  for promised in promises {
    heard = Announcement { promised, reason_id: @reason(reason) }
    opening = Server.announcements.open(flight, heard, is_date_confirmed: is_date_confirmed)
    id = (agent else @ann).send(opening).delay_id
  }

  id
}

// The short way to `open` a flight whose times are all on one night.
pub fn Desk.delay(
  self,
  number: FlightNumber,
  promises: [ClockText],
  reason: Str = "Crew",
  nights_ago: Int = 0,
  origin: AirportCode = "ORD",
  zone: ZoneName? = none,
  due: ClockText = "22:00",
  agent: TestClient? = none,
) -> Text {
  flight = FlightEntry { ..entry(number), origin, zone, scheduled: at(due, nights_ago) }
  @open(flight, promises.map(it => at(it, nights_ago)), reason, agent)
}

pub fn Desk.departed(
  self,
  number: FlightNumber,
  promises: [ClockText],
  left: ClockText,
  reason: Str = "Crew",
) -> Text {
  id = @delay(number, promises, reason)
  @ann.send(Server.outcomes.record_departure(id, at(left)))
  id
}

pub fn Desk.canceled(self, number: FlightNumber, promises: [ClockText]) -> Text {
  id = @delay(number, promises)
  @ann.send(Server.outcomes.record_cancellation(id))
  id
}

pub fn Desk.shown(self, id: Str) -> ShownDelay { @ann.send(Server.delays.one(id)) }

// Gives each step as in "22:30 Crew ann+bo".
pub fn Desk.steps(self, id: Str) -> List<Text> {
  delay = @shown(id)
  delay.steps.map(
    step => "{delay.flight.time_text(step.promised)} {step.reason.name} {step.heard_by.join("+")}"
  )
}

// ## Corrections and merges

pub fn pair(desk: Desk, kept_id: Str, duplicate_id: Str) -> Seen<Pair> {
  Seen.of(Pair { kept: desk.shown(kept_id), duplicate: desk.shown(duplicate_id) })
}

// Returns the id of UA 482's delay, which LH 9052's has been merged into.
pub fn merged_codeshare(desk: Desk, nights_ago: Int = 0) -> Text {
  id = desk.delay("UA 482", ["22:30"], nights_ago: nights_ago)
  duplicate_id = desk.delay("LH 9052", ["22:30"], nights_ago: nights_ago)
  desk.sue.send(Server.duplicates.merge(pair(desk, id, duplicate_id), :codeshare))
  id
}

// The edit that a flight's form would send, if it was up to date.
pub fn correction(desk: Desk, id: Str, retype: fn(edit FlightEntry)) -> Edit<FlightEntry> {
  was = entry_of(desk.shown(id).flight)
  var now = copy was
  retype(edit now)
  Edit.of(was, now)
}

// Has Bo correct a delay's number and schedule.
pub fn correct(desk: Desk, id: Str, number: FlightNumber, scheduled: WallTime) {
  change = correction(desk, id, it => { (it.number, it.scheduled) = (number, scheduled) })
  _ = desk.bo.send(Server.corrections.correct_flight(id, change))
}

// Has Bo correct a delay's departure airport.
pub fn correct_airport(desk: Desk, id: Str, origin: AirportCode, zone: ZoneName? = none) {
  change = correction(desk, id, it => { (it.origin, it.zone) = (origin, zone) })
  _ = desk.bo.send(Server.corrections.correct_flight(id, change))
}

pub fn deletion(desk: Desk, id: Str) -> Seen<Deletion> {
  travelers = desk.ann.send(Server.travelers.list(id)).map(it => it.version)
  Seen.of(Deletion { delay: desk.shown(id), travelers })
}

// ## Travelers

pub fn named(desk: Desk, delay_id: Str, name: Str) -> ListedTraveler {
  listed = desk.sue.send(Server.travelers.list(delay_id))
  listed.first_where(it => it.name == name) else panic("{name} isn't on that delay")
}

// What a screen that's up to date would send.
pub fn as_it_is(desk: Desk, delay_id: Str, name: Str) -> Seen<Version> {
  Seen.of(named(desk, delay_id, name).version)
}

// The edit that a form which is up to date would send.
pub fn retyped(desk: Desk, delay_id: Str, name: Str, retype: fn(edit Details)) -> Edit<Details> {
  saved = named(desk, delay_id, name)
  flight = desk.sue.send(Server.delays.one(delay_id)).flight
  was = Details {
    name: saved.name,
    note: saved.note,
    deadline: flight.clock().wall_time(saved.deadline),
  }

  var now = copy was
  retype(edit now)
  Edit.of(was, now)
}

pub fn edit_as(who: TestClient, desk: Desk, delay_id: Str, name: Str, retype: fn(edit Details)) {
  change = retyped(desk, delay_id, name, retype)
  _ = who.send(Server.travelers.update(as_it_is(desk, delay_id, name), change))
}

// Gives a traveler's trail from its start, as in "ann added them".
pub fn deeds(desk: Desk, id: Str) -> List<Text> {
  events = desk.sue.send(Server.trail.list(id)) else panic("they've been removed")
  events.reversed().map(it => "{it.agent} {it.deed}")
}

// ## A night's work

// Four of these flights had a second postponement for crew. From that promise, one left 10 minutes
// later, one 45 and one 130, and one was canceled.
pub fn add_history(desk: Desk) {
  _ = desk.departed("AA 1", ["22:30", "23:00"], "23:10")
  _ = desk.departed("AA 2", ["22:20", "22:50", "00:30"], "01:00")
  _ = desk.canceled("AA 3", ["22:30", "23:45"])
  _ = desk.delay("AA 4", ["22:15"], "Weather")
  _ = desk.departed("AA 4", ["23:15"], "00:00")

  // These had only one postponement, or a second for weather.
  _ = desk.departed("DL 1", ["22:30"], "22:35")
  _ = desk.delay("DL 2", ["22:30"])
  _ = desk.departed("DL 2", ["23:00"], "23:00", "Weather")
}

pub fn compared(desk: Desk, id: Str) -> List<(Text, Ending)> {
  found = desk.bo.send(Server.delays.comparisons(id))
  found.sorted_by(it => it.number[..]).map(it => (it.number, it.ending))
}

// The ids of the night's delays.
pub data Night { united: Text, southwest: Text, delta: Text, american: Text }

// It's 03:00, and UA 482 is like four past flights, which left 10, 45 and 130 minutes after their
// promise or were canceled.
pub fn on_the_night(scene: fn(Desk, Night)) {
  at_desk(desk => {
    add_history(desk)
    night = Night {
      united: desk.delay("UA 482", ["22:30", "03:30"]),
      southwest: desk.delay("WN 5", ["04:00"], "Maintenance"),
      delta: desk.delay("DL 9", ["23:30"], "Weather"),
      american: desk.delay("AA 7", ["02:00"], "Weather"),
    }

    everyone: List<(Text, TravelerName, ClockText)> = [
      (night.united, "Max", "04:15"),
      (night.united, "Kim", "03:15"),
      (night.united, "Lee", "04:14"),
      (night.southwest, "Una", "04:05"),
      (night.delta, "Roy", "06:00"),
      (night.american, "Sam", "02:29"),
      (night.american, "Tia", "02:30"),
    ]
    for (id, name, deadline) in everyone {
      desk.ann.send(Server.travelers.add(id, name, "", at(deadline)))
    }

    desk.ann.send(Server.outcomes.record_cancellation(night.delta))
    desk.ann.send(Server.outcomes.record_departure(night.american, at("02:30")))
    scene(desk, night)
  })
}

// ## Through the page

pub fn screen_of(who: TestClient, id: Str) -> BrowserTab { who.open_tab("/delays/{id}") }

pub const crew_option = "Crew (Missing, late or out of hours)"

// Opens "Log a delay" from the board, and fills it in without saving.
pub fn type_new_delay(
  tab: BrowserTab,
  number: Str,
  scheduled: Str,
  promised: Str,
  from: Str = "ord",
  to: Str = "sfo",
) {
  tab.click("Log a delay")
  typing = [
    ("Flight", number), ("From", from), ("To", to), ("Scheduled for", scheduled),
    ("Postponed to", promised), ("Stated reason", crew_option),
  ]
  for (field, text) in typing { tab.type(field, text) }
}

// The names under Stranded, At risk and Watching, as in "Sam Roy | Kim | Una".
pub fn groups(tab: BrowserTab) -> Text {
  ["stranded", "at_risk", "watching"].map(it => tab.texts(css(".{it} .name")).join(" ")).join(" | ")
}

pub fn handler_on(tab: BrowserTab, name: Str) -> Text {
  tab.texts(css("tr .handler"))[
    tab.texts(css("tr .name")).find_where(it => it == name) else panic("not listed")
  ]
}

// Picks an item from a traveler's menu.
pub fn pick(tab: BrowserTab, name: Str, item: Str) {
  tab.click("More for {name}")
  tab.click(item)
}

// The zone that "Log a delay" fills in for an airport.
pub fn suggested(who: TestClient, airport: Str) -> Text {
  tab = who.open_tab("/")
  tab.click("Log a delay")
  tab.type("From", airport)
  zone = tab.value("{airport}'s time zone")
  tab.click("Close")
  zone
}
