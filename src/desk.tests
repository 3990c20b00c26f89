// What the scenes share: a desk with its people and reasons, and short ways to log flights.
//
// A scene starts at 09:00 UTC on Monday 1 March, which is 03:00 in Chicago. The flights here were
// due out of Chicago at 22:00, on the evening before unless they're from `nights_ago`.
import tasks
import time
import server/scenarios { Reply, TestClient, set_disk_fault, wait }
import ../share/airport_time { ClockText, WallTime }
import ../share/airports { FlightNumber }
import ./account { joined }
import ./announcements { Announcement, FlightEntry }
import ./delays
import ./main { play }
import ./outcomes
import ./people { invited }
import ./reasons
import ./shown { ShownDelay }

// Sue is a supervisor, and Ann and Bo are agents.
pub data Desk { sue: TestClient, ann: TestClient, bo: TestClient, reason_ids: Map<Text, Text> }

pub fn at_desk(scene: fn(Desk)) { play(() => scene(new_desk())) }

pub fn new_desk() -> Desk {
  (sue, _) = invited("sue", :supervisor)
  sue.send(Server.reasons.add_usual())
  reason_ids = Map.of(sue.send(Server.reasons.choices()), it => (Text(it.wording.name), it.id))
  Desk { sue, ann: joined("ann"), bo: joined("bo"), reason_ids }
}

// Makes two calls at about once, in many orders. Either may have a head start, and the disk is
// slow, so that one can arrive at any point while the other is being saved.
pub fn race(first: fn() -> Reply, second: fn() -> Reply) -> (Reply, Reply) {
  head_start = each(0, 1, -1, 3, -3, 6, -6, 12, -12)
  set_disk_fault(:slow(5ms))
  simulate(
    only: [],
    () => tasks.all(
      () => {
        wait(1ms * max(-head_start, 0))
        first()
      },
      () => {
        wait(1ms * max(head_start, 0))
        second()
      },
    ),
  )
}

// A time during the night, which runs from noon to noon.
pub fn at(shown: ClockText, nights_ago: Int = 0) -> WallTime {
  days = (if shown < "12:00" { 1 } else { 0 }) - nights_ago
  WallTime {
    date: time.Date { year: 2027, month: 2, day: 28 }.plus_days(days) else panic("too long ago"),
    time: shown,
  }
}

pub fn entry(number: FlightNumber, nights_ago: Int = 0) -> FlightEntry {
  FlightEntry { number, origin: "ORD", destination: "SFO", scheduled: at("22:00", nights_ago) }
}

pub fn Desk.reason(self, name: Str) -> Text { @reason_ids.get(name) else panic("no such reason") }

pub fn Desk.heard(
  self,
  promised: ClockText,
  reason: Str = "Crew",
  nights_ago: Int = 0,
) -> Announcement {
  Announcement { promised: at(promised, nights_ago), reason_id: @reason(reason) }
}

// Has Ann log a flight's promises, and returns its delay's id.
pub fn Desk.delay(
  self,
  number: FlightNumber,
  promises: [ClockText],
  reason: Str = "Crew",
  nights_ago: Int = 0,
) -> Text {
  var id = ""
  for promised in promises {
    heard = @heard(promised, reason, nights_ago)
    id = @ann.send(Server.announcements.open(entry(number, nights_ago), heard)).delay_id
  }

  id
}

pub fn Desk.departed(
  self,
  number: FlightNumber,
  promises: [ClockText],
  left: ClockText,
  reason: Str = "Crew",
) -> Text {
  id = @delay(number, promises, reason)
  @ann.send(Server.outcomes.record_departure(id, at(left)))
  id
}

pub fn Desk.canceled(self, number: FlightNumber, promises: [ClockText]) -> Text {
  id = @delay(number, promises)
  @ann.send(Server.outcomes.record_cancellation(id))
  id
}

pub fn Desk.shown(self, id: Str) -> ShownDelay { @ann.send(Server.delays.one(id)) }

// Gives each step as in "22:30 Crew ann+bo".
pub fn Desk.steps(self, id: Str) -> List<Text> {
  delay = @shown(id)
  delay.steps.map(
    step => "{delay.flight.time_text(step.promised)} {step.reason.name} {step.heard_by.join("+")}"
  )
}
