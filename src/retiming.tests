import calls { Edit }
import test_tabs { BrowserTab, css }
import time
import server/scenarios { StoredRow, anonymous, stored_rows, wait }
import ../share/airport_time { ClockText, Showing, WallTime }
import ../share/airports { AirportCode }
import ./corrections
import ./desk {
  Desk, Night, as_it_is, at, at_desk, correct_airport, correction, deeds, deletion, entry, groups,
  named, on_the_night, pair, pick, race, screen_of,
}
import ./duplicates
import ./entries { FlightEntry }
import ./handling
import ./outcomes
import ./settling
import ./announcements

// The dates and times that a delay's schedule, promises and deadlines show.
fn readings(desk: Desk, id: Str) -> List<Text> {
  delay = desk.shown(id)
  deadlines = desk.ann.send(Server.travelers.list(id)).map(it => it.deadline)
  minutes = [delay.flight.scheduled] + delay.steps.map(it => it.promised) + deadlines
  minutes.map(it => "{delay.flight.clock().date(it)} {delay.flight.clock().bare_text(it)}")
}

fn all_rows() -> List<StoredRow> {
  stored_rows("delays") + stored_rows("travelers") + stored_rows("history")
}

test "the times keep their readings at another airport, and no other delay changes" with scenarios {
  on_the_night((desk, night) => {
    (id, others) = (night.united, [night.southwest, night.delta, night.american])
    (before, lee) = (readings(desk, id), named(desk, id, "Lee"))
    rest = others.map(it => (desk.shown(it), desk.ann.send(Server.travelers.list(it))))
    moves: List<(AirportCode, Int)> = [("mdw", 0), ("JFK", -60), ("DEL", -690), ("HNL", 240)]
    (origin, shift) = moves[each(0..moves.size)]
    correct_airport(desk, id, origin)
    expect readings(desk, id) == before
    expect desk.steps(id) == ["22:30 Crew ann", "03:30⁺¹ Crew ann"]
    expect named(desk, id, "Lee").deadline == lee.deadline + shift
    expect deeds(desk, lee.id).size == if shift == 0 { 1 } else { 2 }
    expect others.map(it => (desk.shown(it), desk.ann.send(Server.travelers.list(it)))) == rest
  })
}

test "a traveler who's settled or someone else's follows the clock too, and their trail says so"
    with scenarios {
  on_the_night((desk, night) => {
    id = night.united
    desk.ann.send(Server.handling.take_charge(as_it_is(desk, id, "Lee")))
    _ = desk.ann.send(Server.settling.settle(as_it_is(desk, id, "Max"), :not_traveling))
    (before, stale) = (desk.ann.send(Server.travelers.list(id)), as_it_is(desk, id, "Kim"))
    correct_airport(desk, id, "JFK")
    expect desk.ann.send(Server.travelers.list(id))
        .map(it => (it.handler, it.settlement, it.deadline + 60))
      == before.map(it => (it.handler, it.settlement, Int(it.deadline)))
    expect deeds(desk, before[1].id).last()
      == "bo corrected the flight's clock, and with it the deadline, which was 04:14 CST on Mon 1 Mar"
    expect desk.ann.send(Server.settling.settle(stale, :not_traveling)) fails e
      and e.message.contains("Kim has changed since you looked")
  })
}

test "a merged delay takes all its numbers and links to the new airport, if they're free there"
    with scenarios {
  at_desk(desk => {
    (id, codeshare) = (desk.delay("UA 482", ["22:30"]), desk.delay("LH 9052", ["22:45"]))
    desk.sue.send(Server.duplicates.merge(pair(desk, id, codeshare), :codeshare))
    open_at = FlightEntry { ..entry(each("UA 482", "LH 9052")), origin: "MDW" }
    _ = desk.ann.send(Server.announcements.open(open_at, desk.heard("22:30")))
    before = all_rows()
    expect correct_airport(desk, id, "MDW") fails e and e.message.contains("already has a delay")
    expect all_rows() == before

    correct_airport(desk, codeshare, "JFK")
    at_jfk = FlightEntry { ..open_at, origin: "JFK" }
    expect desk.ann.send(Server.announcements.open(at_jfk, desk.heard("22:45"))).delay_id == id
    expect desk.shown(codeshare).flight.route() == "JFK → SFO" and desk.steps(id).size == 2
    expect desk.delay(open_at.number, ["22:30"]) != id
  })
}

test "a visitor can't correct an airport" with scenarios {
  at_desk(desk => {
    id = desk.delay("WN 5", ["04:00"])
    change = correction(desk, id, it => { it.origin = "MDW" })
    expect anonymous().post_call(Server.corrections.correct_flight(id, change)).status() == 401
    expect desk.shown(id).flight.origin == "ORD"
  })
}

test "a promise or a traveler that's saved as the airport is corrected keeps its reading"
    with scenarios {
  set_time_limit(5m)
  at_desk(desk => {
    id = desk.delay("UA 482", ["22:30"])
    change = correction(desk, id, it => { it.origin = "JFK" })
    is_promise = each(true, false)
    (corrected, added) = race(
      () => desk.bo.post_call(Server.corrections.correct_flight(id, change)),
      () => if is_promise {
        desk.ann.post_call(Server.announcements.log(id, desk.heard("23:30")))
      } else {
        desk.ann.post_call(Server.travelers.add(id, "Kim", "", at("23:30")))
      },
    )

    expect corrected.status() == 200 and added.status() == 200
    expect readings(desk, id) == ["2027-02-28 22:00", "2027-02-28 22:30", "2027-02-28 23:30"]
  })
}

// ## When the clocks change
// In 2026, Chicago's went forward on 8 March and back on 1 November. Phoenix's never change.

fn on(date: Str, shown: ClockText, which: Showing? = none) -> WallTime {
  WallTime { date: time.Date.parse(date) else panic("not a date"), time: shown, which }
}

fn leaving(origin: AirportCode, scheduled: WallTime) -> FlightEntry {
  FlightEntry { ..entry("UA 482"), origin, scheduled }
}

test "each time moves by its own amount if only one of the clocks changes that night"
    with scenarios {
  at_desk(desk => {
    night = "2026-03-08"
    id = desk.open(leaving("PHX", on(night, "01:00")), [on(night, "01:59"), on(night, "03:00")])
    desk.ann.send(Server.travelers.add(id, "Kim", "", on(night, "04:00")))
    before = readings(desk, id)
    correct_airport(desk, id, "ORD")
    steps = desk.shown(id).steps
    expect readings(desk, id) == before and steps[1].promised - steps[0].promised == 1
  })
}

test "a time that the new clock skips is refused, and nothing changes" with scenarios {
  at_desk(desk => {
    times: List<(ClockText, ClockText, ClockText, Text)> = [
      ("02:00", "03:30", "04:00", "skip that time"),
      ("01:00", "02:30", "04:00", "skip a promise, 02:30"),
      ("01:00", "03:30", "02:59", "skip Lee's deadline, 02:59"),
    ]
    (night, (scheduled, promised, deadline, why)) = ("2026-03-08", times[each(0..times.size)])
    id = desk.open(leaving("PHX", on(night, scheduled)), [on(night, promised)])
    desk.ann.send(Server.travelers.add(id, "Kim", "", on(night, "05:00")))
    desk.ann.send(Server.travelers.add(id, "Lee", "", on(night, deadline)))
    before = all_rows()
    expect correct_airport(desk, id, "ORD") fails e and e.message.contains(why)
    expect all_rows() == before
  })
}

test "promises in the repeated hour only go to a clock that keeps them apart and in order"
    with scenarios {
  at_desk(desk => {
    night = "2026-11-01"
    again = on(night, each("01:15", "01:45"), :second)
    id = desk.open(leaving("ORD", on(night, "00:30")), [on(night, "01:45", :first), again])
    (before, steps) = (readings(desk, id), desk.shown(id).steps)
    expect correct_airport(desk, id, "PHX") fails e and e.message.contains("out of order")
    correct_airport(desk, id, "JFK")
    expect readings(desk, id) == before
    expect desk.shown(id).steps.map(it => it.promised + 60) == steps.map(it => Int(it.promised))
  })
}

test "the week that a promise has to be in is by the new clock" with scenarios {
  at_desk(desk => {
    flight = leaving("PHX", on("2026-10-28", "22:00"))
    id = desk.open(flight, [on("2026-11-04", "21:01")], is_date_confirmed: true)
    expect correct_airport(desk, id, "ORD") fails e and e.message.contains("more than a week")
  })
}

// ## The form

// Sam and Tia go with that flight.
fn on_the_night_without_aa_7(scene: fn(Desk, Night)) {
  on_the_night((desk, night) => {
    desk.sue.send(Server.corrections.delete(deletion(desk, night.american)))
    scene(desk, night)
  })
}

// Opens the flight's form, and types an airport in From.
fn type_from(tab: BrowserTab, origin: Str) {
  for control in ["More", "Correct the flight"] { tab.click(control) }
  tab.type("From", origin)
}

test "an airport on the same clock is corrected, and the flight is free at the old one"
    with scenarios, test_tabs {
  on_the_night_without_aa_7((desk, night) => {
    tab = screen_of(desk.bo, night.united)
    type_from(tab, "mdw")
    expect not tab.has_text(css("dialog"), "clock") and not tab.has_text(css("dialog"), "zone")
    tab.click("Save")
    expect tab.address() == "/delays/{night.united}"
      and tab.texts(css("h1")) == ["UA 482 MDW → SFO"]
    expect desk.steps(night.united) == ["22:30 Crew ann", "03:30⁺¹ Crew ann"]
    expect tab.texts(css(".history p"))[0]
      == "bo corrected the flight, which was UA 482 ORD → SFO at 22:00 on Sun 28 Feb"
    expect groups(desk.ann.open_tab("/calls")) == "Roy | Kim Lee | Una Max"

    afresh = desk.delay("UA 482", ["03:30"])
    expect afresh != night.united and desk.steps(afresh).size == 1
    expect desk.ann.send(Server.travelers.list(afresh)) == []
  })
}

test "the form says that the clock differs, and open screens then go by the new one"
    with scenarios, test_tabs {
  set_time_limit(120s)
  on_the_night_without_aa_7((desk, night) => {
    (list, board) = (desk.ann.open_tab("/calls"), desk.ann.open_tab("/"))
    (tab, at_first) = (screen_of(desk.bo, night.united), list.screen())
    type_from(tab, "JFK")
    expect tab.texts(css("dialog .alert")) == [
      "The clock differs at JFK. The schedule, promises and deadlines keep their dates and times, so 03:30 will come 1 h sooner.",
    ]
    tab.click("Save")
    expect tab.is_visible("Scheduled for 22:00 on Sun 28 Feb 2027. Times are JFK's (EST).")
    expect desk.steps(night.united) == ["22:30 Crew ann", "03:30⁺¹ Crew ann"]
    expect tab.is_visible("Overdue by 30 min")
    expect tab.texts(css(".history p"))[0].ends_with(", in the time zone America/Chicago")

    wait(2s)
    expect groups(list) == "Kim Roy | Lee Max | Una"
    expect list.texts(css(".at_risk .clock")) == ["04:14 EST", "04:15 EST"]
    expect list.texts(css(".at_risk .prospects"))
      == ["14 min to spare · 0 of 3 in time", "15 min to spare · 1 of 3 in time"]
    expect board.is_visible("2 travelers are stranded")

    type_from(tab, "ORD")
    expect tab.has_text(css("dialog .alert"), "03:30 will come 1 h later")
    tab.click("Save")
    wait(2s)
    expect list.screen() == at_first
  })
}

test "an airport is checked as when a flight is opened, so the two ends are swapped in one save"
    with scenarios, test_tabs {
  on_the_night_without_aa_7((desk, night) => {
    (tab, before) = (screen_of(desk.bo, night.united), all_rows())
    type_from(tab, "OR")
    tab.click("Save")
    expect tab.is_visible("Enter a three-letter code, such as ORD.")
    tab.type("From", "SFO")
    tab.click("Save")
    expect tab.is_visible("That's where the flight leaves from.") and all_rows() == before
    tab.type("To", "ORD")
    tab.click("Save")
    expect tab.texts(css("h1")) == ["UA 482 SFO → ORD"] and tab.is_visible("Due in 2 h 30")
    expect tab.texts(css(".prospects"))[1] == "44 min to spare · 1 of 4 in time"
  })
}

test "a small airport's time zone is asked for, and can be corrected by itself"
    with scenarios, test_tabs {
  on_the_night_without_aa_7((desk, night) => {
    (tab, before) = (screen_of(desk.bo, night.united), all_rows())
    type_from(tab, "ASE")
    tab.click("Save")
    expect tab.texts(css("dialog .field-error")) == ["Choose ASE's time zone."]
    tab.type("ASE's time zone", "denver")
    tab.click("To")
    tab.click("Save")
    expect tab.is_visible("Choose a city's time zone, such as America/Chicago.")
      and all_rows() == before
    tab.type("ASE's time zone", "denv")
    tab.click("America/Denver")
    tab.click("Save")
    expect tab.is_visible("Due in 1 h 30")

    for control in ["More", "Correct the flight"] { tab.click(control) }
    expect tab.value("ASE's time zone") == "America/Denver" and tab.count(css("dialog .alert")) == 0
    tab.type("ASE's time zone", "chicago")
    tab.click("America/Chicago")
    expect tab.has_text(css("dialog .alert"), "The clock differs at ASE.")
    tab.click("Save")
    expect tab.is_visible("Due in 30 min")
    expect tab.texts(css(".history p"))[0]
      == "bo corrected the flight, which was UA 482 ASE → SFO at 22:00 on Sun 28 Feb, in the time zone America/Denver"
  })
}

test "each small airport starts with its own time zone, and never the one that was in the form"
    with scenarios, test_tabs {
  at_desk(desk => {
    (id, other_id) = (desk.delay("UA 482", ["03:30"]), desk.delay("WN 5", ["04:00"]))
    correct_airport(desk, id, "ASE", "America/Denver")
    correct_airport(desk, other_id, "MNM", "America/Menominee")
    tab = screen_of(desk.bo, id)
    type_from(tab, "BZN")
    expect tab.value("BZN's time zone") == ""
    tab.type("From", "ASE")
    expect tab.value("ASE's time zone") == "America/Denver"
    tab.type("From", "MNM")
    expect tab.value("MNM's time zone") == "America/Menominee"
    tab.click("Save")
    expect desk.shown(id).flight.zone == "America/Menominee"

    // Chicago's zone has another name, but its clock agrees.
    type_from(tab, "ORD")
    expect not tab.has_text(css("dialog"), "clock")
    tab.click("Save")
    expect desk.shown(id).flight.zone == "America/Chicago"
  })
}

test "the schedule is checked against the promises as they'll be, and a refusal keeps the typing"
    with scenarios, test_tabs {
  on_the_night_without_aa_7((desk, night) => {
    (tab, before) = (screen_of(desk.bo, night.united), all_rows())
    type_from(tab, "DEN")
    tab.type("Scheduled for", "22:30")
    tab.click("Save")
    expect tab.is_visible("That has to be before the first postponed time.")
      and all_rows() == before
    expect tab.value("From") == "DEN" and tab.value("Scheduled for") == "22:30"
    tab.type("Scheduled for", "21:00")
    tab.click("Save")
    tab.visit("/")
    expect tab.texts(css(".lateness")) == ["22:00 · 6 h late", "21:00 · 6 h 30 late"]
  })
}

test "the form warns even if the clocks only part before a deadline" with scenarios, test_tabs {
  at_desk(desk => {
    night = "2026-03-08"
    id = desk.open(leaving("PHX", on(night, "00:30")), [on(night, "01:30")])
    (deadline, warning): (ClockText, Text) = if each(true, false) {
      ("04:00", "04:00 will come 1 h sooner")
    } else {
      ("02:30", "that clock skips 02:30")
    }

    desk.ann.send(Server.travelers.add(id, "Kim", "", on(night, deadline)))
    tab = screen_of(desk.bo, id)
    type_from(tab, "DEN")
    expect tab.has_text(css("dialog .alert"), warning)
  })
}

// ## A colleague's change

test "a form that's open when the flight is canceled is refused, and says why"
    with scenarios, test_tabs {
  on_the_night_without_aa_7((desk, night) => {
    tab = screen_of(desk.ann, night.southwest)
    type_from(tab, "JFK")
    desk.bo.send(Server.outcomes.record_cancellation(night.southwest))
    before = all_rows()
    wait(each(0s, 5s))
    tab.click("Save")
    expect tab.has_text(css("dialog"), "This flight is already recorded as canceled.")
    expect tab.value("From") == "JFK" and all_rows() == before
    tab.click("Close")
    expect not tab.is_visible("More")
  })
}

// At JFK, 23:30 is the instant that 22:30 was at ORD.
test "a step's form stays on its own step when the clock is corrected" with scenarios, test_tabs {
  at_desk(desk => {
    id = desk.delay("UA 482", ["22:30", "23:30"])
    tab = screen_of(desk.ann, id)
    for control in ["Steps and corrections", "Correct 22:30"] { tab.click(control) }
    tab.type("Reason", "Weather")
    correct_airport(desk, id, "JFK")
    if each(true, false) {
      tab.click("Save")
      expect desk.steps(id) == ["22:30 Crew ann", "23:30 Crew ann"]
    }

    wait(5s)
    expect tab.value("Promised time") == "22:30"
    tab.click("Save")
    expect desk.steps(id) == ["22:30 Weather ann", "23:30 Crew ann"]
  })
}

test "a step's removal that's confirmed after the clock is corrected takes no step"
    with scenarios, test_tabs {
  at_desk(desk => {
    id = desk.delay("UA 482", ["22:30", "23:30"])
    tab = screen_of(desk.ann, id)
    for control in ["Steps and corrections", "Remove 22:30"] { tab.click(control) }
    correct_airport(desk, id, "JFK")
    wait(each(0s, 5s))
    tab.click("Remove")
    expect desk.steps(id).size == 2
  })
}

test "a form that was open as the airport was corrected doesn't put the old one back"
    with scenarios, test_tabs {
  on_the_night_without_aa_7((desk, night) => {
    (screen, list) = (screen_of(desk.ann, night.united), desk.ann.open_tab("/calls"))
    for control in ["More", "Correct the flight"] { screen.click(control) }
    screen.type("To", "LAX")
    pick(list, "Lee", "Edit")
    list.type("What's at stake", "A wedding")
    correct_airport(desk, night.united, "ASE", "America/Denver")
    lee = named(desk, night.united, "Lee")
    wait(each(0s, 5s))
    for tab in [screen, list] { tab.click("Save") }
    expect screen.value("ASE's time zone") == "America/Denver"
    expect list.has_text(css("dialog"), "bo corrected the flight's clock")
    for tab in [screen, list] { tab.click("Save") }
    expect desk.shown(night.united).flight.route() == "ASE → LAX"
    saved = named(desk, night.united, "Lee")
    expect (saved.note, saved.deadline) == ("A wedding", lee.deadline)
  })
}
