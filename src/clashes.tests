// What an agent is told when a correction would give a flight a second delay.
import test_tabs { BrowserTab, css }
import server/scenarios
import ../share/airport_time { ClockText }
import ./announcements { FlightEntry }
import ./desk { Desk, at, at_desk, entry }
import ./travelers

fn from_midway(desk: Desk, flight: FlightEntry, promised: ClockText, nights_ago: Int = 0) -> Text {
  heard = desk.heard(promised, nights_ago: nights_ago)
  desk.bo.send(Server.announcements.open(FlightEntry { ..flight, origin: "MDW" }, heard)).delay_id
}

// Has Ann retype one field of a flight, and try to save it.
fn try_correcting(desk: Desk, id: Str, field: Str, text: Str) -> BrowserTab {
  tab = desk.ann.open_tab("/delays/{id}")
  for control in ["More", "Correct the flight"] { tab.click(control) }
  tab.type(field, text)
  tab.click("Save")
  tab
}

test "a clash at another airport is put right without a merge" with scenarios, test_tabs {
  set_time_limit(120s)
  at_desk(desk => {
    (hers, his) = (desk.delay("UA 482", ["22:30"]), from_midway(desk, entry("UA 482"), "03:30"))
    desk.ann.send(Server.travelers.add(hers, "Kim", "", at("04:00")))
    tab = try_correcting(desk, hers, "From", "MDW")
    expect tab.has_text(css("dialog"), "already has a delay")
      and not tab.has_text(css("dialog"), "merge")
  })
}
