// The time zones that agents give small airports.
import calls { Seen }
import test_tabs { BrowserTab, css }
import tzdata
import server/scenarios { kill, start, stored_rows }
import ../share/airport_time { ClockText, ZoneName }
import ../share/airports { AirportCode }
import ./announcements
import ./corrections
import ./desk {
  Desk, at, at_desk, at_desk_on, correct, correct_airport, correction, deletion, groups, pair,
  suggested, type_new_delay,
}
import ./duplicates
import ./outcomes

// This is 03:00 at RDU, where EST would make it 02:00.
const july = "2027-07-01T07:00"

const zone_field = "RDU's time zone"

test "Enter doesn't pick a place for an abbreviation" with scenarios, test_tabs {
  at_desk_on(july, desk => {
    (tab, typed) = (desk.ann.open_tab("/"), each("EST", "MST"))
    type_new_delay(tab, "DL 7", "22:00", "02:30", from: "RDU", to: "ATL")
    tab.type(zone_field, typed)
    tab.press_in(zone_field, "enter")
    expect tab.value(zone_field) == typed and stored_rows("delays") == []
  })
}

fn expect_only_places(tab: BrowserTab, button: Str) {
  before = stored_rows("delays")
  for zone in ["EST", "UTC", "Etc/GMT+5", "EDT"] {
    tab.type(zone_field, zone)
    for control in ["To", button] { tab.click(control) }
    expect tab.texts(css("dialog .field-error"))
      == ["Choose a city's time zone, such as America/Chicago."]
    expect stored_rows("delays") == before
  }
}

test "both forms refuse a zone that names no place, and a city gives RDU its summer time"
    with scenarios, test_tabs {
  set_time_limit(120s)
  at_desk_on(july, desk => {
    tab = desk.ann.open_tab("/")
    type_new_delay(tab, "DL 7", "22:00", "02:30", from: "RDU", to: "ATL")
    tab.type(zone_field, "")
    expect_only_places(tab, "Log the delay")
    tab.type(zone_field, each("york", "new york"))
    for control in ["America/New_York", "Log the delay"] { tab.click(control) }
    expect tab.is_visible("Overdue by 30 min")

    tab.click("Add a traveler")
    tab.type("Name or booking code", "Kim")
    tab.type("Must leave by", "02:45")
    tab.click("Add")
    expect groups(desk.bo.open_tab("/calls")) == "Kim |  | "

    for control in ["More", "Correct the flight"] { tab.click(control) }
    expect_only_places(tab, "Save")
  })
}

test "a zone needs an area, and doesn't follow the form to another airport"
    with scenarios, test_tabs {
  at_desk(desk => {
    tab = desk.ann.open_tab("/")
    type_new_delay(tab, "DL 7", "22:00", "03:30", from: "RDU", to: "ATL")
    tab.type(zone_field, "Japan")
    for control in ["To", "Log the delay"] { tab.click(control) }
    expect tab.is_visible("Choose a city's time zone, such as America/Chicago.")
    tab.type("From", "ASE")
    expect tab.value("ASE's time zone") == ""
    tab.type("From", "RDU")
    tab.type(zone_field, "US/Eastern")
    for control in ["To", "Log the delay"] { tab.click(control) }
    expect tab.is_visible("Overdue by 30 min")
  })
}

// It's 09:00 in UTC and 03:00 in Chicago, so 20:59 is over twelve hours ago only in UTC.
test "a date is suggested before the zone is known, and then follows it" with scenarios, test_tabs {
  at_desk(desk => {
    tab = desk.ann.open_tab("/")
    type_new_delay(tab, "DL 7", "20:59", "21:30", from: "RDU", to: "ATL")
    expect ["Scheduled for, date", "Postponed to, date"].all(it => tab.value(it) == "2027-03-01")
    tab.type("From", "ORD")
    expect ["Scheduled for, date", "Postponed to, date"].all(it => tab.value(it) == "2027-02-28")
  })
}

fn words_of(name: Str) -> List<Text> {
  name.lower_ascii()
    .replace("/", " ")
    .replace("_", " ")
    .replace("-", " ")
    .words()
    .list()
    .map(it => Text(it))
}

test "the list only offers places with a word that begins with what was typed"
    with scenarios, test_tabs {
  set_time_limit(120s)
  at_desk_on(july, desk => {
    tab = desk.ann.open_tab("/")
    type_new_delay(tab, "DL 7", "22:00", "02:30", from: "RDU", to: "ATL")
    tab.type(zone_field, "")

    // These are the database's abbreviations and other short names, such as EST, UTC and Japan.
    for typed in tzdata.names().filter(it => not it.has('/')) {
      tab.type(zone_field, typed)
      for offered in tab.texts(css("[role=option]")) {
        expect offered.has('/') and not offered.starts_with("Etc/")
        expect words_of(offered).any(word => word.starts_with(words_of(typed)[0]))
      }
    }
  })
}

// ## Which zone is suggested

test "a corrected zone is suggested, until a delay that's still there is given another"
    with scenarios, test_tabs {
  set_time_limit(120s)
  at_desk(desk => {
    later = desk.delay("UA 2", ["01:00"], origin: "ASE", zone: "America/Chicago", due: "23:50")
    earlier = desk.delay("UA 3", ["01:00"], origin: "ASE", zone: "America/Chicago")
    correct_airport(desk, earlier, "ASE", "America/Denver")
    expect suggested(desk.ann, "ASE") == "America/Denver"

    kill()
    start([])
    _ = desk.ann.send(Server.announcements.log(later, desk.heard("01:30")))
    to_atlanta = correction(desk, later, it => { it.destination = "ATL" })
    _ = desk.ann.send(Server.corrections.correct_flight(later, to_atlanta))
    tab = desk.bo.open_tab("/delays/{desk.delay("WN 5", ["04:00"])}")
    for control in ["More", "Correct the flight"] { tab.click(control) }
    tab.type("From", "ASE")
    expect tab.value("ASE's time zone") == "America/Denver"
    expect suggested(desk.ann, "ASE") == "America/Denver"

    last_month = desk.delay("UA 4", ["01:00"], nights_ago: 30, origin: "ASE", zone: "America/Boise")
    expect suggested(desk.ann, "ASE") == "America/Boise"
    desk.sue.send(Server.corrections.delete(deletion(desk, last_month)))
    expect suggested(desk.ann, "ASE") == "America/Denver"
  })
}

// The zones' clocks agree, so that any two delays at an airport can be merged.
table Airport | code: AirportCode {
  aspen       | "ASE"
  bozeman     | "BZN"
}

table City | zone: ZoneName {
  denver   | "America/Denver"
  boise    | "America/Boise"
  phoenix  | "America/Phoenix"
}

table Due | clock: ClockText {
  early   | "21:00"
  usual   | "22:00"
  late    | "23:50"
}

type Deed =
  | correct_place(Airport, City)
  | correct_schedule(Due)
  | correct_destination
  | log_again(City)
  | cancel_and_reopen
  | absorb(u8)
  | delete

type Action = open(Airport, City, Due) | change(u8, Deed) | restart
type Actions = List<Action> where it.size <= 20

data Given { id: Text, airport: Airport, city: City }

// `given` has each delay, with the one that was given its zone last at the end.
fn change(desk: Desk, edit given: List<Given>, i: Size, deed: Deed) {
  was = copy given[i]
  flight = desk.shown(was.id).flight
  match deed {
    :correct_place(airport, city) => {
      correct_airport(desk, was.id, airport.code, city.zone)
      if (airport, city) != (was.airport, was.city) {
        _ = given.remove(i)
        given.push(Given { id: was.id, airport, city })
      }
    }
    :correct_schedule(due) => correct(desk, was.id, flight.number, at(due.clock))
    :correct_destination => {
      to_atlanta = correction(desk, was.id, it => { it.destination = "ATL" })
      _ = desk.bo.send(Server.corrections.correct_flight(was.id, to_atlanta))
    }
    :log_again(city) => {
      expect desk.delay(flight.number, ["01:00"], origin: flight.origin, zone: city.zone) == was.id
    }
    :cancel_and_reopen => {
      desk.ann.send(Server.outcomes.record_cancellation(was.id))
      desk.ann.send(Server.outcomes.reopen(Seen.of(desk.shown(was.id))))
    }
    :absorb(pick) => {
      other = copy given[pick % given.size]
      if other.id == was.id or other.airport != was.airport { return }
      desk.sue.send(Server.duplicates.merge(pair(desk, was.id, other.id), :codeshare))
      given.retain(it => it.id != other.id)
    }
    :delete => {
      desk.sue.send(Server.corrections.delete(deletion(desk, was.id)))
      _ = given.remove(i)
    }
  }
}

test "an airport's suggestion is the zone of the delay there that was given it last" (
  actions: Actions,
) with scenarios {
  set_time_limit(5m)
  at_desk(desk => {
    var given = List<Given>()
    first: List<Action> = [:open(:aspen, :denver, :early), :open(:aspen, :boise, :usual)]
    for count, action in first + actions {
      match action {
        :open(airport, city, due) => {
          id = desk.delay(
            "UA {count + 1}",
            ["01:00"],
            origin: airport.code,
            zone: city.zone,
            due: due.clock,
          )
          given.push(Given { id, airport, city })
        }
        :change(pick, deed) => if not given.is_empty() {
          change(desk, edit given, pick % given.size, deed)
        }
        :restart => {
          kill()
          start([])
        }
      }

      for airport in Airport.all {
        expect desk.bo.send(Server.announcements.last_zone(airport.code))
          == given.last_where(it => it.airport == airport)?.city.zone
      }
    }
  })
}
