// The time zones that agents give small airports.
import test_tabs { BrowserTab, css }
import tzdata
import server/scenarios { move_clock, stored_rows }
import ./desk { Desk, new_desk }
import ./main { play }

// It's 03:00 on 1 July at RDU, where EST would make it 02:00.
fn in_july(scene: fn(Desk)) {
  play(() => {
    move_clock(24h * 122 - 2h)
    scene(new_desk())
  })
}

const zone_field = "RDU's time zone"

fn type_new_delay(tab: BrowserTab, zone: Str) {
  tab.click("Log a delay")
  typing = [
    ("Flight", "DL 7"),
    ("From", "RDU"),
    ("To", "ATL"),
    ("Scheduled for", "22:00"),
    ("Postponed to", "02:30"),
    ("Stated reason", "Crew (Missing, late or out of hours)"),
    (zone_field, zone),
  ]
  for (field, text) in typing { tab.type(field, text) }
}

test "EST isn't taken for RDU's time zone, and Enter doesn't pick another for it"
    with scenarios, test_tabs {
  in_july(desk => {
    tab = desk.ann.open_tab("/")
    type_new_delay(tab, "EST")
    tab.press_in(zone_field, "enter")
    expect tab.value(zone_field) == "EST"
  })
}

test "a delay isn't logged with EST as its zone" with scenarios, test_tabs {
  in_july(desk => {
    tab = desk.ann.open_tab("/")
    type_new_delay(tab, "EST")
    tab.click("To")
    tab.click("Log the delay")
    expect stored_rows("delays") == []
  })
}

fn words_of(name: Str) -> List<Text> {
  name.lower_ascii()
    .replace("/", " ")
    .replace("_", " ")
    .replace("-", " ")
    .words()
    .list()
    .map(it => Text(it))
}

test "the list only offers places with a word that begins with what was typed"
    with scenarios, test_tabs {
  set_time_limit(120s)
  in_july(desk => {
    tab = desk.ann.open_tab("/")
    type_new_delay(tab, "")

    // These are the database's abbreviations and other short names, such as EST, UTC and Japan.
    for typed in tzdata.names().filter(it => not it.has('/')) {
      tab.type(zone_field, typed)
      for offered in tab.texts(css("[role=option]")) {
        expect offered.has('/') and not offered.starts_with("Etc/")
        expect words_of(offered).any(word => word.starts_with(words_of(typed)[0]))
      }
    }
  })
}
