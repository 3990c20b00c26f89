import calls { Seen }
import test_tabs { BrowserTab, css }
import server/scenarios { move_clock, wait }
import ./desk { Desk, at, at_desk, groups, on_the_night }
import ./model/traveler { TravelerName }
import ./outcomes
import ./settling
import ./travelers

test "Calls has each traveler whose flight didn't leave in time, in their group"
    with scenarios, test_tabs {
  on_the_night((desk, night) => {
    tab = desk.bo.open_tab("/calls")
    expect groups(tab) == "Sam Roy | Kim Lee | Una Max"
    expect tab.texts(css("h2")) == ["Stranded 2", "At risk 2", "Watching 2"]
    expect tab.texts(css(".calls .clock"))
      == ["02:29 CST", "06:00 CST", "03:15 CST", "04:14 CST", "04:05 CST", "04:15 CST"]
    expect tab.texts(css(".progress"))[..3] == ["Left at 02:30", "Canceled", "Promised for 03:30"]
    prospects = tab.texts(css(".prospects"))
    expect prospects == [
      "Missed the deadline",
      "Needs another flight · 3 h left",
      "15 min short · 0 of 4 in time",
      "44 min to spare · 1 of 4 in time",
      "5 min to spare",
      "45 min to spare · 2 of 4 in time",
    ]

    tab.click(css(".watching a", text: "UA 482"))
    expect tab.address() == "/delays/{night.united}"
    expect tab.texts(css(".prospects")) == [prospects[2], prospects[3], prospects[5]]
  })
}

test "the deadline that really comes first leads, and then the names, whatever their case"
    with scenarios, test_tabs {
  on_the_night((desk, night) => {
    tab = desk.ann.open_tab("/calls")
    id = desk.delay("B6 1", ["23:00"], origin: "JFK", agent: desk.bo)
    desk.bo.send(Server.outcomes.record_cancellation(id))
    desk.bo.send(Server.travelers.add(id, "Zoe", "Has a cruise to catch", at("06:30")))
    wait(2s)
    expect groups(tab) == "Sam Zoe Roy | Kim Lee | Una Max"
    expect tab.is_visible("06:30 EST") and tab.is_visible("Has a cruise to catch")

    desk.bo.send(Server.travelers.add(id, "Éva", "", at("07:00")))
    desk.bo.send(Server.travelers.add(night.delta, "de Vries", "", at("06:00")))
    wait(2s)
    expect groups(tab) == "Sam Zoe de Vries Éva Roy | Kim Lee | Una Max"
  })
}

test "the groups follow the clock" with scenarios, test_tabs {
  set_time_limit(120s)
  on_the_night((desk, _) => {
    tab = desk.ann.open_tab("/calls")
    for (waited, expected) in [
      (15m, "Sam Roy | Kim Lee | Una Max"),
      (1m, "Sam Kim Roy | Lee | Una Max"),
      (24m, "Sam Kim Roy | Lee | Una Max"),
      (1m, "Sam Kim Roy | Lee Max | Una"),
    ] {
      wait(waited)
      expect groups(tab) == expected
    }

    expect tab.texts(css(".at_risk .prospects"))[1] == "34 min to spare · 1 of 3 in time"
  })
}

test "a canceled flight's traveler is stranded, but only misses their deadline once it's over"
    with scenarios, test_tabs {
  set_time_limit(120s)
  on_the_night((desk, night) => {
    for (later, expected) in [
      (0m, "Needs another flight · 3 h left"),
      (135m, "Needs another flight · 45 min left"),
      (45m, "Needs another flight · 0 min left"),
    ] {
      move_clock(later)
      expect_roy(desk.ann.open_tab("/calls"), desk.bo.open_tab("/delays/{night.delta}"), expected)
    }

    (list, screen) = (desk.ann.open_tab("/calls"), desk.bo.open_tab("/delays/{night.delta}"))
    wait(1m)
    expect_roy(list, screen, "Missed the deadline")
  })
}

// His deadline is the last of those who are stranded.
fn expect_roy(list: BrowserTab, screen: BrowserTab, prospects: Str) {
  expect list.texts(css(".stranded .name")).last() == "Roy"
  expect list.texts(css(".stranded .prospects")).last() == prospects
  expect screen.texts(css(".prospects")) == [prospects]
}

test "a traveler is folded under Older once their deadline is over 24 hours past"
    with scenarios, test_tabs {
  on_the_night((desk, _) => {
    move_clock(27h)
    tab = desk.ann.open_tab("/calls")
    expect groups(tab) == "Roy |  | " and tab.texts(css("h2")) == ["Stranded 1", "Older 5"]
    wait(1m)
    expect tab.texts(css("h2")) == ["Older 6"] and tab.texts(css(".name")) == []
    tab.click(css("summary"))
    expect tab.texts(css(".older .name")) == ["Sam", "Kim", "Una", "Lee", "Max", "Roy"]
  })
}

test "reopening a flight puts those who left in time back on the list" with scenarios, test_tabs {
  on_the_night((desk, night) => {
    tab = desk.ann.open_tab("/calls")
    desk.sue.send(Server.outcomes.reopen(Seen.of(desk.shown(night.american))))
    wait(2s)
    expect groups(tab) == "Sam Tia Roy | Kim Lee | Una Max"
    desk.sue.send(Server.outcomes.record_departure(night.american, at("02:30")))
    wait(2s)
    expect groups(tab) == "Sam Roy | Kim Lee | Una Max"
  })
}

test "the board says how many are stranded, and links to Calls" with scenarios, test_tabs {
  on_the_night((desk, _) => {
    board = desk.ann.open_tab("/")
    expect board.is_visible("2 travelers are stranded")
    wait(16m)
    board.click("3 travelers are stranded")
    expect board.address() == "/calls"
  })
}

test "it isn't a quiet night until the last who's stranded is under Older"
    with scenarios, test_tabs {
  on_the_night((desk, night) => {
    for id in [night.united, night.southwest] {
      desk.ann.send(Server.outcomes.record_cancellation(id))
    }

    move_clock(27h)
    board = desk.ann.open_tab("/")
    expect board.is_visible("1 traveler is stranded") and not board.screen().contains("quiet")
    wait(1m)
    expect board.has_text(css("main"), "A quiet night.") and board.count(css(".stranded")) == 0
  })
}

test "a group of over a hundred has pages, and loses nobody when it shrinks to one"
    with scenarios, test_tabs {
  set_time_limit(120s)
  on_the_night((desk, night) => {
    for i in 0..99 {
      name: TravelerName = "Guest {i}"
      desk.ann.send(Server.travelers.add(night.delta, name, "", at("05:00")))
    }

    tab = desk.bo.open_tab("/calls")
    expect tab.texts(css("h2"))[0] == "Stranded 101" and tab.count(css(".stranded .name")) == 100
    tab.click("Next page")
    expect tab.texts(css(".stranded .name")) == ["Roy"]
    for control in ["Remove Roy", "Remove"] { tab.click(control) }
    expect tab.count(css(".stranded .name")) == 100
  })
}

// Adds guests to a canceled flight, all with one deadline.
fn add_guests(desk: Desk, id: Str, count: Int) {
  for i in 1..=count {
    desk.ann.send(Server.travelers.add(id, "Guest {i.zero_pad(3)}", "", at("05:00")))
  }
}

// Settles guests, or undoes that, until just the first `count` are on Calls.
fn leave_waiting(desk: Desk, id: Str, count: Int) {
  for i, guest in desk.ann.send(Server.travelers.list(id)).sorted_by(it => it.name[..]) {
    (seen, is_settled) = (Seen.of(guest.version), guest.settlement is not none)
    if i < count and is_settled { desk.ann.send(Server.settling.undo(seen)) }
    if i >= count and not is_settled {
      _ = desk.ann.send(Server.settling.settle(seen, :not_traveling))
    }
  }

  wait(2s)
}

fn guests(count: Int) -> List<Text> { List.filled_by(count, i => "Guest {(i + 1).zero_pad(3)}") }

fn can_press(tab: BrowserTab, button: Str) -> Bool {
  tab.is_visible(button) and tab.is_enabled(button)
}

// Turns back to the first page, and then reads each in turn.
fn reachable(tab: BrowserTab) -> List<Text> {
  while can_press(tab, "Previous page") { tab.click("Previous page") }
  var names = tab.texts(css(".name"))
  while can_press(tab, "Next page") {
    tab.click("Next page")
    names += tab.texts(css(".name"))
  }

  names
}

test "a group that shrinks to a hundred keeps its short pages" with scenarios, test_tabs {
  set_time_limit(120s)
  at_desk(desk => {
    id = desk.canceled("DL 9", ["23:30"])
    add_guests(desk, id, 101)
    tab = desk.bo.open_tab("/calls")
    tab.type("Rows per page", "25")
    for _ in 0..2 { tab.click("Next page") }
    leave_waiting(desk, id, 100)
    expect tab.texts(css("h2")) == ["Stranded 100"] and reachable(tab) == guests(100)
    leave_waiting(desk, id, 20)
    expect tab.texts(css(".name")) == guests(20)

    // It doesn't jump back to the page that has gone, away from the nearest deadlines.
    leave_waiting(desk, id, 60)
    expect tab.texts(css(".name")) == guests(25)
  })
}

// These are at the edges of the pages that an agent can choose.
const group_sizes: List<Int> = [1, 10, 11, 25, 26, 51, 100, 101]
const page_sizes: List<Text> = ["10", "25", "50", "100"]

// Each has a page size to choose, if that's offered, and the size that the group then has.
type Turns = List<(u8, u8)> where 1 <= it.size <= 4

test "everyone whom a heading counts can be reached, however the group grows or shrinks" (
  turns: Turns,
) with scenarios, test_tabs {
  set_time_limit(5m)
  at_desk(desk => {
    id = desk.canceled("DL 9", ["23:30"])
    add_guests(desk, id, 101)
    tab = desk.bo.open_tab("/calls")
    for (rows, size) in turns {
      if tab.is_visible("Rows per page") {
        tab.type("Rows per page", page_sizes[rows % page_sizes.size])
      }

      count = group_sizes[size % group_sizes.size]
      leave_waiting(desk, id, count)
      expect tab.texts(css("h2")) == ["Stranded {count}"] and reachable(tab) == guests(count)
    }
  })
}

test "with no travelers, there's nobody to call" with scenarios, test_tabs {
  at_desk(desk => {
    expect desk.ann.open_tab("/calls").is_visible("There's nobody to call.")
  })
}
