// What the board, the travelers and the outlook show once the latest promise has passed.
import calls { Seen }
import test_tabs { BrowserTab, css }
import server/scenarios { move_clock, wait }
import ../share/airport_time { ClockText, span_text }
import ../share/airports { FlightNumber }
import ./delays
import ./desk { Desk, add_history, at, at_desk }
import ./outcomes
import ./travelers

// Returns the id of a delay that's promised for 02:00. From that postponement, the past flights
// left 10, 45 and 130 minutes later, and AA 3 was canceled.
fn due_at_two(desk: Desk) -> Text {
  add_history(desk)
  desk.delay("UA 482", ["22:30", "02:00"])
}

fn headline(tab: BrowserTab) -> List<Text> { tab.texts(css(".headline strong")) }

test "spare minutes and odds follow the clock once the promise has passed"
    with scenarios, test_tabs {
  set_time_limit(120s)
  at_desk(desk => {
    id = due_at_two(desk)
    desk.ann.send(Server.travelers.add(id, "Kim", "", at("03:15")))
    move_clock(-1h)
    (board, tab) = (desk.ann.open_tab("/"), desk.bo.open_tab("/delays/{id}"))
    expect tab.texts(css(".typical .clock")) == ["02:45⁺¹"]
    for (waited, spare, count) in [
      (0m, "1 h 15", "2 of 4"),
      (45m, "30 min", "1 of 3"),
      (1m, "29 min", "0 of 2"),
      (14m, "15 min", "0 of 2"),
    ] {
      wait(waited)
      expect board.texts(css(".odds p"))
        == ["Kim: {spare} to spare", "{count} like it left in time"]
      expect tab.texts(css(".prospects")) == ["{spare} to spare · {count} in time"]
      expect headline(tab) == [count]
    }

    expect tab.value("Spare minutes") == "15"
    expect tab.has_text(css(".outlook"), "This leaves out 2 flights that had left by this point.")
    expect tab.texts(css(".typical .clock")) == ["04:10⁺¹"]
    expect tab.texts(css(".outlook dd")) == ["+2 h 10", "Not reached", "1 of 2"]
    expect tab.count(css(".brick")) == 2 and tab.count(css(".brick.in_time")) == 0

    // The deadline is 75 minutes after the promise, which is 85 along a scale of 260.
    expect tab.attribute(css(".deadline"), "style")?.contains("32.7%") == true
    tab.click("List these flights")
    expect tab.texts(css(".outlook tbody a")) == ["AA 2", "AA 3"]
  })
}

test "the minutes that an agent types run from now too" with scenarios, test_tabs {
  at_desk(desk => {
    id = due_at_two(desk)
    desk.ann.send(Server.travelers.add(id, "Lee", "", at("04:10")))
    tab = desk.bo.open_tab("/delays/{id}")
    expect tab.texts(css(".prospects")) == ["1 h 10 to spare · 1 of 2 in time"]
    for (spare, in_time) in [(69, 0), (70, 1), (Int.min_value(), 0), (Int.max_value(), 1)] {
      tab.type("Spare minutes", "{spare}")
      tab.press("enter")
      expect headline(tab) == ["{in_time} of 2"] and tab.count(css(".brick.in_time")) == in_time
    }
  })
}

test "with no traveler waiting, the board counts the next hour" with scenarios, test_tabs {
  at_desk(desk => {
    _ = due_at_two(desk)
    board = desk.ann.open_tab("/")
    expect board.texts(css(".odds p")) == ["0 of 2 like it left within the next hour"]
    wait(10m)
    expect board.texts(css(".odds p")) == ["1 of 2 like it left within the next hour"]
  })
}

test "up to the promised minute, the board counts the hour after the promise"
    with scenarios, test_tabs {
  at_desk(desk => {
    _ = due_at_two(desk)
    move_clock(each(-90m, -60m))
    expect desk.ann.open_tab("/").texts(css(".odds p"))
      == ["2 of 4 like it left within 1 h of the promise"]
  })
}

test "a canceled flight stays in, and without it the outlook says that the rest had left"
    with scenarios, test_tabs {
  at_desk(desk => {
    id = due_at_two(desk)
    desk.ann.send(Server.travelers.add(id, "Kim", "", at("09:00")))
    move_clock(71m)
    tab = desk.bo.open_tab("/delays/{id}")
    expect headline(tab) == ["0 of 1"]

    canceled = desk.ann.send(Server.delays.comparisons(id)).filter(it => it.ending is :canceled)
    desk.sue.send(Server.outcomes.reopen(Seen.of(desk.shown(canceled[0].id))))
    wait(2s)
    expect headline(tab) == [] and tab.count(css(".typical")) == 0
    expect tab.has_text(css(".outlook"), "The 3 flights like it had all left by this point")
    expect not tab.has_text(css(".outlook"), "No finished flight")
    expect tab.texts(css(".prospects")) == ["4 h 49 to spare"]
    expect desk.ann.open_tab("/").is_visible("The 3 flights like it had all left by this point")
  })
}

// ## Any flights, at any moment
// These are in tens of minutes, so that they often tie.

type Slip = Int where -2 <= it <= 9
type Slips = List<Slip?> where 1 <= it.size <= 5
type TimeLeft = Int where 0 <= it <= 9

fn tens_from(clock_hour: Int, tens: Int) -> ClockText {
  minutes = clock_hour * 60 + tens * 10
  "{(minutes / 60).zero_pad(2)}:{(minutes % 60).zero_pad(2)}"
}

// A slip of none is a cancellation. It's 03:00, and `overdue` is negative if the promise is later.
test "every screen gives the minutes that are left, and counts the flights that were still there" (
  slips: Slips,
  overdue: Slip,
  time_left: TimeLeft,
) with scenarios, test_tabs {
  set_time_limit(5m)
  at_desk(desk => {
    for i, slip in slips {
      number: FlightNumber = "AA {i + 1}"
      _ = if slip is some(tens) {
        desk.departed(number, ["01:00"], tens_from(1, tens))
      } else {
        desk.canceled(number, ["01:00"])
      }
    }

    id = desk.delay("UA 482", [tens_from(3, -overdue)])
    desk.ann.send(Server.travelers.add(id, "Kim", "", at(tens_from(3, time_left))))
    (board, tab) = (desk.ann.open_tab("/"), desk.bo.open_tab("/delays/{id}"))

    // When each flight would leave, counting from now, if it had been given this promise.
    departures = slips.filter_map(slip => slip.map(tens => tens - overdue))
    to_come = departures.filter(leaves => overdue <= 0 or leaves >= 0)
    total = to_come.size + slips.count(slip => slip is none)
    in_time = to_come.count(leaves => leaves <= time_left)
    spare = 10 * min(time_left, time_left + overdue)

    worded = "{span_text(spare)} {if spare < 0 { "short" } else { "to spare" }}"
    expect board.texts(css(".odds p"))[0] == "Kim: {worded}"
    expect tab.count(css(".brick")) == total and tab.count(css(".brick.in_time")) == in_time
    if total == 0 {
      expect tab.texts(css(".prospects")) == [worded] and headline(tab) == []
    } else {
      count = "{in_time} of {total}"
      expect board.texts(css(".odds p"))[1] == "{count} like it left in time"
      expect tab.texts(css(".prospects")) == ["{worded} · {count} in time"]
      expect headline(tab) == [count] and tab.value("Spare minutes") == "{spare}"
    }

    typical = to_come.sorted().get(total.ceil_div(2) - 1)
    expect tab.texts(css(".typical .clock")).first()
      == typical.map(tens => "{tens_from(3, tens)}⁺¹")
  })
}

test "a minute is gone from the screen as soon as it's over, whenever the page was opened"
    with scenarios, test_tabs {
  at_desk(desk => {
    id = due_at_two(desk)
    desk.ann.send(Server.travelers.add(id, "Kim", "", at("03:15")))
    opened_after = each(3s, 8s, 55s)
    wait(opened_after)
    board = desk.ann.open_tab("/")
    wait(1m - opened_after)
    expect board.is_visible("Kim: 14 min to spare")
  })
}
