// What an agent is told when a correction would give a flight a second delay.
import calls { CallError, Edit, Seen }
import test_tabs { BrowserTab, css }
import server/scenarios
import ../share/airport_time { ClockText }
import ../share/airports { AirportCode, FlightNumber }
import ./announcements
import ./corrections
import ./delays
import ./desk {
  Desk, as_it_is, at, at_desk, correction, deletion, entry, merged_codeshare, pair, pick,
}
import ./duplicates
import ./entries { FlightEntry }
import ./model/merging { NumberKind }
import ./outcomes
import ./travelers

const link = "Open the other delay"
const without_a_merge = "That flight already has a delay. To keep that one, log the missing times there, move the travelers, and have a supervisor delete this one."

// Has Ann retype one field of a flight, and try to save it.
fn try_correcting(desk: Desk, id: Str, field: Str, text: Str) -> BrowserTab {
  tab = desk.ann.open_tab("/delays/{id}")
  for control in ["More", "Correct the flight"] { tab.click(control) }
  tab.type(field, text)
  tab.click("Save")
  tab
}

test "a clash at another airport is put right without a merge" with scenarios, test_tabs {
  set_time_limit(120s)
  at_desk(desk => {
    hers = desk.delay("UA 482", ["22:30"])
    his = desk.delay("UA 482", ["03:30"], origin: "MDW", agent: desk.bo)
    desk.ann.send(Server.travelers.add(hers, "Kim", "", at("04:00")))
    tab = try_correcting(desk, hers, "From", "MDW")
    expect tab.is_visible(without_a_merge) and not tab.has_text(css("dialog"), "merge")
    expect tab.value("From") == "MDW" and desk.shown(hers).flight.origin == "ORD"
    tab.click(link)
    expect tab.address() == "/delays/{his}" and tab.count(css("dialog")) == 0

    tab.type("New time", "22:30")
    for control in ["It's an earlier announcement that we missed", "Log it"] { tab.click(control) }
    tab.visit("/delays/{hers}")
    pick(tab, "Kim", "Move to another flight")
    tab.type("Rebooked onto", "UA 482 MDW → SFO, 22:00 on Sun 28 Feb")
    tab.type("Must leave by", "04:00")
    tab.click("Move")
    desk.sue.send(Server.corrections.delete(deletion(desk, hers)))
    expect desk.bo.send(Server.delays.board())
        .map(it => (it.delay.id, it.travelers.map(one => one.name)))
      == [(his, ["Kim"])]
    expect desk.steps(his) == ["22:30 Crew ann", "03:30⁺¹ Crew bo"]
  })
}

test "a corrected date gets the same advice, which goes once the form is retyped"
    with scenarios, test_tabs {
  at_desk(desk => {
    tonight = desk.delay("UA 482", ["03:30"], origin: "MDW", agent: desk.bo)
    next = desk.delay("UA 482", ["22:30"], nights_ago: -1, origin: "MDW", agent: desk.bo)
    tab = try_correcting(desk, next, "Scheduled for, date", "2027-02-28")
    expect tab.is_visible(without_a_merge) and tab.attribute(link, "href") == "/delays/{tonight}"
    tab.type("Flight", "UA 483")
    expect not tab.is_visible(link)
  })
}

// The second was due so early that only the other can be merged into it.
test "a mistyped number is still sent to a merge, even if that only works one way round"
    with scenarios, test_tabs {
  at_desk(desk => {
    right = desk.delay("UA 482", ["03:30"], origin: "MDW", agent: desk.bo)
    (due, promised): (ClockText, ClockText) = if each(true, false) {
      ("22:00", "22:30")
    } else {
      ("21:00", "21:30")
    }

    wrong = desk.delay("UA 428", [promised], origin: "MDW", due: due, agent: desk.bo)
    tab = try_correcting(desk, wrong, "Flight", "UA 482")
    expect tab.is_visible("That flight already has a delay. A supervisor can merge the two.")
    expect tab.attribute(link, "href") == "/delays/{right}" and are_merged(desk, right, wrong)
  })
}

test "a clash on a codeshare names it, and says to reopen its delay if that has ended"
    with scenarios, test_tabs {
  at_desk(desk => {
    (id, other_id) = (merged_codeshare(desk), desk.delay("LH 9052", ["22:30"], origin: "MDW"))
    desk.ann.send(Server.outcomes.record_cancellation(other_id))
    tab = try_correcting(desk, id, "From", "MDW")
    expect tab.is_visible(
      "LH 9052 already has a delay. It has ended, so reopen that first, or have a supervisor do it. Then log the missing times there, move the travelers, and have a supervisor delete this one. Last, record that one's outcome again."
    )
    expect tab.attribute(link, "href") == "/delays/{other_id}"
    expect desk.shown(id).flight.origin == "ORD"
  })
}

// ## Following the advice

// How a second delay of one flight was mistyped. The flight was due out of ORD at 22:00, and is
// promised for 23:00, but this one has 23:30.
table Slip   | origin: AirportCode | due: ClockText | nights_ago: Int | has_its_number: Bool {
  number     | "ORD"               | "22:00"        | 0               | false
  later_time | "ORD"               | "23:15"        | 0               | false
  airport    | "MDW"               | "22:00"        | 0               | true
  clock      | "JFK"               | "22:00"        | 0               | false
  date       | "ORD"               | "22:00"        | 1               | true
}

// Whose codeshare the number that they clash on is.
type Codeshare = nobodys | ours | theirs
type Ending = live | departed | canceled

fn with_codeshare(
  desk: Desk,
  flight: FlightEntry,
  number: FlightNumber,
  promised: ClockText,
) -> Text {
  id = desk.open(FlightEntry { ..flight, number }, [at(promised)], is_date_confirmed: true)
  other_id = desk.open(flight, [at(promised)], is_date_confirmed: true)
  desk.sue.send(Server.duplicates.merge(pair(desk, id, other_id), :codeshare))
  id
}

fn refusal_of(desk: Desk, id: Str, change: Edit<FlightEntry>) -> CallError {
  _ = desk.ann.send(Server.corrections.correct_flight(id, change)) catch e { return e }
  panic("the flight has two delays")
}

// Tries each way round, with each answer.
fn are_merged(desk: Desk, one: Str, other: Str) -> Bool {
  [(one, other), (other, one)].any(
    ((kept, duplicate)) => NumberKind.all.any(
      kind => desk.sue.post_call(Server.duplicates.merge(pair(desk, kept, duplicate), kind))
          .status()
        == 200
    )
  )
}

test "a refusal speaks of a merge just if there can be one, and its advice leaves one whole delay"
    with scenarios {
  set_time_limit(5m)
  at_desk(desk => {
    slip = Slip.all[each(0..Slip.all.size)]
    codeshare = each(Codeshare.nobodys, Codeshare.ours, Codeshare.theirs)
    ending = each(Ending.live, Ending.departed, Ending.canceled)
    right = entry("UA 482")
    wrong = FlightEntry {
      ..right,
      number: if slip.has_its_number { "UA 482" } else { "UA 428" },
      origin: slip.origin,
      scheduled: at(slip.due, slip.nights_ago),
    }

    theirs = if codeshare is :theirs {
      with_codeshare(desk, right, "LH 9052", "23:00")
    } else {
      desk.open(right, [at("23:00")], is_date_confirmed: true)
    }

    ours = if codeshare is :ours {
      with_codeshare(desk, wrong, "LH 9052", "23:30")
    } else {
      desk.open(wrong, [at("23:30")], is_date_confirmed: true)
    }

    desk.ann.send(Server.travelers.add(ours, "Kim", "", at("04:00")))
    if ending is :departed {
      desk.bo.send(Server.outcomes.record_departure(theirs, at("23:10")))
    }

    if ending is :canceled { desk.bo.send(Server.outcomes.record_cancellation(theirs)) }

    // If the delay has the right number as a codeshare's, its own stays.
    change = correction(desk, ours, it => {
      (it.origin, it.scheduled) = (right.origin, right.scheduled)
      if codeshare is not :ours or not slip.has_its_number { it.number = right.number }
    })

    refusal = refusal_of(desk, ours, change)
    advice = refusal.message
    expect refusal.code == "clash:{theirs}"
    expect advice.contains("merge") == are_merged(desk, theirs, ours)
    if not advice.contains("merge") {
      expect advice.contains(
        "log the missing times there, move the travelers, and have a supervisor delete this one"
      )
      expect advice.contains("reopen") == (ending is not :live)
      if advice.contains("reopen") {
        desk.bo.send(Server.outcomes.reopen(Seen.of(desk.shown(theirs))))
      }

      _ = desk.ann.send(Server.announcements.log(theirs, desk.heard("23:30")))
      desk.ann.send(Server.travelers.move(as_it_is(desk, ours, "Kim"), theirs, at("04:00")))
      desk.sue.send(Server.corrections.delete(deletion(desk, ours)))
    }

    expect scenarios.stored_rows("delays").size == 1 and desk.steps(theirs).size == 2
    expect desk.ann.send(Server.travelers.list(theirs)).map(it => it.name) == ["Kim"]
  })
}
