import test_tabs { css }
import server/scenarios { TestClient, wait }
import ./desk {
  Desk, Night, as_it_is, at, deeds, edit_as, groups, handler_on, named, on_the_night, pair, pick,
}
import ./duplicates
import ./handling
import ./outcomes

fn stays_home(desk: Desk, delay_id: Str, name: Str) {
  _ = desk.ann.send(Server.settling.settle(as_it_is(desk, delay_id, name), :not_traveling))
}

test "a rebooked traveler leaves Calls, the board and the outlook, until that's undone"
    with scenarios, test_tabs {
  set_time_limit(120s)
  on_the_night((desk, night) => {
    screen = "/delays/{night.united}"
    (list, board, flight) =
      (desk.sue.open_tab("/calls"), desk.ann.open_tab("/"), desk.bo.open_tab(screen))
    flight.click("Kim")
    tab = desk.ann.open_tab(if each(true, false) { "/calls" } else { screen })
    tab.click("Take Kim")
    pick(tab, "Kim", "Settle")
    tab.type("How", " ")
    tab.click("Save")
    expect tab.has_text(css("dialog"), "how they were rebooked")
    tab.type("How", "On the 06:10 through DEN")
    tab.click("Save")
    wait(2m)

    expect groups(list) == "Sam Roy | Lee | Una Max"
    expect board.texts(css(".odds p"))[..2]
      == ["Lee and 1 other: 44 min to spare", "1 of 4 like it left in time"]
    expect flight.value("Spare minutes") == "44"
      and flight.texts(css(".headline strong")) == ["1 of 4"]
    expect flight.texts(css(".settlement p, .settlement small"))
      == ["Rebooked: On the 06:10 through DEN", "By ann, 2 minutes ago"]
    expect flight.is_disabled("Kim") and flight.count(css(".prospects")) == 2
    expect not flight.has_text(css(".history"), "Kim")

    desk.ann.send(Server.outcomes.record_cancellation(night.united))
    wait(2s)
    expect groups(list) == "Sam Lee Max Roy |  | Una"
    flight.click("Undo settling Kim")
    wait(2s)
    expect groups(list) == "Sam Kim Lee Max Roy |  | Una" and handler_on(list, "Kim") == "Untaken"
    expect deeds(desk, named(desk, night.united, "Kim").id)[2..]
      == ["ann settled them as rebooked: On the 06:10 through DEN", "bo undid the settling"]
  })
}

test "settling can be undone from Calls" with scenarios, test_tabs {
  on_the_night((desk, night) => {
    tab = desk.bo.open_tab("/calls")
    pick(tab, "Roy", "Settle")
    for control in ["Not traveling", "Save"] { tab.click(control) }
    expect groups(tab) == "Sam | Kim Lee | Una Max"
    expect desk.ann.open_tab("/").is_visible("1 traveler is stranded")
    expect desk.ann.open_tab("/delays/{night.delta}").texts(css(".settlement p"))
      == ["Not traveling"]
    tab.click("Undo")
    expect groups(tab) == "Sam Roy | Kim Lee | Una Max"
  })
}

test "the board doesn't count a settled traveler as past their deadline" with scenarios, test_tabs {
  on_the_night((desk, night) => {
    stays_home(desk, night.united, "Kim")
    wait(16m)
    expect not desk.ann.open_tab("/").has_text(css("main"), "past their deadline")
  })
}

// The four things that only a handler or a supervisor may do.
type Change = edit_note | move | settle | remove

fn change_roy(who: TestClient, desk: Desk, night: Night, change: Change) {
  roy = as_it_is(desk, night.delta, "Roy")
  match change {
    :edit_note => edit_as(who, desk, night.delta, "Roy", it => { it.note = "A wedding" })
    :move => who.send(Server.travelers.move(roy, night.united, at("05:40")))
    :settle => _ = who.send(Server.settling.settle(roy, :rebooked, "By train"))
    :remove => who.send(Server.travelers.remove(roy))
  }
}

test "a settled traveler can be removed, but not taken, edited, moved or settled again"
    with scenarios {
  on_the_night((desk, night) => {
    stays_home(desk, night.delta, "Roy")
    taking = Server.handling.take_charge(as_it_is(desk, night.delta, "Roy"), true)
    expect desk.sue.send(taking) fails e and e.message.contains("Roy is settled")
    for change in Change.all {
      if change is :remove { continue }
      expect change_roy(desk.sue, desk, night, change) fails e
        and e.message.contains("Roy is settled")
    }

    change_roy(desk.bo, desk, night, :remove)
  })
}

test "only the handler or a supervisor edits, moves, settles or removes a traveler" with scenarios {
  set_time_limit(120s)
  on_the_night((desk, night) => {
    desk.ann.send(Server.handling.take_charge(as_it_is(desk, night.delta, "Roy")))
    change = Change.all[each(0..Change.all.size)]
    expect change_roy(desk.bo, desk, night, change) fails e
      and e.message == "ann has Roy. Take over first."
    change_roy(if each(true, false) { desk.ann } else { desk.sue }, desk, night, change)
  })
}

test "a merge keeps every handler, settlement and trail" with scenarios, test_tabs {
  on_the_night((desk, night) => {
    desk.ann.send(Server.handling.take_charge(as_it_is(desk, night.southwest, "Una")))
    stays_home(desk, night.united, "Max")
    everyone =
      [night.united, night.southwest].flat_map(id => desk.bo.send(Server.travelers.list(id)))
    trails = everyone.map(it => deeds(desk, it.id))
    desk.sue.send(Server.duplicates.merge(pair(desk, night.southwest, night.united), :codeshare))
    expect desk.bo.send(Server.travelers.list(night.southwest))
      == everyone.sorted_by(it => it.deadline)
    expect everyone.map(it => deeds(desk, it.id)) == trails

    tab = desk.bo.open_tab("/calls")
    expect groups(tab) == "Sam Roy | Kim | Una Lee" and handler_on(tab, "Una") == "With ann"
    expect tab.texts(css("td a")) == ["AA 7", "DL 9", "WN 5", "WN 5", "WN 5"]
    desk.bo.send(Server.outcomes.record_cancellation(night.southwest))
    tab.click("Live")
    expect tab.count(css(".board li")) == 0 and tab.is_visible("5 travelers are stranded")
    expect not tab.screen().contains("quiet")
  })
}
