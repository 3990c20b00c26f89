import test_tabs { css }
import server/scenarios { wait }
import ./corrections
import ./desk { as_it_is, deeds, deletion, groups, handler_on, named, on_the_night, race }
import ./people { id_of }
import ./travelers

test "an agent takes a traveler, another takes over, and hands them back"
    with scenarios, test_tabs {
  on_the_night((desk, night) => {
    address = if each(true, false) { "/calls" } else { "/delays/{night.delta}" }
    (ann, bo, watching) =
      (desk.ann.open_tab(address), desk.bo.open_tab(address), desk.sue.open_tab("/calls"))
    ann.click("Take Roy")
    wait(2s)
    expect handler_on(watching, "Roy") == "With ann" and handler_on(watching, "Sam") == "Untaken"
    expect ann.is_visible("Yours") and bo.is_disabled("Remove Roy")
    expect watching.is_enabled("Remove Roy")

    bo.click("Take over Roy")
    expect bo.is_visible("Take over Roy from ann?")
    bo.click("Take over")
    bo.click("Hand back Roy")
    wait(2s)
    expect handler_on(watching, "Roy") == "Untaken"
    expect deeds(desk, named(desk, night.delta, "Roy").id)[1..]
      == ["ann took them", "bo took them over from ann", "bo handed them back"]
  })
}

test "of two agents who take a traveler at once, one has them and the other is told who"
    with scenarios {
  set_time_limit(5m)
  on_the_night((desk, night) => {
    taking = Server.handling.take_charge(as_it_is(desk, night.delta, "Roy"))
    (ann, bo) = race(() => desk.ann.post_call(taking), () => desk.bo.post_call(taking))
    (winner, lost) = if ann.status() == 200 { ("ann", bo) } else { ("bo", ann) }
    expect lost.contains("{winner} has already taken Roy.")
    roy = named(desk, night.delta, "Roy")
    expect roy.handler == winner and deeds(desk, roy.id)[1..] == ["{winner} took them"]
  })
}

test "a takeover is refused if it's no longer from the one who was named"
    with scenarios, test_tabs {
  on_the_night((desk, night) => {
    desk.ann.send(Server.handling.take_charge(as_it_is(desk, night.united, "Kim")))
    tab = desk.bo.open_tab("/calls")
    tab.click("Take over Kim")
    desk.sue.send(Server.handling.take_charge(as_it_is(desk, night.united, "Kim"), true))

    // After the longest wait, her row is in another group.
    wait(each(0s, 5s, 16m))
    tab.click("Take over")
    expect tab.screen().contains("Kim has changed since you looked: sue took them over from ann.")
    expect handler_on(tab, "Kim") == "With sue"
  })
}

test "only the handler hands a traveler back, and only they or a supervisor removes one"
    with scenarios {
  on_the_night((desk, night) => {
    untaken = as_it_is(desk, night.delta, "Roy")
    desk.ann.send(Server.handling.take_charge(untaken))
    roy = as_it_is(desk, night.delta, "Roy")
    for other in [desk.bo, desk.sue] {
      expect other.send(Server.handling.hand_back(roy)) fails e and e.kind is :forbidden
    }

    expect desk.bo.send(Server.travelers.remove(roy)) fails e and e.kind is :forbidden
    allowed = if each(true, false) { desk.ann } else { desk.sue }
    expect allowed.send(Server.travelers.remove(untaken)) fails e and e.message.contains("changed")
    allowed.send(Server.travelers.remove(roy))
    expect desk.bo.send(Server.handling.take_charge(roy)) fails e and e.kind is :not_found
  })
}

test "a traveler who was taken and handed back has still changed" with scenarios {
  on_the_night((desk, night) => {
    (roy, deleting) = (as_it_is(desk, night.delta, "Roy"), deletion(desk, night.delta))
    desk.ann.send(Server.handling.take_charge(roy))
    desk.ann.send(Server.handling.hand_back(as_it_is(desk, night.delta, "Roy")))
    for call in [Server.travelers.remove(roy), Server.corrections.delete(deleting)] {
      expect desk.sue.send(call) fails e and e.message.contains("changed since")
    }
  })
}

test "a disabled person's travelers are untaken, and stay so" with scenarios, test_tabs {
  on_the_night((desk, night) => {
    for name in ["Kim", "Lee"] {
      desk.ann.send(Server.handling.take_charge(as_it_is(desk, night.united, name)))
    }

    desk.sue.send(Server.handling.take_charge(as_it_is(desk, night.united, "Max")))
    (tab, ann_id) = (desk.bo.open_tab("/calls"), id_of(desk.sue, "ann"))
    desk.sue.send(Server.people.set_disabled(ann_id, true))
    wait(2s)
    expect handler_on(tab, "Kim") == "Untaken" and handler_on(tab, "Max") == "With sue"
    tab.click("Take Kim")
    desk.sue.send(Server.people.set_disabled(ann_id, false))
    wait(2s)
    expect handler_on(tab, "Kim") == "Yours" and handler_on(tab, "Lee") == "Untaken"
    expect deeds(desk, named(desk, night.united, "Kim").id)[1..]
      == ["ann took them", "sue disabled ann, which left them untaken", "bo took them"]
  })
}

test "nobody keeps a traveler by taking them while they're being disabled" with scenarios {
  set_time_limit(5m)
  on_the_night((desk, night) => {
    taking = Server.handling.take_charge(as_it_is(desk, night.delta, "Roy"))
    disabling = Server.people.set_disabled(id_of(desk.sue, "ann"), true)
    (_, disabled) = race(() => desk.ann.post_call(taking), () => desk.sue.post_call(disabling))
    expect disabled.status() == 200 and named(desk, night.delta, "Roy").handler is none
  })
}

test "Calls can be narrowed to mine or to untaken" with scenarios, test_tabs {
  on_the_night((desk, night) => {
    desk.ann.send(Server.handling.take_charge(as_it_is(desk, night.united, "Kim")))
    tab = desk.bo.open_tab("/calls")
    tab.click("Mine")
    expect tab.is_visible("You haven't taken anyone who needs a call.")
    tab.click("Untaken")
    for name in ["Roy", "Max"] { tab.click("Take {name}") }
    expect groups(tab) == "Sam | Lee | Una"
    tab.click("Mine")
    tab.reload()
    expect groups(tab) == "Roy |  | Max" and tab.texts(css("h2")) == ["Stranded 1", "Watching 1"]
    tab.click("All")
    expect groups(tab) == "Sam Roy | Kim Lee | Una Max"
  })
}
