import test_tabs { css }
import server/scenarios { stored_rows, wait }
import ./desk { groups, on_the_night, pick }

test "a trail says who added the traveler and when, and goes when they're removed"
    with scenarios, test_tabs {
  on_the_night((desk, night) => {
    wait(5m)
    tab = desk.bo.open_tab(if each(true, false) { "/calls" } else { "/delays/{night.delta}" })
    pick(tab, "Roy", "Trail")
    expect tab.texts(css("dialog li p")) == ["ann added them to DL 9"]
    expect tab.texts(css("dialog li time")) == ["5 minutes ago"]

    other = desk.ann.open_tab("/calls")
    for control in ["Remove Roy", "Remove"] { other.click(control) }
    wait(2s)
    expect groups(other) == "Sam | Kim Lee | Una Max" and stored_rows("travelers").size == 6
    expect tab.is_visible("They've been removed, along with their trail.")
  })
}

test "a traveler is removed even if their row changes group while the agent confirms"
    with scenarios, test_tabs {
  on_the_night((desk, _) => {
    tab = desk.bo.open_tab("/calls")
    tab.click("Remove Kim")
    wait(16m)
    tab.click("Remove")
    expect groups(tab) == "Sam Roy | Lee | Una Max"
  })
}
