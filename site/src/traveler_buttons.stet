// What can be done to a traveler, on Calls and on their delay's screen. Each decision goes by the
// traveler as their row showed them when it was pressed.
import calls { Seen }
import icons { Icon }
import widgets/dialog
import widgets/menus
import ../../src/access { ListedTraveler, Version }
import ../../src/call_list { Call }
import ../../src/travelers
import ./parts { MoreMenu }
import ./traveler_forms { OpenForm }

pub view TravelerButtons(call: Call, on.open: OpenForm) {
  live traveler = call.traveler

  <div class="row traveler-buttons">
    <MoreMenu name="More for {@traveler.name}">
      <menus.MenuItem on.click={on.open(OpenForm { kind: :trail, call })}>"Trail"</menus.MenuItem>
    </MoreMenu>
    <button
      class="ghost icon small"
      aria-label="Remove {@traveler.name}"
      on.click={await remove(@traveler)}
    >
      <Icon name={icons.x}/>
    </button>
  </div>
}

fn as_shown(traveler: ListedTraveler) -> Seen<Version> {
  // allow(unchecked-edit): This is from before any question. A row's own decision wouldn't do, since
  // it starts over if the row changes group while the agent is asked.
  Seen.of(traveler.version)
}

fn remove(traveler: ListedTraveler) {
  if await dialog.confirm(
    "Take {traveler.name} off this list?",
    detail: "They leave both their flight and Calls, and their trail goes too.",
    accept: "Remove",
    is_destructive: true,
  ) {
    await Server.travelers.remove(as_shown(traveler))
  }
}
