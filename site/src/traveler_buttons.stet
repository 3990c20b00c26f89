// What can be done to a traveler, on Calls and on their delay's screen. Each decision goes by the
// traveler as their row showed them when it was pressed.
import icons { Icon }
import widgets/dialog
import widgets/menus
import ../../src/call_list { Call }
import ../../src/handling
import ../../src/settling
import ../../src/shown { ListedTraveler }
import ../../src/travelers
import ./parts { MoreMenu }
import ./traveler_forms { FormKind, OpenForm, as_shown }

pub view TravelerButtons(call: Call, on.open: OpenForm) {
  live traveler = call.traveler
  live is_open_to_change = @traveler.may_change and @traveler.settlement is none

  <div class="row traveler-buttons">
    <HandlingButton traveler={@traveler}/>
    <MoreMenu name="More for {@traveler.name}">
      for kind in FormKind.all {
        <menus.MenuItem
          disabled={kind is not :trail and not @is_open_to_change}
          on.click={on.open(OpenForm { kind, call })}
        >
          {kind.label}
        </menus.MenuItem>
      }
    </MoreMenu>
    <button
      class="ghost icon small"
      aria-label="Remove {@traveler.name}"
      disabled={not @traveler.may_change}
      on.click={await remove(@traveler)}
    >
      <Icon name={icons.x}/>
    </button>
  </div>
}

view HandlingButton(traveler: ListedTraveler) {
  if traveler.settlement is not none {
    <button
      class="small"
      aria-label="Undo settling {traveler.name}"
      on.click={await Server.settling.undo(as_shown(traveler))}
    >
      "Undo"
    </button>
  } else if traveler.is_mine {
    <button
      class="small"
      aria-label="Hand back {traveler.name}"
      on.click={await Server.handling.hand_back(as_shown(traveler))}
    >
      "Hand back"
    </button>
  } else if traveler.handler is some(handler) {
    <button
      class="ghost small"
      aria-label="Take over {traveler.name}"
      on.click={await take_over(traveler, handler)}
    >
      "Take over"
    </button>
  } else {
    <button
      class="small"
      aria-label="Take {traveler.name}"
      on.click={await Server.handling.take_charge(as_shown(traveler))}
    >
      "Take"
    </button>
  }
}

pub view Handler(traveler: ListedTraveler) {
  if traveler.is_mine {
    <span class="handler badge primary">"Yours"</span>
  } else if traveler.handler is some(name) {
    <span class="handler">"With {name}"</span>
  } else if traveler.settlement is none {
    <span class="handler muted">"Untaken"</span>
  }
}

fn take_over(traveler: ListedTraveler, handler: Str) {
  if await dialog.confirm("Take over {traveler.name} from {handler}?", accept: "Take over") {
    await Server.handling.take_charge(as_shown(traveler), is_takeover: true)
  }
}

fn remove(traveler: ListedTraveler) {
  if await dialog.confirm(
    "Take {traveler.name} off this list?",
    detail: "They leave both their flight and Calls, and their trail goes too.",
    accept: "Remove",
    is_destructive: true,
  ) {
    await Server.travelers.remove(as_shown(traveler))
  }
}
