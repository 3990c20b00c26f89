// The dialogs about one traveler. A screen draws them outside its rows, so that one stays open when
// its traveler changes group or leaves the list.
import ../../src/access { ListedTraveler }
import ../../src/call_list { Call }
import ../../src/trail
import ./history_panel { EventList }
import ./parts { TitledDialog }

pub type FormKind = trail

// `call` is the traveler as they were when it was opened.
pub data OpenForm { kind: FormKind, call: Call }

pub view TravelerForm(opened: OpenForm, on.close) {
  match opened.kind {
    :trail => <TrailDialog traveler={opened.call.traveler} on.close={on.close()}/>
  }
}

view TrailDialog(traveler: ListedTraveler, on.close) {
  live events = Server.trail.list(traveler.id)

  <TitledDialog title="{traveler.name}'s trail" on.close={on.close()}>
    match @events {
      none => <p class="muted">"Looking…"</p>
      some(none) => <p class="empty">"They've been removed, along with their trail."</p>
      some(some([])) => <p class="empty">"They were added before the desk kept trails."</p>
      some(some(found)) => <EventList events={found} label="Trail"/>
    }
    <footer><button on.click={on.close()}>"Close"</button></footer>
  </TitledDialog>
}
