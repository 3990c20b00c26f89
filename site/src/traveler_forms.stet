// The dialogs about one traveler. A screen draws them outside its rows, so that one stays open when
// its traveler changes group or leaves the list.
import calls { CallError, Seen }
import editing { Draft }
import ../../share/airport_time { day, hour }
import ../../src/access { ListedTraveler, Version }
import ../../src/call_list { Call }
import ../../src/trail
import ../../src/travelers { Details }
import ./clock
import ./correction_forms { SavedTimeField }
import ./history_panel { EventList }
import ./layout { Field }
import ./parts { FormButtons, TitledDialog }
import ./time_field { DateGuess }

pub type FormKind = details | trail

// `call` is the traveler as they were when it was opened.
pub data OpenForm { kind: FormKind, call: Call }

// Give this only a traveler as they were when the agent began, and not one who follows a query.
pub fn as_shown(traveler: ListedTraveler) -> Seen<Version> {
  // allow(unchecked-edit): A row's own decision would start over whenever the row changed group.
  Seen.of(traveler.version)
}

// A form goes on showing the traveler as they were, until a save is refused because they've
// changed. It then catches up, so that the agent can look and save again.
pub view TravelerForm(opened: OpenForm, on.close) {
  var call = opened.call

  fn catch_up_and_show(refusal: CallError) {
    if refusal.code == "changed_elsewhere" {
      if await Server.call_list.one(@call.traveler.id) is some(current) { @call = current }
    }

    fail refusal
  }

  match opened.kind {
    :details => <DetailsDialog
      call={@call}
      on.refusal={await catch_up_and_show(value)}
      on.close={on.close()}
    />
    :trail => <TrailDialog traveler={@call.traveler} on.close={on.close()}/>
  }
}

view DetailsDialog(call: Call, on.refusal: CallError, on.close) {
  live traveler = call.traveler
  var draft = Draft.of(Details {
    name: @traveler.name,
    note: @traveler.note,
    deadline: call.delay.flight.clock().wall_time(@traveler.deadline),
  })

  // A typed time gets the date that a new deadline would, unless the saved one is from another day.
  live from = DateGuess.for_deadline(call.delay, clock.now).from
  live near = if @from <= @traveler.deadline < @from + day {
    @from + 12 * hour
  } else {
    @traveler.deadline
  }

  <TitledDialog title="{@traveler.name} on {call.delay.flight.number}" on.close={on.close()}>
    <form
      edits={edit @draft}
      key={@traveler.id}
      on.submit={
        await Server.travelers.update(as_shown(@traveler), form) catch e { await on.refusal(e) }
        await on.close()
      }
    >
      <Field
        label="Name or booking code"
        value={edit @draft.name}
        required
        autofocus
        autocomplete="off"
      />
      <SavedTimeField
        label="Must leave by"
        flight={call.delay.flight}
        near={@near}
        wall={edit @draft.deadline}
      />
      <Field label="What's at stake" value={edit @draft.note} autocomplete="off"/>
      <FormButtons submit="Save" on.cancel={on.close()}/>
    </form>
  </TitledDialog>
}

view TrailDialog(traveler: ListedTraveler, on.close) {
  live events = Server.trail.list(traveler.id)

  <TitledDialog title="{traveler.name}'s trail" on.close={on.close()}>
    match @events {
      none => <p class="muted">"Looking…"</p>
      some(none) => <p class="empty">"They've been removed, along with their trail."</p>
      some(some([])) => <p class="empty">"They were added before the desk kept trails."</p>
      some(some(found)) => <EventList events={found} label="Trail"/>
    }
    <footer><button on.click={on.close()}>"Close"</button></footer>
  </TitledDialog>
}
