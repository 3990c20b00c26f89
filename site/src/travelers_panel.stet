// The travelers on a delay, each with the minutes that they have left and the odds that go with
// them.
import icons { Icon }
import widgets/relative_time { RelativeTime }
import ../../share/odds { Ending }
import ../../src/call_list { Call }
import ../../src/shown { ListedSettlement, ListedTraveler, ShownDelay }
import ../../src/travelers
import ./clock
import ./layout { Field }
import ./parts { FormButtons, TitledDialog }
import ./prospects { Prospects }
import ./time_field { TimeEntry, TimeField }
import ./time_guess { TimeGuess }
import ./traveler_buttons { Handler, TravelerButtons }
import ./traveler_forms { OpenForm }

pub view TravelersPanel(
  delay: ShownDelay,
  listed: List<ListedTraveler>,
  endings: List<Ending>,
  chosen_id: Text?,
  on.choose: Text,
  on.open: OpenForm,
) {
  var is_adding = false

  <section class="card stack travelers">
    <div class="row">
      <h2>"Travelers"</h2>
      if delay.outcome is not some(:departed(_)) {
        <button class="small end" on.click={@is_adding = true}>
          <Icon name={icons.user_plus}/>"Add a traveler"
        </button>
      }
    </div>
    if listed.is_empty() {
      <p class="muted">
        if delay.outcome is none {
          "Add someone's deadline, and their spare minutes will follow each new time."
        } else {
          "Add anyone who needs another flight."
        }
      </p>
    } else {
      <ul class="list" tabindex="-1">
        for row in listed {
          <li class.chosen={row.id == chosen_id}>
            <div class="traveler">
              <button
                class="plain"
                aria-pressed={row.id == chosen_id}
                disabled={
                  row.settlement is not none or (delay.outcome is none and row.deadline < clock.now)
                }
                on.click={on.choose(row.id)}
              >
                {row.name}
              </button>
              <small>
                "Must leave by {delay.flight.time_text(row.deadline)}"
                if not row.note.is_blank() { " · {row.note}" }
              </small>
              if row.settlement is some(settlement) {
                <Settled settlement={settlement}/>
              } else {
                <Prospects delay={delay} deadline={row.deadline} endings={endings}/>
              }
            </div>
            <div class="handling">
              <Handler traveler={row}/>
              <TravelerButtons call={Call { delay, traveler: row }} on.open={on.open(value)}/>
            </div>
          </li>
        }
      </ul>
    }
    if @is_adding {
      <TravelerDialog delay={delay} on.close={@is_adding = false}/>
    }
  </section>
}

view Settled(settlement: ListedSettlement) {
  <div class="settlement">
    <p class="success">
      if settlement.rebooking is some(how) { "Rebooked: {how}" } else { "Not traveling" }
    </p>
    <small>"By {settlement.agent}, " <RelativeTime at={settlement.at} is_past={true}/></small>
  </div>
}

view TravelerDialog(delay: ShownDelay, on.close) {
  var deadline = TimeEntry {}

  <TitledDialog title="A traveler on {delay.flight.number}" on.close={on.close()}>
    <form
      on.submit={
        // allow(unchecked-edit): The date is only a suggestion, and this replaces nothing.
        await Server.travelers.add(delay.id, form)
        on.close()
      }
    >
      <Field label="Name or booking code" name="name" required autofocus autocomplete="off"/>
      <TimeField
        label="Must leave by"
        name="deadline"
        guess={TimeGuess.for_deadline(delay, clock.now)}
        entry={edit @deadline}
      />
      <Field
        label="What's at stake"
        name="note"
        placeholder="Connects to the 08:10 to Tokyo"
        autocomplete="off"
      />
      <FormButtons submit="Add" on.cancel={on.close()}/>
    </form>
  </TitledDialog>
}
