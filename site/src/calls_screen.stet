// One list of the travelers who may need a call, with the most urgent first.
import extra/data_table { Query }
import extra/text_order
import ../../share/odds { Ending }
import ../../share/urgency { Urgency, urgency }
import ../../src/call_list { Call }
import ../../src/delays
import ../../src/shown { ListedTraveler }
import ./clock
import ./latest { latest_promise }
import ./layout { Desk }
import ./prospects { Prospects }
import ./traveler_buttons { Handler, TravelerButtons }
import ./traveler_forms { OpenForm, TravelerForm }

// How the flights that are like each live delay ended, by its id.
type Endings = Map<Text, List<Ending>>

table Whose | label: Str | if_empty: Str {
  everyone  | "All"      | "There's nobody to call."
  mine      | "Mine"     | "You haven't taken anyone who needs a call."
  untaken   | "Untaken"  | "Nobody is waiting to be taken."
}

fn Whose.includes(self, traveler: ListedTraveler) -> Bool {
  match self {
    :everyone => true
    :mine => traveler.is_mine
    :untaken => traveler.handler is none
  }
}

view CallsScreen(edit whose: Whose = :everyone) at "/calls" in Desk {
  live calls = await Server.call_list.list()
  live board = await Server.delays.board()
  live endings = Map.of(@board, row => (row.delay.id, row.endings))
  live shown = in_order(@calls.filter(it => @whose.includes(it.traveler)))
  live ranked = @shown.map(call => (urgency_of(call, @endings, clock.now), call))
  var has_unfolded = false  // Older can be long, so it isn't drawn until it's wanted.
  var opened: OpenForm? = none

  <title>"Calls"</title>
  <header>
    <hgroup>
      <h1>"Calls"</h1>
      <p>"The nearest deadline comes first. Times are by each departure airport's clock."</p>
    </hgroup>
    <div class="segmented" role="group" aria-label="Whose travelers">
      for choice in Whose.all {
        <button aria-pressed={choice == @whose} on.click={@whose = choice}>{choice.label}</button>
      }
    </div>
  </header>
  if @ranked.is_empty() { <p class="empty">{@whose.if_empty}</p> }
  for group in Urgency.all {
    members = @ranked.filter(it => it.0 == group).map(it => it.1)
    if members.is_empty() { continue }
    <section class="calls {group.name}">
      if group is :older {
        <details on.toggle={@has_unfolded = true}>
          <summary><GroupHeading group={group} count={members.size}/></summary>
          if @has_unfolded {
            <CallTable group={group} calls={members} endings={@endings} on.open={@opened = value}/>
          }
        </details>
      } else {
        <GroupHeading group={group} count={members.size}/>
        <CallTable group={group} calls={members} endings={@endings} on.open={@opened = value}/>
      }
    </section>
  }
  if @opened is some(opened) {
    <TravelerForm opened={opened} on.close={@opened = none}/>
  }
}

fn in_order(calls: [Call]) -> List<Call> {
  calls.sorted_by(it => (it.traveler.deadline, text_order.sort_key(it.traveler.name)))
}

fn urgency_of(call: Call, endings: Endings, now: Int) -> Urgency {
  Call { delay, traveler } = call
  urgency(
    delay.outcome,
    latest_promise(delay),
    traveler.deadline,
    now,
    endings.get(delay.id) else [],
  )
}

view GroupHeading(group: Urgency, count: Int) {
  <h2>
    "{group.title} "
    <span class="badge" class.danger={group is :stranded} class.warning={group is :at_risk}>
      "{count}"
    </span>
  </h2>
}

// Only Older is likely to need a second page.
const page_size = 100

view CallTable(group: Urgency, calls: List<Call>, endings: Endings, on.open: OpenForm) {
  var query = Query { page_size }
  live columns = [
    plain_column("name", "Traveler"),
    plain_column("flight", "Flight", width: 190),
    plain_column("deadline", "Must leave by", width: 130),
    plain_column("prospects", "Outlook", width: 240),
    plain_column("handler", "Handler", width: 120),
    data_table.actions_column("Actions", width: 190),
  ]
  live table =
    data_table.table(calls, call => call.traveler.id, @columns, @query, on.query: @query = value)

  <data_table.Table table={@table} label={group.title}>
    view cell(call, field) {
      if field == "actions" {
        <TravelerButtons call={call} on.open={on.open(value)}/>
      } else {
        <Cell call={call} field={field} endings={endings.get(call.delay.id) else []}/>
      }
    }
  </data_table.Table>
  if @table.page_count > 1 { <data_table.Footer table={@table}/> }
}

// The order is the list's own, so no column sorts.
fn plain_column(field: Str, label: Str, width: data_table.Width? = none) -> data_table.Column {
  data_table.column(field, label, sortable: false, width: width, has_data: false)
}

view Cell(call: Call, field: Str, endings: List<Ending>) {
  Call { delay, traveler } = call
  airport = delay.flight.clock()

  match field {
    "name" => <div class="who">
      <strong class="name">{traveler.name}</strong>
      if not traveler.note.is_blank() { <small class="note">{traveler.note}</small> }
    </div>
    "flight" => <div class="flight">
      <a href="/delays/{delay.id}">{delay.flight.number}</a>
      " " <span class="muted route">{delay.flight.route()}</span>
      <small class="progress">
        match delay.outcome {
          none => "Promised for {airport.time_text(latest_promise(delay))}"
          some(:departed(minute)) => "Left at {airport.time_text(minute)}"
          some(:canceled) => "Canceled"
        }
      </small>
    </div>
    "deadline" => <div>
      <span class="clock">{airport.zoned_text(traveler.deadline)}</span>
      <small>{airport.day_text(traveler.deadline)}</small>
    </div>
    "handler" => <Handler traveler={traveler}/>
    else => <div class="outlook">
      <Prospects delay={delay} deadline={traveler.deadline} endings={endings}/>
    </div>
  }
}
