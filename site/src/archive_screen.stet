// The finished delays, which are what live ones are compared with.
import locale
import extra/data_table { FilterOption, Query }
import ../../share/airport_time { span_text }
import ../../src/archive
import ../../src/reasons
import ../../src/shown { ShownDelay }
import ./layout { Desk }
import ./parts { ReasonBadge }
import ./staircase { SmallStaircase }

const endings: List<FilterOption> = [
  FilterOption { value: "departed", label: "Departed" },
  FilterOption { value: "canceled", label: "Canceled" },
]

fn query_of(search: Str, filter: Str, sort: Str, page: Int, page_size: Int) -> Query {
  Query { search, filter, sort, page, page_size }
}

view ArchiveScreen(
  edit search: Text = "",
  edit filter: Text = "",
  edit sort: Text = "",
  edit page: Int = 1,
  edit page_size: Int = 25,
) at "/past" in Desk {
  live query = query_of(@search, @filter, @sort, @page, @page_size)

  // An awaited call runs before the view is drawn, so it can use the parameters, but not `query`.
  live found = await Server.archive.list(query_of(@search, @filter, @sort, @page, @page_size))
  live choices = await Server.reasons.choices(with_retired: true)
  live columns = [
    data_table.column("flight", "Flight"),
    data_table.column("date", "Date"),
    data_table.column(
      "reason",
      "Reasons",
      sortable: false,
      options: @choices.map(it => FilterOption { value: it.id, label: it.wording.name }),
    ),
    data_table.column("steps", "Postponements"),
    data_table.column("outcome", "Outcome", options: endings),
  ]
  live table = data_table.table(
    @found.rows,
    delay => delay.id,
    @columns,
    @query,
    default_sort: "-date",
    server_total: @found.total,
    is_loading: @found.query != @query,
    on.query: (@search, @filter, @sort, @page, @page_size) = value.parts(),
  )

  <title>"Past flights"</title>
  <hgroup>
    <h1>"Past flights"</h1>
    <p>
      "Every delay that the desk has seen to its end. These are what the live ones are compared with."
    </p>
  </hgroup>
  <data_table.DataTable table={@table} label="Past flights" empty="No delay has finished yet.">
    view cell(delay, field) { <Cell delay={delay} field={field}/> }
  </data_table.DataTable>
}

view Cell(delay: ShownDelay, field: Str) {
  match field {
    "flight" => <span>
      <a class="row-link" href="/delays/{delay.id}">{delay.flight.number}</a> <span class="muted">
        " {delay.flight.route()}"
      </span>
    </span>
    "date" => "{locale.date(delay.flight.date)}"
    "reason" => <span class="row">
      for i, step in delay.steps if delay.steps[..i].all(it => it.reason != step.reason) {
        <ReasonBadge name={step.reason.name} hue={step.reason.hue}/>
      }
    </span>
    "steps" => <div class="step-count">"{delay.steps.size}"<SmallStaircase delay={delay}/></div>
    else => if delay.outcome is some(:departed(minute)) {
      <span class="ending">"Left {span_text(minute - delay.flight.scheduled)} late"</span>
    } else {
      <span class="ending danger">"Canceled"</span>
    }
  }
}
