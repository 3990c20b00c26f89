// What happened to the past flights that were once where this delay is now.
import fields
import time
import extra/data_table
import ../../share/airport_time { slip_text, span_text }
import ../../share/odds { Ending, spare_needed, tally }
import ../../src/model/comparison { Comparison }
import ../../src/shown { ShownDelay }
import ./latest { latest_step }
import ./parts { SpareMinutes }
import ./slip_chart { SlipChart, slip_of }
import ./words { all_left_text, ordinal }

// With fewer flights than this, the panel warns that they say little.
const enough_flights = 5

// `comparisons` are the flights that were still there when they were this `overdue`, and `left_out`
// counts those that had gone.
pub view OutlookPanel(
  delay: ShownDelay,
  comparisons: List<Comparison>,
  left_out: Int,
  overdue: Int,
  spare: Int,
  on.spare: Int,
) {
  stage = "{ordinal(delay.steps.size)} postponement for {latest_step(delay).reason.name}"

  <section class="card stack outlook">
    <h2>"Will it leave in time?"</h2>
    if comparisons.is_empty() {
      <p class="empty">
        if left_out == 0 {
          "No finished flight has had its {stage}, so there's nothing to compare yet."
        } else {
          "{all_left_text(left_out)}, {span_text(overdue)} after the promise. That leaves none to compare, so ask the airline for a new time."
        }
      </p>
    } else {
      <SpareMinutes minutes={spare} on.change={on.spare(value)}/>
      <Headline
        endings={comparisons.map(it => it.ending)}
        stage={stage}
        spare={spare}
        overdue={overdue}
      />
      if overdue > 0 {
        <p class="alert warning">
          "The promised time passed {span_text(overdue)} ago, so spare minutes run from now. "
          "This leaves out {left_out.with_noun("flight", "flights")} that had left by this point. "
          "The times below are from the promise. Ask the airline for a new one."
        </p>
      }
      <SlipChart comparisons={comparisons} spare={spare} overdue={overdue}/>
      <Tendencies comparisons={comparisons} spare={spare} overdue={overdue}/>
      <details>
        <summary>"List these flights"</summary>
        <ComparisonTable comparisons={comparisons}/>
      </details>
    }
  </section>
}

view Headline(endings: List<Ending>, stage: Str, spare: Int, overdue: Int) {
  live counts = tally(endings, spare, overdue)
  live limit = if spare < 0 {
    "at least {span_text(spare)} before"
  } else {
    "within {span_text(spare)} of"
  }

  <div class="headline" role="status">
    <strong>"{@counts.in_time} of {@counts.total}"</strong>
    <div>
      <p>
        "past flights on their {stage} left {@limit} "
        if overdue > 0 { "this point." } else { "the time promised then." }
      </p>
      <ul class="legend">
        <li class="in_time">"{@counts.in_time} in time"</li>
        <li class="too_late">"{@counts.too_late} too late"</li>
        <li class="canceled">"{@counts.canceled} canceled"</li>
      </ul>
    </div>
    if @counts.total < enough_flights { <span class="badge warning">"Few flights to go on"</span> }
  </div>
}

view Tendencies(comparisons: List<Comparison>, spare: Int, overdue: Int) {
  live endings = comparisons.map(it => it.ending)
  live stopped_here = tally(
    comparisons.filter(it => it.later_postponements == 0).map(it => it.ending),
    spare,
    overdue,
  )

  <dl class="stats">
    <div><dt>"Half had left by"</dt><SpareNeeded minutes={spare_needed(@endings, 50)}/></div>
    <div><dt>"8 in 10 had left by"</dt><SpareNeeded minutes={spare_needed(@endings, 80)}/></div>
    <div>
      <dt>"Postponed again"</dt>
      <dd>"{comparisons.size - @stopped_here.total} of {comparisons.size}"</dd>
    </div>
  </dl>
  if 0 < @stopped_here.total < comparisons.size {
    <p class="muted">
      "Of the {@stopped_here.total} that had no further postponement, {@stopped_here.in_time} left in time."
    </p>
  }
}

view SpareNeeded(minutes: Int?) {
  if minutes is some(needed) {
    <dd>{slip_text(needed)}</dd>
  } else {
    <dd tabindex="0" data-tip="Too many were canceled">"Not reached"</dd>
  }
}

data ComparisonRow { id: Text, number: Text, date: time.Date, later_postponements: Int, slip: Int? }

ComparisonRow is fields.Fields

view ComparisonTable(comparisons: List<Comparison>) {
  live rows = comparisons.map(it => ComparisonRow {
    id: it.id,
    number: it.number,
    date: it.date,
    later_postponements: it.later_postponements,
    slip: slip_of(it.ending),
  })

  live columns = [
    data_table.column("number", "Flight"),
    data_table.column("date", "Date"),
    data_table.column("later_postponements", "Later postponements"),
    data_table.column("slip", "Left after the promise"),
  ]
  live table = data_table.table(@rows, row => row.id, @columns, default_sort: "slip")

  <data_table.Table table={@table} label="Compared flights">
    view cell(row, field) {
      match field {
        "number" => <a class="row-link" href="/delays/{row.id}">{row.number}</a>
        "slip" => "{row.slip.map(slip => slip_text(slip)) else "Canceled"}"
        else => "{@table.cell_text(row, field)}"
      }
    }
  </data_table.Table>
  <data_table.Footer table={@table}/>
}
