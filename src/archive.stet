// The finished delays, a page at a time.
import text_search
import extra/data_table { Query, ServerPage }
import server/backend { User }
import ./model/delay { Delay }
import ./shown { ShownDelay }
import ./state { State }

export query list(_: User, db: State, query: Query) -> ServerPage<ShownDelay> {
  (words, endings, reason_ids) =
    (query.search_words(), query.filter_values("outcome"), query.filter_values("reason"))
  var rows = db.delays.all_with_key(it => it.is_live, false).to_list()
  rows.retain(((_, delay)) => {
    has_words(delay, words)
      and (endings.is_empty()
        or endings.has(if lateness(delay) is none { "canceled" } else { "departed" }))
      and (reason_ids.is_empty()
        or delay.steps.any(step => reason_ids.has(db.surviving_reason(step.reason_id))))
  })

  order = query.order("-date")
  match order.field {
    "flight" => rows.sort_by(((_, delay)) => delay.flight.number[..])
    "steps" => rows.sort_by(((_, delay)) => delay.steps.size)
    "outcome" => rows.sort_by(((_, delay)) => lateness(delay) else Int.max_value())
    else => rows.sort_by(((_, delay)) => delay.flight.scheduled)
  }

  if order.is_descending { rows.reverse() }
  page = query.page_of(rows)
  ServerPage {
    rows: page.rows.map(((id, delay)) => shown.delay(db, id, delay)),
    total: page.total,
    query: page.query,
  }
}

// Returns none for a flight that didn't leave.
fn lateness(delay: Delay) -> Int? {
  some(:departed(minute)) = delay.finish?.outcome else return none
  minute - delay.flight.scheduled
}

// A flight is found by its airports or any of its numbers, with or without the space.
fn has_words(delay: Delay, words: [Text]) -> Bool {
  if words.is_empty() { return true }
  var text = "{delay.flight.number},{delay.flight.origin},{delay.flight.destination}"
  for duplicate in delay.absorbed { text.add(",{duplicate.flight.number}") }
  words.all(word => text_search.contains(text.replace(" ", ""), word))
}
