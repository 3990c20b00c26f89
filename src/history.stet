// Who did what to each delay, for whoever takes it over or has to check it.
import server/backend { Tx, User }
import ./access
import ./account
import ./state { Event, State }

// `deed` follows the agent's name, as in "reopened it".
pub fn record(edit db: State, edit tx: Tx, delay_id: Str, deed: Str) {
  db.history.insert((delay_id, tx.new_id()), Event { agent_id: tx.user_id, at: tx.now, deed })
}

pub data ListedEvent { key id: Text, agent: Text, at: Moment, deed: Text }

// The newest comes first.
export query list(_: User, db: State, delay_id: Text) -> List<ListedEvent> {
  rows = db.history.all().under(access.delay(db, delay_id).id).reversed().to_list()
  rows.map(((key, event)) => ListedEvent {
    id: key.1,
    agent: account.name_of(db, event.agent_id),
    at: event.at,
    deed: event.deed,
  })
}
