// Who may do what. Everyone who is signed in was invited to the desk, and sees all of its work. An
// export that's only for supervisors takes `Staff`.
import calls
import ./model/reason { Reason }
import ./state { State }

pub fn reason(db: State, id: Str) -> Reason {
  db.reasons.get(id) else fail calls.not_found("There's no such reason.")
}
