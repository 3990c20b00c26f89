// The times that are more likely a slip than true. The forms ask about them, and the server
// refuses one that comes without the answer.
import ./airport_time { day }

pub fn is_early_departure(departed: Int, latest_promise: Int) -> Bool {
  departed < latest_promise - 30
}

pub fn is_far_promise(promised: Int, scheduled: Int) -> Bool { promised > scheduled + day }
