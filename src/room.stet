// Keeps room in memory to end every snooze. The store refuses even the timer's changes once memory
// is 77% full, so a request is refused as if each sleeper had already ended.
import error
import runtime
import server/http { Request, Response, SignedIn }
import server/saved_state
import ./condition { Condition }
import ./state { database, State }

// The most that memory grows by as a snooze with these parts ends. Any part may be a reason, both
// in the follow-up and in its history, and `Grounds` copy the snooze. slow/full_memory.py tries
// these figures, so run it when one of those types changes.
pub fn bytes_to_end(parts: [Condition]) -> Size {
  600 + parts.sum(part => match part {
    :event(kind) => 400 + 4 * kind.size
    :done(_) => 450
    else => 250
  })
}

// The room that every team's sleepers need. Those that wait on a follow-up count twice, since its
// cancellation rewrites them all in one change, and the old rows stay until that's saved.
pub fn kept_for(state: State) -> Int {
  waiters = state.follow_ups.sum_by(it => it.bytes_to_end, true)
  others = state.follow_ups.sum_by(it => it.bytes_to_end, false)
  others + waiters + min(waiters, most_told_in_a_turn)
}

// That's 1,200 of the largest.
const most_told_in_a_turn = 40_000_000

// How full memory may be for each kind of write. The gaps take up the writes that are in flight.
pub table Write | percent: Int {
  addition      | 70
  upkeep        | 75  // It only edits what's there, so a full server's teams can go on working.
}

// Like `database.write`, but fails with 507 if the change leaves too little room.
pub fn write(
  kind: Write,
  request: Request,
  caller: SignedIn<Text>,
  change: saved_state.Edit<State, Response>,
) -> Response {
  free = free_bytes(kind)  // A change can't measure this itself.
  database.write(request, caller, (state, tx) => {
    response = change(edit state, edit tx)
    check_fits(state, free)
    response
  })
}

// For an addition that a library makes.
pub fn check_can_add() { check_fits(database.state(), free_bytes(:addition)) }

// It's none if memory has no limit.
fn free_bytes(kind: Write) -> Int? {
  (try runtime.read(:memory_limit)) / 100 * kind.percent - (try runtime.read(:memory_long_lived))
}

fn check_fits(state: State, free: Int?) {
  if free is some(bytes) and kept_for(state) > bytes {
    full = error.new_with_cause(507, "memory is full, so nothing was saved", :no_memory, "memory")
    fail error.with_client_message(full, "there's no room to save it")
  }
}
