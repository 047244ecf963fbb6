// Ends a team's snoozes that are due, for a request or for the timer. Other writers wait for each
// change, so one change only ends so many.
import error
import ./access { Scope }
import ./state { State }
import ./waking

// A request leaves a larger backlog to the timer.
const rows_per_request = 1_000

// Ends the team's due snoozes before a request's change, so that its effect doesn't depend on
// whether the timer has run yet, and then ends those that the change made due.
pub fn around(
  edit state: State,
  scope: Scope,
  now: Moment,
  change: fn(edit State) fails error.Error,
) {
  if has_backlog(state, scope, now) or not end_for_request(edit state, scope, now) {
    busy = error.unavailable("the team's follow-ups are still waking", code: "still_waking")
    fail error.with_retry_after(busy, 1s)
  }

  change(edit state)
  _ = end_for_request(edit state, scope, now)
}

// Returns whether that left none due.
pub fn end_for_request(edit state: State, scope: Scope, now: Moment) -> Bool {
  claim state.keeps_snoozes_of(old state)
  claim state.keeps_history_of(old state)

  end_due(edit state, scope, now, rows_per_request, _ => false)
}

// Whether more is due than a request may end. Finding that out by trying would hold up every other
// writer, and the timer, for work that's then thrown away.
fn has_backlog(state: State, scope: Scope, now: Moment) -> Bool {
  var budget = Budget { rows: rows_per_request }
  due = first_due(state, scope, now, rows_per_request + 1)
  not due.all(((_, id)) => budget.spend_on(state, scope, id))
}

// Ends snoozes until about `rows` have been rewritten, or `is_enough`. Returns whether none is left
// due.
pub fn end_due(
  edit state: State,
  scope: Scope,
  now: Moment,
  rows: Int,
  is_enough: pure fn(State) -> Bool,
) -> Bool {
  claim state.keeps_snoozes_of(old state)
  claim state.keeps_history_of(old state)

  var budget = Budget { rows }
  while first_due(state, scope, now, 1) is [(_, id)] {
    if not budget.spend_on(state, scope, id) or is_enough(state) { return false }
    waking.end_snooze(edit state, scope, id)
  }

  true
}

// How many more rows a change may rewrite.
data Budget { rows: Int }

// Counts the sleeper's row and those of all who wait on it, or returns false if none were left.
// They have to be told in the same change, so the last ending may overspend.
fn Budget.spend_on(edit self, state: State, scope: Scope, id: Str) -> Bool {
  if @rows <= 0 { return false }
  @rows -= 1 + state.follow_ups.count_by(it => it.awaited_follow_up, scope.key(id))
  true
}

// The keys of the team's sleepers that end first, of those that end by `now`. They have to end in
// that order, since one ending can change the next.
fn first_due(state: State, scope: Scope, now: Moment, most: Int) -> List<(Text, Text)> {
  team = scope.id()
  state.follow_ups.all_by(it => it.ends_at).under(team).through((team, now)).limit(most).keys()
}
