// Puts follow-ups to sleep, and ends their snoozes. Every change of status goes through here,
// apart from reopening, which is in retraction.stet.
import error
import server/http
import server/private_rows { Private }
import server/saved_state { Tx }
import ./access { Scope }
import ./follow_up { Change, End, FollowUp, Grounds, PastSnooze, Sleep, Status }
import ./news
import ./room
import ./snooze { Snooze }
import ./forecast { Happening }
import ./state { State }

// Gives an open follow-up a new snooze, in place of any that it has.
pub fn put_to_sleep(edit state: State, scope: Scope, id: Str, take snooze: Snooze, change: Change) {
  claim state.keeps_snoozes_of(old state)

  var item = scope.follow_up(state, id)
  file_snooze(edit state, scope, id, item, :replaced, change)
  item.times_snoozed += 1
  item.status = :asleep(Sleep(snooze, scope.calendar))
  scope.save(edit state, id, item)
}

pub type Move = wake | finish | cancel

// Wakes or closes an open follow-up, which ends any snooze that it has. If it closes, those that
// wait on it are told.
pub fn apply(edit state: State, scope: Scope, id: Str, move: Move, change: Change) {
  claim state.keeps_snoozes_of(old state)
  claim state.keeps_history_of(old state)

  var item = scope.follow_up(state, id)
  (end, status) = match move {
    :wake => (End.woken, Status.awake(change))
    :finish => (End.done, Status.done(change))
    :cancel => (End.canceled, Status.canceled(change))
  }

  file_snooze(edit state, scope, id, item, end, change)
  item.status = status
  scope.save(edit state, id, item)

  what: Happening = match move {
    :wake => return
    :finish => :done(id)
    :cancel => :canceled(id)
  }

  news.announce_closing(edit state, scope, id, what, change.at)
}

// Adds the follow-up's snooze, if it has one, to its history.
fn file_snooze(edit state: State, scope: Scope, id: Str, item: FollowUp, end: End, change: Change) {
  :asleep(sleep) = item.status else return
  past = PastSnooze { snooze: sleep.snooze, end, change }
  state.past_snoozes.insert((scope.id(), id, item.times_snoozed), Private(scope.id(), past))
}

// Ends the team's due snoozes before a request's change, so that its effect doesn't depend on
// whether the timer has run yet, and then ends those that the change made due.
pub fn with_catch_up(
  edit state: State,
  scope: Scope,
  now: Moment,
  change: fn(edit State) fails error.Error,
) {
  if has_backlog(state, scope, now) or not end_some_due(edit state, scope, now) {
    busy = error.unavailable("the team's follow-ups are still waking", code: "still_waking")
    fail error.with_retry_after(busy, 1s)
  }

  change(edit state)
  _ = end_some_due(edit state, scope, now)
}

// Other writers wait for a request's change, so it leaves a larger backlog to the timer.
const rows_per_request = 1_000

// That many of the largest snoozes take longer than a request is usually given.
pub const route_options = http.Options { cpu: 5s }

// Other writers wait for the timer too, and it makes one change after another.
const rows_per_turn = 200

// A change is held twice while it's saved, which a full server has little room for.
const bytes_per_turn = 256 << 10

// The timer's turn for a team.
pub fn on_due(edit state: State, edit tx: Tx, team: Str) {
  claim state.keeps_snoozes_of(old state)

  tx.allow_when_full()  // room.stet has kept room for this.
  scope = access.scope_for_timer(state, team)
  kept = room.kept_for(state)
  var rows = 0
  while first_due(state, scope, tx.now, 1) is [(_, id)] {
    if rows >= rows_per_turn or kept - room.kept_for(state) >= bytes_per_turn { return }
    rows += rows_to_end(state, scope, id)
    end_snooze(edit state, scope, id)
  }
}

// Returns whether that left none due.
fn end_some_due(edit state: State, scope: Scope, now: Moment) -> Bool {
  claim state.keeps_snoozes_of(old state)
  claim state.keeps_history_of(old state)

  var rows = 0
  while first_due(state, scope, now, 1) is [(_, id)] {
    if rows >= rows_per_request { return false }
    rows += rows_to_end(state, scope, id)
    end_snooze(edit state, scope, id)
  }

  true
}

// Whether more is due than a request may end. Finding that out by trying would hold up every other
// writer, and the timer, for work that's then thrown away.
fn has_backlog(state: State, scope: Scope, now: Moment) -> Bool {
  var rows = 0
  for (_, id) in first_due(state, scope, now, rows_per_request + 1) {
    if rows >= rows_per_request { return true }
    rows += rows_to_end(state, scope, id)
  }

  false
}

fn rows_to_end(state: State, scope: Scope, id: Str) -> Int {
  1 + state.follow_ups.count_by(it => it.awaited_follow_up, scope.key(id))
}

// The keys of the team's sleepers that end first, of those that end by `now`. They have to end in
// that order, since one ending can change the next.
fn first_due(state: State, scope: Scope, now: Moment, most: Int) -> List<(Text, Text)> {
  team = scope.id()
  state.follow_ups.all_by(it => it.ends_at).under(team).through((team, now)).limit(most).keys()
}

fn end_snooze(edit state: State, scope: Scope, id: Str) {
  claim state.keeps_snoozes_of(old state)
  claim state.keeps_history_of(old state)

  :asleep(sleep) = scope.follow_up(state, id).status else panic("only a sleeper is ever due")
  ending = sleep.snooze.ending()
  move: Move = if ending.why is :unnecessary { :cancel } else { :wake }
  apply(edit state, scope, id, move, Change { at: sleep.ends_at, reason: :snooze_ended(ending) })
  if move is :cancel and not sleep.snooze.event_numbers().is_empty() {
    // A zone's rules may have changed since the timer was set.
    ended_at = max(ending.at, scope.calendar.time(sleep.ends_at))
    grounds = Grounds { snooze: sleep.snooze, ended_at, log_size: state.log_size(scope.id()) }
    state.grounds.insert(scope.key(id), Private(scope.id(), grounds))
  }
}
