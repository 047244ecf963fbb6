// Puts follow-ups to sleep, and ends their snoozes. Every change of status goes through here,
// apart from reopening, which is in retraction.stet.
import server/private_rows { Private }
import ./access { Scope }
import ./follow_up { Change, End, FollowUp, Grounds, PastSnooze, Sleep, Status }
import ./happening { Happening }
import ./news
import ./snooze { Snooze }
import ./state { State }

// Gives an open follow-up a new snooze, in place of any that it has.
pub fn put_to_sleep(edit state: State, scope: Scope, id: Str, take snooze: Snooze, change: Change) {
  claim state.keeps_snoozes_of(old state)

  var item = scope.follow_up(state, id)
  status = Status.asleep(Sleep(snooze, scope.calendar))
  file_snooze(edit state, scope, id, item, status.end(), change)
  item.times_snoozed += 1
  item.status = status
  scope.save(edit state, id, item)
}

pub type Move = wake | finish | cancel

// Wakes or closes an open follow-up, which ends any snooze that it has. If it closes, those that
// wait on it are told.
pub fn apply(edit state: State, scope: Scope, id: Str, move: Move, change: Change) {
  claim state.keeps_snoozes_of(old state)
  claim state.keeps_history_of(old state)

  var item = scope.follow_up(state, id)
  status: Status = match move {
    :wake => :awake(change)
    :finish => :done(change)
    :cancel => :canceled(change)
  }

  file_snooze(edit state, scope, id, item, status.end(), change)
  item.status = status
  scope.save(edit state, id, item)

  what: Happening = match move {
    :wake => return
    :finish => :done(id)
    :cancel => :canceled(id)
  }

  news.announce_closing(edit state, scope, id, what, change.at)
}

// Adds the follow-up's snooze, if it has one, to its history.
fn file_snooze(edit state: State, scope: Scope, id: Str, item: FollowUp, end: End, change: Change) {
  :asleep(sleep) = item.status else return
  past = PastSnooze { snooze: sleep.snooze, end, change }
  state.past_snoozes.insert((scope.id(), id, item.times_snoozed), Private(scope.id(), past))
}

// Ends a snooze that's due, as of the time that it was due.
pub fn end_snooze(edit state: State, scope: Scope, id: Str) {
  claim state.keeps_snoozes_of(old state)
  claim state.keeps_history_of(old state)

  :asleep(sleep) = scope.follow_up(state, id).status else panic("only a sleeper is ever due")
  ending = sleep.snooze.ending()
  move: Move = if ending.why is :unnecessary { :cancel } else { :wake }
  apply(edit state, scope, id, move, Change { at: sleep.ends_at, reason: :snooze_ended(ending) })
  if move is :cancel and not sleep.snooze.event_numbers().is_empty() {
    // A zone's rules may have changed since the timer was set.
    ended_at = max(ending.at, scope.calendar.time(sleep.ends_at))
    grounds = Grounds { snooze: sleep.snooze, ended_at, log_size: state.log_size(scope.id()) }
    state.grounds.insert(scope.key(id), Private(scope.id(), grounds))
  }
}
