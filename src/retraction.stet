// Takes back an event, and undoes what can be undone of its effect on the follow-ups that heard it.
import server/private_rows { Private }
import ./access { Scope }
import ./follow_up { Change }
import ./happening { Event, Retraction }
import ./look_back { LoggedEvents }
import ./news
import ./state { State }

// The event has to be a numbered one that still counts. Snoozes that should have ended by now are
// left due, so this goes inside `catch_up.around`. Returns the follow-ups that came back.
pub fn retract(
  edit state: State,
  scope: Scope,
  id: Str,
  event: Event,
  retraction: Retraction,
) -> List<Text> {
  state.events.put(scope.key(id), Private(scope.id(), Event { ..event, retraction }))
  undo_effects(edit state, scope, event, retraction)
}

fn undo_effects(
  edit state: State,
  scope: Scope,
  event: Event,
  retraction: Retraction,
) -> List<Text> {
  claim state.keeps_snoozes_of(old state)

  now = retraction.at
  logged = LoggedEvents(state, scope, event.account, [event.kind])
  forget_event(edit state, scope, event, logged, now)
  reopened = judge_again(edit state, scope, event, logged)
  change = Change { at: now, reason: :reopened(kind: event.kind, by: retraction.by_name) }
  for item in reopened { reopen(edit state, scope, item, change, heir: retraction.by) }
  forget_cancellations(edit state, scope, reopened, now)
  reopened
}

// Each sleeper that heard it goes by the next such event instead, if there is one.
fn forget_event(edit state: State, scope: Scope, event: Event, logged: LoggedEvents, now: Moment) {
  claim state.keeps_snoozes_of(old state)

  log_size = state.log_size(scope.id())
  for (_, id) in news.waiting_for(state, scope, event) {
    :asleep(sleep) =
      scope.follow_up(state, id).status else panic("only a sleeper waits for something")
    if not sleep.snooze.event_numbers().has(event.number) { continue }
    others = logged.earliest_for(sleep.snooze, log_size, scope.calendar)
    news.forget(edit state, scope, id, fact => fact.event_number() == event.number, others, now)
  }
}

// Takes the event out of the grounds for each cancellation, and returns those that no longer hold.
fn judge_again(edit state: State, scope: Scope, event: Event, logged: LoggedEvents) -> List<Text> {
  claim identical(state, State { ..old state, grounds: state.grounds })

  var overturned = List<Text>()
  for (key, stored) in state.grounds
      .all_with_key(it => it.event, (scope.id(), event.number))
      .to_list() {
    var grounds = copy scope.open(stored)
    others = logged.earliest_for(grounds.snooze, grounds.log_size, scope.calendar)
    grounds.snooze.forget(fact => fact.event_number() == event.number, others)
    if grounds.hold() {
      state.grounds.put(key, Private(scope.id(), grounds))
    } else {
      state.grounds.remove(key)
      overturned.push(key.1)
    }
  }

  overturned
}

// It goes to `heir` if its owner has left the team.
fn reopen(edit state: State, scope: Scope, id: Str, change: Change, heir: Str) {
  claim state.keeps_snoozes_of(old state)

  var item = scope.follow_up(state, id)
  item.status = :awake(change)
  if not state.seats.has(scope.key(item.owner)) { item.owner = heir }
  scope.save(edit state, id, item)
}

// A sleeper may name many of those that came back, so it forgets them all in one step.
fn forget_cancellations(edit state: State, scope: Scope, reopened: [Text], now: Moment) {
  claim state.keeps_snoozes_of(old state)

  var waiters = Set<Text>()
  for id in reopened {
    state.follow_ups.scan_ids_by(it => it.awaited_follow_up, scope.key(id), ((_, waiter)) => {
      _ = waiters.add(waiter)
    })
  }

  is_back = Set.of(reopened)
  for id in waiters {
    news.forget(
      edit state,
      scope,
      id,
      fact => fact.what is :canceled(other) and is_back.has(other),
      [],
      now,
    )
  }
}
