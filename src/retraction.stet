// Takes back an event, and undoes what can be undone of its effect on the follow-ups that heard it.
import server/private_rows { Private }
import ./access { Scope, Viewer }
import ./stand_ins { StandIns }
import ./state { Event, Retraction, State, account_key }

// The event has to be a numbered one that still counts. Snoozes that should have ended by now are
// left due, so this goes inside `waking.with_catch_up`.
pub fn retract(edit state: State, viewer: Viewer, id: Str, event: Event, now: Moment) {
  scope = viewer.scope
  retraction = Retraction { at: now, by: viewer.id, by_name: viewer.name }
  state.events.put(scope.key(id), Private(scope.id(), Event { ..event, retraction }))

  stand_ins = StandIns(state, scope, event)
  correct_sleepers(edit state, scope, event, stand_ins, now)
}

fn correct_sleepers(
  edit state: State,
  scope: Scope,
  event: Event,
  stand_ins: StandIns,
  now: Moment,
) {
  log_size = state.log_size(scope.id())
  topic: (Text, Text, Text) = (scope.id(), account_key(event.account), event.kind)
  for (_, id) in state.follow_ups.all_with_key(it => it.awaited_event, topic).keys() {
    var item = scope.follow_up(state, id)
    :asleep(sleep) = edit item.status else panic("only a sleeper waits for something")
    if not sleep.snooze.event_numbers().has(event.number) { continue }
    others = stand_ins.for_snooze(sleep.snooze, log_size, scope.calendar)
    sleep.forget(fact => fact.event_number() == event.number, others, now, scope.calendar)
    scope.save(edit state, id, item)
  }
}
