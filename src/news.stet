// Tells sleepers what has happened, and has them forget what has been undone. That only moves a
// snooze's end, which catch_up.stet then acts on, so a long chain of endings needs no recursion.
import ./access { Scope }
import ./customer { account_key }
import ./follow_up { Sleep }
import ./happening { Event, Fact, Happening }
import ./state { State }

// Tells those that are waiting for it now. A snooze that's set later never hears of it, even in the
// same millisecond: when a retraction or a correction looks back through the log for a snooze, it
// passes over the events that were logged before that was set.
pub fn announce_event(edit state: State, scope: Scope, event: Event, now: Moment) {
  claim state.keeps_snoozes_of(old state)

  fact = event.fact(scope.calendar)
  for (_, id) in waiting_for(state, scope, event) { tell(edit state, scope, id, fact, now) }
}

// The keys of the sleepers that wait for that kind of event on that account.
pub fn waiting_for(state: State, scope: Scope, event: Event) -> List<(Text, Text)> {
  topic: (Text, Text, Text) = (scope.id(), account_key(event.account), event.kind)
  state.follow_ups.all_with_key(it => it.awaited_event, topic).keys()
}

// Tells those that wait on the follow-up `id` that it's done or canceled.
pub fn announce_closing(edit state: State, scope: Scope, id: Str, what: Happening, at: Moment) {
  claim state.keeps_snoozes_of(old state)

  fact = happening.closing(what, scope.calendar.time(at), state.log_size(scope.id()))
  waiters = state.follow_ups.all_with_key(it => it.awaited_follow_up, scope.key(id)).keys()
  for (_, waiter) in waiters { tell(edit state, scope, waiter, fact, at) }
}

fn tell(edit state: State, scope: Scope, id: Str, fact: Fact, now: Moment) {
  claim state.keeps_snoozes_of(old state)

  edit_sleep(edit state, scope, id, sleep => sleep.hear(fact, now, scope.calendar))
}

pub fn forget(
  edit state: State,
  scope: Scope,
  id: Str,
  is_void: pure fn(Fact) -> Bool,
  missed: [Fact],
  now: Moment,
) {
  claim state.keeps_snoozes_of(old state)

  edit_sleep(edit state, scope, id, sleep => {
    sleep.forget(is_void, missed, now, scope.calendar)
    true
  })
}

// `change` returns whether there's anything to save.
inline fn edit_sleep(edit state: State, scope: Scope, id: Str, change: fn(edit Sleep) -> Bool) {
  var item = scope.follow_up(state, id)
  :asleep(sleep) = edit item.status else panic("only a sleeper waits for something")
  if change(edit sleep) { scope.save(edit state, id, item) }
}
