// Corrects a follow-up's title or account. Reasons look a title up when they're shown, so only an
// account has anything else to put right.
import ./access { Scope }
import ./stand_ins { StandIns }
import ./state { Name, State }

// A sleeper that moves to another account swaps the events that it heard for that account's. If it
// should have ended by now it's left due, so this goes inside `waking.with_catch_up`.
pub fn correct(
  edit state: State,
  scope: Scope,
  id: Str,
  title: Name?,
  account: Name?,
  now: Moment,
) {
  claim state.keeps_snoozes_of(old state)

  var item = scope.follow_up(state, id)
  if account is some(right) and not item.is_on(right) and edit item.status is :asleep(sleep) {
    snooze = sleep.snooze
    logged = StandIns(state, scope, right, snooze.until.kinds(), after: snooze.log_size)
    missed = logged.for_snooze(snooze, state.log_size(scope.id()), scope.calendar)
    sleep.forget(fact => fact.what is :event(_), missed, now, scope.calendar)
  }

  item.title = title else item.title
  item.account = account else item.account
  scope.save(edit state, id, item)
}
