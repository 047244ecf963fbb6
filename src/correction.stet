// Corrects a follow-up's title or account. Reasons look a title up when they're shown, so only an
// account has anything else to put right.
import ./access { Scope }
import ./calendar { Calendar }
import ./customer { account_key }
import ./follow_up { Sleep }
import ./happening { Fact }
import ./look_back { LoggedEvents }
import ./state { Name, State }

// A sleeper that moves to another account swaps the events that it heard for that account's. If it
// should have ended by now it's left due, so this goes inside `catch_up.around`.
pub fn correct(
  edit state: State,
  scope: Scope,
  id: Str,
  title: Name?,
  account: Name?,
  now: Moment,
) {
  claim state.keeps_snoozes_of(old state)

  // It never counts as putting the follow-up off, or adds to its history.
  claim identical(state, State { ..old state, follow_ups: state.follow_ups })
  claim if scope.find(old state, id) is some(was) {
    scope.find(state, id) is some(item)
      and item.times_snoozed == was.times_snoozed
      and item.stage() == was.stage()
      and item.title == (title else was.title)
      and item.account == (account else was.account)
  }

  // Only a sleeper's status changes, and not for a new title or a new spelling.
  claim if scope.find(old state, id) is some(was) and scope.find(state, id) is some(item) {
    item.status == was.status
      or (was.status is :asleep(_) and account_key(item.account) != account_key(was.account))
  }

  var item = scope.follow_up(state, id)
  if account is some(right) and not item.is_on(right) and edit item.status is :asleep(sleep) {
    snooze = sleep.snooze
    logged = LoggedEvents(state, scope, right, snooze.until.kinds(), after: snooze.log_size)
    missed = logged.earliest_for(snooze, state.log_size(scope.id()), scope.calendar)
    swap_events(edit sleep, missed, now, scope.calendar)
  }

  item.title = title else item.title
  item.account = account else item.account
  scope.save(edit state, id, item)
}

fn swap_events(edit sleep: Sleep, missed: [Fact], now: Moment, calendar: Calendar) {
  claim sleep.snooze.has_terms_of(old sleep.snooze)

  // No event that it had heard is left to wake or cancel it.
  claim every known in sleep.snooze.facts {
    if known.what is :event(_) {
      any fact in missed { fact.what == known.what and fact.log_size == known.log_size }
    }
  }

  // It still knows of each closing that it had heard of.
  claim every fact in old sleep.snooze.facts {
    if fact.what is :done(_) | :canceled(_) {
      any known in sleep.snooze.facts { known.what == fact.what }
    }
  }

  sleep.forget(fact => fact.what is :event(_), missed, now, calendar)
}
