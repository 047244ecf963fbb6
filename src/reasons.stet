// Says in plain sentences why a follow-up woke or closed.
import ./access { Scope }
import ./condition { Condition }
import ./follow_up { End, Reason }
import ./forecast { Cause }
import ./snooze { Ending }
import ./state { State }

pub fn explain(state: State, scope: Scope, end: End, reason: Reason) -> List<Text> {
  match reason {
    :created => ["New, and not snoozed yet."]
    :by_hand(name) => ["{end.label} by {name}."]
    :snooze_ended(ending) =>
      headline(ending) + ending.causes.map(cause => sentence(state, scope, cause))
    :reopened(kind, by) => ["It had been canceled, and is open again.", taken_back(kind, by)]
  }
}

// Says who took back each of the events that a reason gives, if anyone has.
pub fn retractions(state: State, scope: Scope, reason: Reason) -> List<Text> {
  :snooze_ended(ending) = reason else return []
  var sentences = List<Text>()
  for cause in ending.causes {
    :fact(fact) = cause else continue
    key: (Text, Int) = (scope.id(), fact.event_number() else continue)
    (_, stored) = state.events.find(it => it.retracted, key) else continue
    event = scope.open(stored)
    retraction = event.retraction else panic("it's indexed as retracted")
    sentences.push_unique(taken_back(event.kind, retraction.by_name))
  }

  sentences
}

// Says which of the cancellations that a reason gives have been undone.
pub fn reopenings(state: State, scope: Scope, reason: Reason) -> List<Text> {
  :snooze_ended(ending) = reason else return []
  var canceled = List<Text>()
  for cause in ending.causes {
    if cause is :fact(fact) and fact.what is :canceled(id) { canceled.push_unique(id) }
  }

  canceled
    .filter(id => scope.follow_up(state, id).status is not :canceled(_))
    .map(id => "{title(state, scope, id)} has since been reopened.")
}

fn taken_back(kind: Str, name: Str) -> Text { "The event {kind} was taken back by {name}." }

fn headline(ending: Ending) -> List<Text> {
  match ending.why {
    :condition_met => []
    :condition_impossible => ["What it was waiting for can no longer happen."]
    :last_date => ["Its last waking date, {ending.at.date()}, came before its condition was met."]
    :unnecessary => ["It's no longer needed."]
  }
}

fn sentence(state: State, scope: Scope, cause: Cause) -> Text {
  match cause {
    :date(date) => "The date {date} came."
    :fact(fact) => match fact.what {
      :event(kind) => "The event {kind} happened on {fact.at.date()}."
      :done(id) => "{title(state, scope, id)} was done on {fact.at.date()}."
      :canceled(id) => "{title(state, scope, id)} was canceled on {fact.at.date()}."
    }
    :delay(days) => "Then {days.with_noun("day", "days")} passed."
    :without(condition) => "This hadn't happened first: {describe(state, scope, condition)}."
  }
}

fn describe(state: State, scope: Scope, condition: Condition) -> Text {
  match condition {
    :date(date) => "{date}"
    :event(kind) => kind
    :done(id) => "{title(state, scope, id)} being done"
    :delay(delay) =>
      "{delay.days.with_noun("day", "days")} after {describe(state, scope, delay.after)}"
    :all(group) => "({group.map(part => describe(state, scope, part)).join(" and ")})"
    :any(group) => "({group.map(part => describe(state, scope, part)).join(" or ")})"
    :unless(unless) => {
      wanted = describe(state, scope, unless.wait_for)
      "({wanted} unless {describe(state, scope, unless.cancel_if)})"
    }
  }
}

fn title(state: State, scope: Scope, id: Str) -> Text { "'{scope.follow_up(state, id).title}'" }
