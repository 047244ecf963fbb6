// Follow-ups and snoozes as clients see them.
import json { Json }
import time { Date }
import ./access { Scope }
import ./follow_up { End, FollowUp, PastSnooze, Reason, Stage }
import ./reasons { explain, reopenings, retractions }
import ./snooze { Snooze }
import ./state { State }

pub data SnoozeView { until: json.RawJson, wake_by: Date, set_at: Moment }

fn snooze_view(scope: Scope, snooze: Snooze) -> SnoozeView {
  until = json.encode_deep(snooze.until) catch _ {
    panic("a snooze has too few parts to be that deep")
  }

  SnoozeView {
    until: json.RawJson.read_json(until) else panic("it was just written as JSON"),
    wake_by: snooze.wake_by,
    set_at: scope.calendar.moment(snooze.set_at),
  }
}

pub data FollowUpView {
  id: Text,
  title: Text,
  account: Text,
  owner: Text,
  created_at: Moment,
  times_snoozed: Int,
  status: Stage,
  since: Moment? = none,
  reasons: List<Text> = [],
  snooze: SnoozeView? = none,
  ends_at: Moment? = none,  // When the snooze will end, if nothing more happens.
}

pub FollowUpView is Json

pub fn follow_up_view(state: State, scope: Scope, id: Str) -> FollowUpView {
  item = scope.follow_up(state, id)
  FollowUp { title, account, owner, created_at, times_snoozed, status } = item
  view = FollowUpView { id, title, account, owner, created_at, times_snoozed, status: item.stage() }
  latest = match status {
    :awake(change) | :done(change) | :canceled(change) => change
    :asleep(sleep) => {
      return FollowUpView {
        ..view,
        snooze: snooze_view(scope, sleep.snooze),
        ends_at: sleep.ends_at,
      }
    }
  }

  // A cancellation that has outlasted a retraction rests on other events than it first did.
  reason: Reason = state.grounds.read(
    scope.key(id),
    stored => Reason.snooze_ended(scope.open(stored).snooze.ending()),
  ) else latest.reason
  reasons = explain(state, scope, status.end(), reason)
    + retractions(state, scope, reason)
    + reopenings(state, scope, reason)
  FollowUpView { ..view, since: latest.at, reasons }
}

pub data PastSnoozeView { snooze: SnoozeView, end: End, ended_at: Moment, reasons: List<Text> }
pub PastSnoozeView is Json

pub fn past_snooze_view(state: State, scope: Scope, past: PastSnooze) -> PastSnoozeView {
  PastSnoozeView {
    snooze: snooze_view(scope, past.snooze),
    end: past.end,
    ended_at: past.change.at,
    reasons: explain(state, scope, past.end, past.change.reason),
  }
}
