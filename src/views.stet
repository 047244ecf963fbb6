// Follow-ups as clients see them.
import json { Json }
import ./follow_up { FollowUp, Stage }

pub data FollowUpView is Json {
  id: Text,
  title: Text,
  account: Text,
  owner: Text,
  created_at: Moment,
  status: Stage,
  since: Moment,
  reasons: List<Text>,
}

pub fn follow_up_view(id: Str, item: FollowUp) -> FollowUpView {
  FollowUp { title, account, owner, created_at, .. } = item
  reasons = match item.status {
    :awake(change) => explain(change.reason, "Woken")
    :done(change) => explain(change.reason, "Done")
    :canceled(change) => explain(change.reason, "Canceled")
  }

  FollowUpView {
    id,
    title,
    account,
    owner,
    created_at,
    status: item.stage(),
    since: item.since(),
    reasons,
  }
}

fn explain(reason: follow_up.Reason, action: Str) -> List<Text> {
  match reason {
    :created => ["New, and not snoozed yet."]
    :by_hand(name) => ["{action} by {name}."]
  }
}
