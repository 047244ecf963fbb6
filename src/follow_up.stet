// A follow-up: one promise to one account, and where it stands.
import ./state { Name }

pub type Reason =
  | created
  | by_hand(Text)  // The name of the member who did it.

// When and why a follow-up got its status.
pub data Change { at: Moment, reason: Reason }

pub type Status = awake(Change) | done(Change) | canceled(Change)

// A status without its details.
pub type Stage = awake | done | canceled

pub data FollowUp { title: Name, account: Name, owner: Text, created_at: Moment, status: Status }

pub fn FollowUp.stage(self) -> Stage {
  match @status {
    :awake(_) => :awake
    :done(_) => :done
    :canceled(_) => :canceled
  }
}

pub fn FollowUp.is_open(self) -> Bool { @status is :awake(_) }

pub fn FollowUp.since(self) -> Moment {
  match @status {
    :awake(change) | :done(change) | :canceled(change) => change.at
  }
}
