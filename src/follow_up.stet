// A follow-up: one promise to one account, and where it stands.
import ./snooze { Ending, Snooze }
import ./state { Name }

pub type Reason =
  | created
  | by_hand(Text)  // The name of the member who did it.
  | snooze_ended(Ending)

// When and why a follow-up got its status.
pub data Change { at: Moment, reason: Reason }

// `ends_at` is the time of the snooze's `ending()`, for the timer.
pub data Sleep { snooze: Snooze, ends_at: Moment }

pub type Status = awake(Change) | asleep(Sleep) | done(Change) | canceled(Change)

// A status without its details.
pub type Stage = awake | asleep | done | canceled

pub data FollowUp {
  title: Name,
  account: Name,
  owner: Text,
  created_at: Moment,
  status: Status,
  times_snoozed: Int = 0,  // This is also the number of its latest snooze.
}

pub fn FollowUp.stage(self) -> Stage {
  match @status {
    :awake(_) => :awake
    :asleep(_) => :asleep
    :done(_) => :done
    :canceled(_) => :canceled
  }
}

pub fn FollowUp.is_open(self) -> Bool { @status is :awake(_) | :asleep(_) }

pub fn FollowUp.waits_on(self) -> List<Text> {
  claim every id: Text {
    result.has(id) == (@status is :asleep(sleep) and sleep.snooze.until.has_part(:done(id)))
  }

  if @status is :asleep(sleep) { sleep.snooze.until.follow_ups() } else { [] }
}

// How a snooze ended.
pub table End | label: Str {
  woken       | "Woken"
  replaced    | "Replaced"
  done        | "Done"
  canceled    | "Canceled"
}

pub data PastSnooze { snooze: Snooze, end: End, change: Change }
