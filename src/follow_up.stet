// A follow-up: one promise to one account, and where it stands.
import ./calendar { Calendar, TeamTime, start_of }
import ./condition { Kind }
import ./customer { account_key }
import ./happening { Fact }
import ./meaning { has_happened, has_objection }
import ./snooze { Ending, Snooze }
import ./state { Name }

pub type Reason =
  | created
  | by_hand(Text)  // The name of the member who did it.
  | snooze_ended(Ending)
  | reopened(kind: Kind, by: Text)  // The member with that name retracted such an event.

// When and why a follow-up got its status.
pub data Change { at: Moment, reason: Reason }

// `ends_at` is the time of the snooze's `ending()`, for the timer.
pub data Sleep { snooze: Snooze, ends_at: Moment }

pub fn Sleep.new(take snooze: Snooze, calendar: Calendar) -> Sleep {
  claim result.snooze == snooze and result.ends_at == end_time(snooze, calendar)

  Sleep { ends_at: end_time(snooze, calendar), snooze }
}

// Tells the snooze of a fact at the time `now`, and moves its end to suit. Returns whether that
// changed anything.
pub fn Sleep.hear(edit self, fact: Fact, now: Moment, calendar: Calendar) -> Bool {
  claim result or self == old self
  claim @snooze.has_terms_of(old @snooze)

  // An event that's logged late can't end it earlier than it was logged.
  claim if now <= old @ends_at { now <= @ends_at }

  // It then ends at the time of its new ending, or by now if that has passed.
  claim if result {
    end_time(@snooze, calendar) <= @ends_at <= max(end_time(@snooze, calendar), now)
  }

  // No news puts it off past its last waking date.
  claim @ends_at <= max(old @ends_at, calendar.moment(start_of(@snooze.wake_by)))

  // It ignores an event that's backdated to before it was set, and misses no other news. A
  // backdated event is one with no `clock`, as `Event.new` and `Event.fact` claim.
  claim if fact.what is :event(_) and fact.clock is none and fact.at < @snooze.set_at {
    self == old self
  } else {
    any known in @snooze.facts { known.what == fact.what }
  }

  // Any other backdated event is known by its own time. So is the rest, unless the clock went back.
  claim if fact.what is :event(_) and fact.clock is none and @snooze.set_at <= fact.at {
    has_happened(fact.what, @snooze.facts, fact.at)
  }

  claim if @snooze.set_at <= fact.at
      and (every known in old @snooze.facts { known.at <= fact.at }) {
    has_happened(fact.what, @snooze.facts, fact.at)
  }

  // Nothing else is added.
  claim every known in @snooze.facts {
    (old @snooze.facts).has(known) or (known.what == fact.what and known.at >= fact.at)
  }

  at = if fact.is_backdated() { fact.at } else { @snooze.time_of_news(fact.at) }
  if not @snooze.hear(Fact { ..fact, at }) { return false }
  @ends_at = max(end_time(@snooze, calendar), min(now, @ends_at))
  true
}

// Has the snooze forget the facts that are void at the time `now`, and moves its end to suit.
pub fn Sleep.forget(
  edit self,
  is_void: pure fn(Fact) -> Bool,
  missed: [Fact],
  now: Moment,
  calendar: Calendar,
) {
  claim @snooze.has_terms_of(old @snooze)

  // It ends at the time of its new ending, or now if that has passed.
  claim if now <= old @ends_at { @ends_at == max(end_time(@snooze, calendar), now) }
  claim @ends_at <= max(old @ends_at, calendar.moment(start_of(@snooze.wake_by)))

  @snooze.forget(is_void, missed)
  @ends_at = max(end_time(@snooze, calendar), min(now, @ends_at))
}

fn end_time(snooze: Snooze, calendar: Calendar) -> Moment {
  claim result <= calendar.moment(start_of(snooze.wake_by))

  // Short of that, the timer is neither early nor late.
  claim result <= calendar.moment(snooze.ending().at)
  claim if result < calendar.moment(start_of(snooze.wake_by)) {
    result == calendar.moment(snooze.ending().at)
  }

  // The ending is never on a later day, but its day may have been longer under a zone's old rules.
  min(calendar.moment(snooze.ending().at), calendar.moment(start_of(snooze.wake_by)))
}

pub type Status = awake(Change) | asleep(Sleep) | done(Change) | canceled(Change)

// A status without its details.
pub type Stage = awake | asleep | done | canceled

pub data FollowUp {
  title: Name,
  account: Name,
  owner: Text,
  created_at: Moment,
  status: Status,
  times_snoozed: Int = 0,  // This is also the number of its latest snooze.
}

pub fn FollowUp.stage(self) -> Stage {
  match @status {
    :awake(_) => :awake
    :asleep(_) => :asleep
    :done(_) => :done
    :canceled(_) => :canceled
  }
}

pub fn FollowUp.is_open(self) -> Bool { @status is :awake(_) | :asleep(_) }

// Whether that's its account, however it's spelled.
pub fn FollowUp.is_on(self, account: Str) -> Bool {
  @account == account or account_key(@account) == account_key(account)
}

pub fn FollowUp.waits_on(self) -> List<Text> {
  claim every id: Text {
    result.has(id) == (@status is :asleep(sleep) and sleep.snooze.until.has_part(:done(id)))
  }

  if @status is :asleep(sleep) { sleep.snooze.until.follow_ups() } else { [] }
}

// How a snooze ended.
pub table End | label: Str {
  woken       | "Woken"
  replaced    | "Replaced"
  done        | "Done"
  canceled    | "Canceled"
}

// How a snooze ends when its follow-up is given this status.
pub fn Status.end(self) -> End {
  match self {
    :awake(_) => :woken
    :asleep(_) => :replaced
    :done(_) => :done
    :canceled(_) => :canceled
  }
}

pub data PastSnooze { snooze: Snooze, end: End, change: Change }

// What the service canceled a follow-up on, which a retraction may put in doubt. The snooze starts
// as the one in the history, but forgets the events that are retracted.
pub data Grounds {
  snooze: Snooze,
  ended_at: TeamTime,
  log_size: Int,  // Its place in the log by then (happening.stet).
}

// Whether the snooze would still have canceled its follow-up by the time that it did.
pub fn Grounds.hold(self) -> Bool {
  claim if result {
    any then: TeamTime {
      then <= @ended_at and has_objection(@snooze.until, @snooze.facts, then)
    }
  }

  ending = @snooze.ending()
  ending.why is :unnecessary and ending.at <= @ended_at
}
