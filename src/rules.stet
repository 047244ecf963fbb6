// The rules that every change has to pass, whichever route or timer made it. If one is broken,
// nothing is saved. Those with a message are refusals, and the rest are there to catch a bug.
import server/private_rows { Private }
import server/saved_state { Tx }
import ./calendar { Calendar, start_of }
import ./circles
import ./customer { account_key }
import ./follow_up { FollowUp, Grounds }
import ./happening { Event }
import ./snooze { Snooze }
import ./state { State, Team }

// Snoozes are numbered, so one that has ended can only be followed by another with a higher number.
// Until then, it keeps the terms that it was set with.
pub fn keeps_its_snooze(before: FollowUp, after: FollowUp) -> Bool {
  if after.times_snoozed != before.times_snoozed {
    return after.times_snoozed > before.times_snoozed
  }

  :asleep(sleep) = after.status else return true
  :asleep(earlier) = before.status else return false
  (was, now) = (earlier.snooze, sleep.snooze)
  now.until == was.until
    and now.wake_by == was.wake_by
    and now.set_at == was.set_at
    and now.log_size == was.log_size
}

pub fn is_only_retracted(before: Event, after: Event) -> Bool {
  before.number > 0 and before == Event { ..after, retraction: none }
}

pub fn guard_teams(before: State, after: State, edit tx: Tx) {
  State { teams, seats, invitations, events, .. } = after

  tx.guard_rule(
    "a member founds at most 20 teams",
    teams.count_by(it => it.founder, tx.user_id) <= 20,
    message: "You have founded too many teams.",
  )

  tx.guard_rule(
    "a team has a lead",
    seats.all_changes(before.seats, ((team, _), _, _) => seats.count_by(it => it.leads, team) > 0),
    message: "A team needs a lead.",
  )

  tx.guard_rule(
    "a team has at most 1,000 members",
    seats.all_changes(before.seats, ((team, _), _, _) => seats.count_under(team) <= 1_000),
    message: "The team has too many members.",
  )

  tx.guard_rule(
    "a lead has at most 1,000 unused invitations to a team",
    invitations.all_new_values(
      before.invitations,
      row => (row.team, row.round, row.invited_by),
      sender => invitations.count_by(it => it.sender, sender) <= 1_000,
    ),
    message: "You have too many unused invitations.",
  )

  tx.guard_rule(
    "only its members log or retract a team's events",
    events.all_changes(before.events, ((team, _), _, _) => seats.has((team, tx.user_id))),
  )

  tx.guard_rule(
    "a team logs at most 1,000,000 events",
    events.all_changes(before.events, ((team, _), _, _) => events.count_under(team) <= 1_000_000),
    message: "The team has logged too many events.",
  )
}

// `open` looks inside any team's row.
pub fn guard_follow_ups(
  before: State,
  after: State,
  edit tx: Tx,
  open: pure fn(Private<FollowUp>) -> read FollowUp,
) {
  State { follow_ups, past_snoozes, seats, .. } = after

  closing_is_final = follow_ups.all_changes(before.follow_ups, (_, old_row, new_row) => {
    item = open(new_row else return false)
    was = open(old_row else return true)
    was.is_open() or is_reopening(was, item)
  })

  tx.guard_rule(
    "a follow-up is never removed, or changed once it's closed, except to undo the service's own cancellation",
    closing_is_final,
  )

  // The timer has no user, and only deals with those that are asleep.
  changed_by_members = follow_ups.all_changes(before.follow_ups, ((team, _), old_row, _) => {
    seats.has((team, tx.user_id))
      or (tx.user_id == "" and old_row is some(stored) and open(stored).status is :asleep(_))
  })

  tx.guard_rule("only its members and the timer change a team's follow-ups", changed_by_members)

  given_to_members = follow_ups.all_changes(before.follow_ups, ((team, _), _, new_row) => {
    item = open(new_row else return true)
    not item.is_open() or seats.has((team, item.owner))
  })

  none_left_behind = seats.all_changes(before.seats, (seat, _, _) => {
    seats.has(seat) or follow_ups.count_by(it => it.owner, seat) == 0
  })

  tx.guard_rule(
    "an open follow-up belongs to someone in the team",
    given_to_members and none_left_behind,
  )

  // A snooze ends by going into the history, which has one place for it, and it can't come back.
  ends_are_filed = follow_ups.all_changes(before.follow_ups, ((team, id), _, new_row) => {
    item = open(new_row else return true)
    ended = if item.status is :asleep(_) { item.times_snoozed - 1 } else { item.times_snoozed }
    past_snoozes.count_under((team, id)) == ended
  })

  tx.guard_rule("each snooze is either in the history or still asleep", ends_are_filed)

  // Any new circle has to pass through a follow-up that now waits on something new.
  no_circles = follow_ups.all_changes(before.follow_ups, ((team, id), old_row, new_row) => {
    awaited = open(new_row else return true).waits_on()
    if old_row is some(earlier) and open(earlier).waits_on() == awaited { return true }
    not circles.is_in_circle(id, other => {
      if follow_ups.get((team, other)) is some(stored) { open(stored).waits_on() } else { [] }
    })
  })

  tx.guard_rule(
    "follow-ups never wait on one another in a circle",
    no_circles,
    message: "Follow-ups can't wait on one another in a circle.",
  )

  // All who wait for one thing are told in one change, which has to fit in a step of the timer.
  no_crowds = follow_ups.all_changes(before.follow_ups, ((team, _), old_row, new_row) => {
    item = open(new_row else return true)
    if old_row is some(earlier)
        and open(earlier).times_snoozed == item.times_snoozed
        and open(earlier).is_on(item.account) {
      return true
    }

    not joins_a_crowd(after, team, item)
  })

  tx.guard_rule(
    "at most 1,000 follow-ups wait for the same thing",
    no_crowds,
    message: "Too many follow-ups are waiting for the same thing.",
  )

  // Only a new snooze is refused, so that a full history can't keep anything asleep.
  has_room = follow_ups.all_new_values(
    before.follow_ups,
    row => (row.owner, open(row).times_snoozed),
    ((team, times)) => { times == 0 or past_snoozes.count_under(team) < 1_000_000 },
  )

  tx.guard_rule(
    "a team sets about 1,000,000 snoozes at most",
    has_room,
    message: "The team has set too many snoozes.",
  )

  within_quota = follow_ups.all_new_values(
    before.follow_ups,
    row => (row.owner, open(row).is_open()),
    ((team, _)) => {
      follow_ups.count_by(it => it.open, team) <= 10_000 and follow_ups.count_under(team) <= 500_000
    },
  )
  tx.guard_rule(
    "a team has at most 10,000 open follow-ups, and 500,000 in all",
    within_quota,
    message: "The team has too many follow-ups.",
  )
}

// When follow-ups may sleep, and for how long.
pub fn guard_sleepers(
  before: State,
  after: State,
  edit tx: Tx,
  open: pure fn(Private<FollowUp>) -> read FollowUp,
  open_team: pure fn(Private<Team>) -> read Team,
) {
  State { teams, follow_ups, .. } = after

  // A timer that's already set may stay, in case the zone's rules have changed since.
  wakes_in_time = follow_ups.all_changes(before.follow_ups, ((team, _), old_row, new_row) => {
    item = open(new_row else return true)
    :asleep(sleep) = item.status else return true
    if old_row is some(stored)
        and open(stored).times_snoozed == item.times_snoozed
        and open(stored).status is :asleep(earlier)
        and sleep.ends_at <= earlier.ends_at {
      return true
    }

    settings = teams.get(team) else return false
    sleep.ends_at <= Calendar(open_team(settings).time_zone).moment(start_of(sleep.snooze.wake_by))
  })

  tx.guard_rule("a sleeper's timer is never set past its last waking date", wakes_in_time)

  starts_fairly = follow_ups.all_changes(before.follow_ups, ((team, _), old_row, new_row) => {
    item = open(new_row else return true)
    :asleep(sleep) = item.status else return true
    if old_row is some(stored) and open(stored).times_snoozed == item.times_snoozed { return true }

    settings = teams.get(team) else return false
    Team { time_zone, longest_snooze_days, .. } = open_team(settings)
    now = Calendar(time_zone).time(tx.now)
    sleep.snooze.set_at == now
      and sleep.snooze.log_size == after.log_size(team)
      and sleep.snooze.wake_by.day_number() - now.day <= longest_snooze_days
      and item.waits_on()
        .all(id => follow_ups.read((team, id), other => open(other).is_open()) == true)
  })

  tx.guard_rule(
    "a new snooze starts now, within the team's longest, and waits only on its open follow-ups",
    starts_fairly,
  )

  // A snooze can't be set and end by itself in one change, so it's in the row as it was.
  ends_fairly = follow_ups.all_changes(before.follow_ups, (_, old_row, new_row) => {
    status = open(new_row else return true).status
    :awake(change) | :done(change) | :canceled(change) = status else return true
    :snooze_ended(ending) = change.reason else return true
    was = open(old_row else return false).status
    :asleep(sleep) = was else return was == status
    if change.at > tx.now { return false }
    if ending.why is not :unnecessary { return status is :awake(_) }
    status is :canceled(_) and sleep.snooze.until.parts().any(part => part is :unless(_))
  })

  tx.guard_rule(
    "a snooze never ends itself early, and wakes its follow-up unless that's unnecessary",
    ends_fairly,
  )
}

// What a retraction has to leave behind, and that nothing else reopens a follow-up.
pub fn guard_retractions(
  before: State,
  after: State,
  edit tx: Tx,
  open: pure fn(Private<FollowUp>) -> read FollowUp,
  open_event: pure fn(Private<Event>) -> read Event,
  open_grounds: pure fn(Private<Grounds>) -> read Grounds,
) {
  State { events, follow_ups, grounds, .. } = after

  is_forgotten = events.all_changes(before.events, ((team, _), _, new_row) => {
    event = open_event(new_row else return true)
    if event.retraction is none { return true }
    topic: (Text, Text, Text) = (team, account_key(event.account), event.kind)
    sleepers = follow_ups.all_with_key(it => it.awaited_event, topic)
    grounds.count_by(it => it.event, (team, event.number)) == 0 and not sleepers.any(row => {
      open(row.value()).status is :asleep(sleep) and goes_by_retracted(after, team, sleep.snooze)
    })
  })

  tx.guard_rule("no sleeper or cancellation goes on counting a retracted event", is_forgotten)

  grounds_hold = grounds.all_changes(before.grounds, (key, _, new_row) => {
    is_open = follow_ups.read(key, stored => open(stored).is_open()) else return false
    current = open_grounds(new_row else return is_open)
    not is_open and current.hold() and not goes_by_retracted(after, key.0, current.snooze)
  })

  tx.guard_rule("a follow-up only stays canceled on grounds that still hold", grounds_hold)

  reopens_fairly = follow_ups.all_changes(before.follow_ups, (key, old_row, _) => {
    if open(old_row else return true).is_open() { return true }
    earlier = before.grounds.get(key) else return false
    not grounds.has(key) and goes_by_retracted(after, key.0, open_grounds(earlier).snooze)
  })

  tx.guard_rule("a follow-up only reopens when an event that it heard is retracted", reopens_fairly)
}

// What a change of title or account has to leave behind.
pub fn guard_corrections(
  before: State,
  after: State,
  edit tx: Tx,
  open: pure fn(Private<FollowUp>) -> read FollowUp,
) {
  is_not_put_off = after.follow_ups.all_changes(before.follow_ups, (_, old_row, new_row) => {
    was = open(old_row else return true)
    item = open(new_row else return true)
    item.times_snoozed == was.times_snoozed
      or (item.title == was.title and item.account == was.account)
  })

  tx.guard_rule("a correction never counts as putting a follow-up off", is_not_put_off)

  is_forgotten = after.follow_ups.all_changes(before.follow_ups, ((team, _), old_row, new_row) => {
    item = open(new_row else return true)
    :asleep(sleep) = item.status else return true
    open(old_row else return true).is_on(item.account)
      or goes_only_by(after, team, item.account, sleep.snooze)
  })

  tx.guard_rule("a sleeper that changes account only counts the new one's events", is_forgotten)
}

// Whether every event that the snooze knows of is one of that account's, and still counts.
fn goes_only_by(state: State, team: Str, account: Str, snooze: Snooze) -> Bool {
  key = account_key(account)
  not goes_by_retracted(state, team, snooze) and snooze.facts.all(fact => {
    if fact.what is not :event(_) { return true }
    number = fact.event_number() else return false
    state.events.count_by(it => it.account, (team, key, number)) > 0
  })
}

fn goes_by_retracted(state: State, team: Str, snooze: Snooze) -> Bool {
  snooze.event_numbers()
    .any(number => state.events.count_by(it => it.retracted, (team, number)) > 0)
}

fn is_reopening(was: FollowUp, item: FollowUp) -> Bool {
  was.status is :canceled(closing)
    and closing.reason is :snooze_ended(_)
    and item.status is :awake(change)
    and change.reason is :reopened(_, _)
    and item == FollowUp { ..was, status: item.status, owner: item.owner }
}

fn joins_a_crowd(state: State, team: Str, item: FollowUp) -> Bool {
  :asleep(sleep) = item.status else return false
  account = account_key(item.account)
  sleep.snooze.until.parts().any(part => {
    waiting = match part {
      :event(kind) => state.follow_ups.count_by(it => it.awaited_event, (team, account, kind))
      :done(id) => state.follow_ups.count_by(it => it.awaited_follow_up, (team, id))
      else => 0
    }

    waiting > 1_000
  })
}
