// Helpers for the tests that work on a `State` with no server. Those are fast enough to try
// thousands of runs, and can build data that no route would. Day 0 begins at `Moment.epoch()`.
import time { Date }
import server/private_rows { Private }
import ./access { Scope }
import ./calendar { TeamTime, ZoneName }
import ./condition { Condition, Kind, Unless }
import ./correction
import ./follow_up { Change, FollowUp, Status }
import ./happening { Event, Retraction }
import ./news
import ./retraction
import ./snooze { Snooze }
import ./state { Role, Seat, State, Team }
import ./waking

pub fn add_team(edit state: State, id: Str, time_zone: ZoneName = "UTC") {
  team = Team { name: "Sales", time_zone, longest_snooze_days: 365, founder: "ann" }
  state.teams.put(id, Private(id, team))
  add_seat(edit state, id, "ann", :lead)
}

pub fn add_seat(edit state: State, team: Str, name: Str, role: Role) {
  state.seats.put((team, name), Private(team, Seat { name, role }))
}

// Adds the team that these helpers work in, where Ann leads Bo.
pub fn add_north(edit state: State) -> Scope {
  add_team(edit state, "north")
  add_seat(edit state, "north", "bo", :manager)
  access.scope_for_timer(state, "north")
}

pub const created = Change { at: Moment.epoch(), reason: :created }

pub fn put_follow_up(
  edit state: State,
  id: Str,
  take status: Status,
  owner: Str = "bo",
  times_snoozed: Int = 0,
) {
  item = FollowUp {
    title: "Call",
    account: "Acme",
    owner,
    created_at: Moment.epoch(),
    status,
    times_snoozed,
  }

  state.follow_ups.put(("north", id), Private("north", item))
}

pub fn add_awake(edit state: State, id: Str) { put_follow_up(edit state, id, :awake(created)) }

pub fn unless_day(wait_for: Condition, number: Int) -> Condition {
  :unless(Unless { wait_for, cancel_if: :date(Date.from_day_number(number)) })
}

// Its last waking date is day 9.
pub fn add_sleeper(
  edit state: State,
  scope: Scope,
  id: Str,
  until: Condition,
  set_at: Moment = Moment.epoch(),
) {
  add_awake(edit state, id)
  log_size = state.log_size("north")
  snooze = Snooze(until, Date.from_day_number(9), scope.calendar.time(set_at), 365, log_size)
  waking.put_to_sleep(edit state, scope, id, snooze, created)
}

// Logs an event without ending the snoozes that it makes due, and returns it with its number.
pub fn log(edit state: State, scope: Scope, id: Str, event: Event, now: Moment) -> Event {
  Event { account, kind, note, happened_at, logged_by, .. } = event
  numbered = Event(account, kind, note, happened_at, logged_by, now, state.log_size("north"))
  state.events.insert(scope.key(id), Private("north", numbered))
  news.announce_event(edit state, scope, numbered, now)
  numbered
}

pub fn happened(kind: Kind, at: Moment) -> Event {
  Event { account: "Acme", kind, note: "", happened_at: at, logged_by: "ann" }
}

pub fn take_back(
  edit state: State,
  scope: Scope,
  id: Str,
  event: Event,
  now: Moment,
) -> List<Text> {
  retraction.retract(edit state, scope, id, event, Retraction {
    at: now,
    by: "ann",
    by_name: "ann",
  })
}

// What a sleeper has heard, and when it holds that each thing happened.
pub fn heard(state: State, scope: Scope, id: Str) -> List<(Text, TeamTime)> {
  :asleep(sleep) = scope.follow_up(state, id).status else panic("nothing has ended it")
  sleep.snooze.facts.map(fact => ("{fact.what}", fact.at)).sorted()
}

pub fn move_to(edit state: State, scope: Scope, id: Str, account: Text, now: Moment) {
  correction.correct(edit state, scope, id, title: none, account: account, now: now)
}
