// These tests break each rule in rules.stet on purpose. The routes never do, so nothing else
// would notice if a rule were weakened or removed.
import time
import ./bare_state { add_north, add_seat, add_team, created, happened, put_follow_up }
import ./condition { Condition, Kind, Unless }
import ./follow_up { Change, Sleep, Status }
import ./happening { Fact, Retraction }
import ./snooze { Ending, Snooze, Why }

// North, with follow-ups in each state and one event.
fn north() -> State {
  var state = State {}
  _ = add_north(edit state)
  put_follow_up(edit state, "open", :awake(created))
  put_follow_up(edit state, "closed", :done(created))
  put_follow_up(edit state, "asleep", asleep(ends_at: Moment.epoch() + 48h), times_snoozed: 1)
  put_follow_up(edit state, "woken", :awake(created), times_snoozed: 1)
  file_first_snooze(edit state, "woken")
  unless_refused =
    Condition.unless(Unless { wait_for: :event("paid"), cancel_if: :event("refused") })
  put_follow_up(edit state, "chase", asleep(some_snooze(unless_refused)), times_snoozed: 1)
  put_event(edit state, "first", "reply")
  state
}

// Returns whether the rules let `user_id` make this edit to that State.
fn is_allowed(user_id: Str, make_edit: fn(edit State)) -> Bool {
  is_allowed_in(north(), user_id, make_edit)
}

fn is_allowed_in(before: State, user_id: Str, make_edit: fn(edit State)) -> Bool {
  var after = copy before, tx = saved_state.fake_tx(user_id, Moment.epoch())
  make_edit(edit after)
  saved_state.run_rules(before, after, edit tx)
  tx.broken_rule is none
}

fn remove_seat(edit state: State, name: Str) {
  state.seats.remove(("north", name))
  state.rounds.put("north", state.round("north") + 1)
}

fn put_event(edit state: State, id: Str, kind: Kind) {
  event = Event { ..happened(kind, Moment.epoch()), number: state.log_size("north") + 1 }
  state.events.put(("north", id), Private("north", event))
}

test "a team's time zone is fixed" {
  expect not is_allowed("ann", state => add_team(edit state, "north", "Asia/Tokyo"))
}

test "a member founds at most 20 teams" {
  expect is_allowed("ann", state => for i in 1..20 { add_team(edit state, "{i}") })
  expect not is_allowed("ann", state => for i in 1..21 { add_team(edit state, "{i}") })
}

test "a team has a lead, and at most 1,000 members" {
  expect not is_allowed("ann", state => remove_seat(edit state, "ann"))
  count = each(1_000, 1_001)
  var before = north()
  for i in 3..count { add_seat(edit before, "north", "{i}", :manager) }
  put_invitation(edit before, "last", "north", 0)
  expect (count == 1_000) == is_allowed_in(before, "di", state => join(edit state, "di", "last"))
}

test "a lead has at most 1,000 unused invitations to a team" {
  count = each(1_000, 1_001)
  row = Invitation { team: "north", role: :manager, invited_by: "ann", expires_at: Moment.epoch() }
  expect is_allowed("ann", state => for i in 0..count { state.invitations.put("{i}", row) })
    == (count == 1_000)
}

fn put_invitation(edit state: State, hash: Str, team: Str, round: Int) {
  row = Invitation {
    team,
    role: :manager,
    invited_by: "ann",
    expires_at: Moment.epoch() + 1h,
    round,
  }

  state.invitations.put(hash, row)
}

fn join(edit state: State, name: Str, hash: Str) {
  state.invitations.remove(hash)
  add_seat(edit state, "north", name, :manager)
}

// North has removed a member, and has Cy, who owns nothing. There's also South.
fn after_a_removal() -> State {
  var state = north()
  add_seat(edit state, "north", "cy", :manager)
  add_team(edit state, "south")
  state.rounds.put("north", 1)
  state.rounds.put("south", 1)
  put_invitation(edit state, "ended", "north", 0)
  put_invitation(edit state, "current", "north", 1)
  put_invitation(edit state, "to south", "south", 1)
  state
}

test "an invitation stays in the round that it was made in" {
  (hash, round) = (each("new", "ended"), each(1, 2))
  expect (hash == "new" and round == 1) == is_allowed_in(
    after_a_removal(),
    "ann",
    state => put_invitation(edit state, hash, "north", round),
  )
}

test "removing a member ends the team's round" {
  team = each("north", "south")
  expect (team == "north") == is_allowed_in(after_a_removal(), "ann", state => {
    state.seats.remove(("north", "cy"))
    state.rounds.put(team, 2)
  })
}

test "a round that has ended never comes back" {
  expect not is_allowed_in(after_a_removal(), "ann", state => state.rounds.put("north", 0))
  expect not is_allowed_in(after_a_removal(), "ann", state => state.rounds.remove("north"))
}

test "joining a team uses up an invitation from its current round" {
  hash = each("current", "ended", "to south", "unknown")
  expect (hash == "current")
    == is_allowed_in(after_a_removal(), "di", state => join(edit state, "di", hash))
}

test "a follow-up is never removed, or reopened once it's done" {
  expect is_allowed("bo", state => put_follow_up(edit state, "open", :done(created)))
  expect not is_allowed("bo", state => put_follow_up(edit state, "closed", :awake(created)))
  expect not is_allowed("bo", state => state.follow_ups.remove(("north", "open")))
}

test "only the service's own cancellation is undone, and only by reopening it" {
  by_hand = Change { at: Moment.epoch(), reason: :by_hand("bo") }
  (was, is_by_service) = each(
    (Status.canceled(ended_after(0ms, :unnecessary)), true),
    (Status.canceled(by_hand), false),
    (Status.done(by_hand), false),
  )
  status = each(Status.awake(reopened), Status.awake(by_hand), Status.done(reopened))
  var before = canceled_by_reply()
  end_sleep(edit before, "chase", was)
  expect (is_by_service and status == :awake(reopened)) == is_allowed_in(before, "bo", state => {
    retract(edit state, "second")
    state.grounds.remove(("north", "chase"))
    put_follow_up(edit state, "chase", status, times_snoozed: 1)
  })
}

const reopened = Change { at: Moment.epoch(), reason: :reopened(kind: "reply", by: "bo") }

// A snooze that the reply with this number has made unnecessary.
fn ruled_out_by(number: Int) -> Snooze {
  var snooze = some_snooze(:unless(Unless { wait_for: :event("paid"), cancel_if: :event("reply") }))
  _ = snooze.hear(Fact { what: :event("reply"), at: snooze.set_at, log_size: number })
  snooze
}

fn put_grounds(edit state: State, take snooze: Snooze) {
  grounds = Grounds { ended_at: snooze.set_at, snooze, log_size: 4 }
  state.grounds.put(("north", "chase"), Private("north", grounds))
}

// The second of four replies has canceled "chase", and the fourth has been retracted.
fn canceled_by_reply() -> State {
  var state = north()
  for id in ["second", "third", "fourth"] { put_event(edit state, id, "reply") }
  retract(edit state, "fourth")
  end_sleep(edit state, "chase", :canceled(ended_after(0ms, :unnecessary)))
  put_grounds(edit state, ruled_out_by(2))
  state
}

test "a follow-up only reopens when an event that it heard is retracted" {
  event = each("second", "third")
  expect (event == "second") == is_allowed_in(canceled_by_reply(), "bo", state => {
    retract(edit state, event)
    state.grounds.remove(("north", "chase"))
    put_follow_up(edit state, "chase", :awake(reopened), times_snoozed: 1)
  })
}

test "a follow-up only stays canceled on grounds that still hold" {
  (snooze, is_fair) = each<(Snooze?, Bool)>(
    (some(ruled_out_by(3)), true),
    (some(ruled_out_by(2)), false),
    (some(ruled_out_by(4)), false),
    (some(some_snooze()), false),
    (none, false),
  )
  expect is_fair == is_allowed_in(canceled_by_reply(), "bo", state => {
    retract(edit state, "second")
    state.grounds.remove(("north", "chase"))
    if snooze is some(kept) { put_grounds(edit state, kept) }
  })
}

test "no sleeper goes on counting a retracted event" {
  number = each(2, 3, 4)
  var before = canceled_by_reply()
  put_follow_up(edit before, "asleep", asleep(ruled_out_by(3)), times_snoozed: 1)
  expect (number == 2) == is_allowed_in(before, "bo", state => {
    retract(edit state, "third")
    put_follow_up(edit state, "asleep", asleep(ruled_out_by(number)), times_snoozed: 1)
  })
}

test "only its members change a team's work, and the timer only its sleepers" {
  user = each("bo", "cy", "")
  expect (user == "bo") == is_allowed(user, state => put_event(edit state, "second", "paid"))
  expect (user == "bo")
    == is_allowed(user, state => put_follow_up(edit state, "new", :awake(created)))
  expect (user == "bo")
    == is_allowed(user, state => put_follow_up(edit state, "open", :done(created)))
  expect (user != "cy")
    == is_allowed(user, state => end_sleep(edit state, "asleep", :awake(ended_after(0ms))))
}

test "an open follow-up belongs to someone in the team" {
  expect not is_allowed("bo", state => put_follow_up(edit state, "open", :awake(created), "cy"))
  expect not is_allowed("ann", state => remove_seat(edit state, "bo"))
}

test "a team has at most 10,000 open follow-ups" {
  count = each(10_000, 10_001)
  expect is_allowed(
    "bo",
    state => for i in 4..count { put_follow_up(edit state, "{i}", :awake(created)) },
  ) == (count == 10_000)
}

fn some_snooze(
  until: Condition = :event("reply"),
  wake_by: Int = 9,
  set_on: Int = 0,
  log_size: Int = 1,
) -> Snooze {
  now = calendar.TeamTime { day: set_on, elapsed_ms: 0 }
  Snooze(until, time.Date.from_day_number(wake_by), now, 36_500, log_size)
}

fn asleep(snooze: Snooze = some_snooze(), ends_at: Moment = Moment.epoch()) -> Status {
  :asleep(Sleep { snooze, ends_at })
}

fn file_first_snooze(edit state: State, id: Str) {
  past = PastSnooze { snooze: some_snooze(), end: :woken, change: created }
  state.past_snoozes.put(("north", id, 1), Private("north", past))
}

fn end_sleep(edit state: State, id: Str, take status: Status) {
  put_follow_up(edit state, id, status, times_snoozed: 1)
  file_first_snooze(edit state, id)
}

// The service's own ending of a snooze, this long from now.
fn ended_after(wait: Duration, why: Why = :last_date) -> Change {
  Change {
    at: Moment.epoch() + wait,
    reason: :snooze_ended(Ending { ..some_snooze().ending(), why }),
  }
}

test "a snooze never ends itself early, or closes its follow-up with no unless" {
  expect not is_allowed("", state => end_sleep(edit state, "asleep", :awake(ended_after(1ms))))
  expect not is_allowed(
    "",
    state => end_sleep(edit state, "asleep", :canceled(ended_after(0ms, :unnecessary))),
  )
  expect is_allowed(
    "",
    state => end_sleep(edit state, "chase", :canceled(ended_after(0ms, :unnecessary))),
  )
  expect not is_allowed(
    "bo",
    state => put_follow_up(edit state, "open", :canceled(ended_after(0ms, :unnecessary))),
  )
}

test "a snooze cancels its follow-up if it's unnecessary, and otherwise wakes it" {
  why = each(Why.all)
  change = ended_after(0ms, why)
  (status, is_right) = each(
    (Status.awake(change), why != :unnecessary),
    (Status.canceled(change), why == :unnecessary),
    (Status.done(change), false),
  )
  expect is_right == is_allowed("", state => end_sleep(edit state, "chase", status))
}

test "a snooze that ends goes into the history" {
  is_filed = each(true, false)
  expect is_filed == is_allowed("bo", state => {
    put_follow_up(edit state, "asleep", :awake(created), times_snoozed: 1)
    if is_filed { file_first_snooze(edit state, "asleep") }
  })
}

test "a snooze that has ended can't sleep again, though a new one can" {
  expect is_allowed("bo", state => put_follow_up(edit state, "woken", asleep(), times_snoozed: 2))
  is_erased = each(true, false)
  expect not is_allowed("bo", state => {
    put_follow_up(edit state, "woken", asleep(), times_snoozed: 1)
    if is_erased { state.past_snoozes.remove(("north", "woken", 1)) }
  })
}

test "a snooze keeps its condition and its dates until a new one replaces it" {
  other = each(
    some_snooze(:event("paid")),
    some_snooze(wake_by: 10),
    some_snooze(set_on: -1),
    some_snooze(log_size: 0),
  )
  expect not is_allowed(
    "bo",
    state => put_follow_up(edit state, "asleep", asleep(other), times_snoozed: 1),
  )
}

// The team's longest snooze is 365 days, and it's now the start of day 0.
test "a new snooze starts now, within the team's longest, and waits only on its open follow-ups" {
  (snooze, is_fair) = each(
    (some_snooze(wake_by: 365), true),
    (some_snooze(wake_by: 366), false),
    (some_snooze(set_on: -1), false),
    (some_snooze(set_on: 1), false),
    (some_snooze(log_size: 0), false),
    (some_snooze(:all([:done("woken"), :done("asleep")])), true),
    (some_snooze(:all([:done("woken"), :done("closed")])), false),
    (some_snooze(:all([:done("woken"), :done("unknown")])), false),
  )
  expect is_fair == is_allowed(
    "bo",
    state => put_follow_up(edit state, "open", asleep(snooze), times_snoozed: 1),
  )
}

test "a sleeper's timer is never set past its last waking date" {
  (id, lateness) = (each("open", "asleep"), each(0ms, 1ms))
  status = asleep(ends_at: Moment.epoch() + 24h * 9 + lateness)
  expect (lateness == 0ms)
    == is_allowed("bo", state => put_follow_up(edit state, id, status, times_snoozed: 1))
}

test "a new snooze can't keep the later timer of the one before it" {
  timer = each(24h, 48h)
  status = asleep(some_snooze(wake_by: 1), Moment.epoch() + timer)
  expect (timer == 24h) == is_allowed("bo", state => {
    file_first_snooze(edit state, "asleep")
    put_follow_up(edit state, "asleep", status, times_snoozed: 2)
  })
}

test "a sleeper may hear of an event" {
  var snooze = some_snooze()
  expect snooze.hear(Fact { what: :event("reply"), at: snooze.set_at })
  expect is_allowed(
    "bo",
    state => put_follow_up(edit state, "asleep", asleep(snooze), times_snoozed: 1),
  )
}

test "an event is never rewritten or removed" {
  expect is_allowed("bo", state => put_event(edit state, "second", "paid"))
  expect not is_allowed(
    "bo",
    state => edit_event(edit state, "first", event => event.kind = "paid"),
  )
  expect not is_allowed("bo", state => state.events.remove(("north", "first")))
}

const by_bo = Retraction { at: Moment.epoch(), by: "bo", by_name: "bo" }

fn edit_event(edit state: State, id: Str, change: fn(edit Event)) {
  var event = copy open(state.events.get(("north", id)) else panic("that event was logged"))
  change(edit event)
  state.events.put(("north", id), Private("north", event))
}

fn retract(edit state: State, id: Str) {
  edit_event(edit state, id, event => event.retraction = by_bo)
}

test "an event can be retracted, if it has a number, and that's final" {
  var before = north()
  expect is_allowed_in(before, "bo", state => retract(edit state, "first"))
  expect not is_allowed_in(before, "cy", state => retract(edit state, "first"))
  expect not is_allowed_in(before, "bo", state => {
    retract(edit state, "first")
    edit_event(edit state, "first", event => event.note = "Oops")
  })

  retract(edit before, "first")
  other: Retraction? = each(none, some(Retraction { ..by_bo, by: "ann" }))
  expect not is_allowed_in(
    before,
    "ann",
    state => edit_event(edit state, "first", event => event.retraction = other),
  )

  edit_event(edit before, "first", event => event = Event { ..event, number: 0, retraction: none })
  expect not is_allowed_in(before, "bo", state => retract(edit state, "first"))
}

test "at most 1,000 follow-ups wait for the same thing" {
  count = each(1_000, 1_001)
  expect (count == 1_000) == is_allowed("bo", state => {
    for i in 1..count { put_follow_up(edit state, "{i}", asleep(), times_snoozed: 1) }
  })

  waiting = asleep(some_snooze(:done("open")))
  expect (count == 1_000) == is_allowed("bo", state => {
    for i in 0..count { put_follow_up(edit state, "{i}", waiting, times_snoozed: 1) }
  })
}

fn edit_follow_up(edit state: State, id: Str, change: fn(edit FollowUp)) {
  var item = copy open(state.follow_ups.get(("north", id)) else panic("that follow-up was added"))
  change(edit item)
  state.follow_ups.put(("north", id), Private("north", item))
}

test "a sleeper can't join 1,000 others by a change of account" {
  count = each(1_000, 1_001)
  var before = north()
  for i in 1..count {
    put_follow_up(edit before, "{i}", asleep(), times_snoozed: 1)
  }

  edit_follow_up(edit before, "asleep", item => item.account = "Acne")
  expect (count == 1_000) == is_allowed_in(before, "bo", state => {
    edit_follow_up(edit state, "asleep", item => item.account = "ACME")
  })
}

test "a correction never counts as putting a follow-up off" {
  (title, account) = (each("Call", "Visit"), each("Acme", "ACME", "Globex"))
  is_snoozed = each(true, false)
  expect (not is_snoozed or (title == "Call" and account == "Acme")) == is_allowed("bo", state => {
    if is_snoozed {
      put_follow_up(edit state, "open", asleep(), times_snoozed: 1)
    }

    edit_follow_up(edit state, "open", item => item = FollowUp { ..item, title, account })
  })
}

// Of Acme's replies, the third counts and the fourth has been retracted. 0 is one with no number.
test "a sleeper that changes account only counts the new one's events" {
  (number, account) = (each(0, 3, 4), each("Acme", "ACNE", "Globex"))
  var before = canceled_by_reply()
  put_follow_up(edit before, "asleep", asleep(ruled_out_by(number)), times_snoozed: 1)
  edit_follow_up(edit before, "asleep", item => item.account = "Acne")
  is_fair = account == "ACNE" or (account == "Acme" and number == 3)
  expect is_fair == is_allowed_in(before, "bo", state => {
    edit_follow_up(edit state, "asleep", item => item.account = account)
  })
}

test "a team logs at most 1,000,000 events" {
  set_time_limit(480s)
  var full = north()
  for i in 1..999_999 { put_event(edit full, "{i}", "reply") }
  expect is_allowed_in(full, "bo", state => put_event(edit state, "last", "paid"))
  put_event(edit full, "last", "paid")
  expect not is_allowed_in(full, "bo", state => put_event(edit state, "extra", "paid"))
}

test "a team has at most 500,000 follow-ups in all" {
  set_time_limit(120s)
  var full = north()
  for i in full.follow_ups.size()..499_999 { put_follow_up(edit full, "{i}", :done(created)) }
  expect is_allowed_in(full, "bo", state => put_follow_up(edit state, "last", :awake(created)))
  put_follow_up(edit full, "last", :awake(created))
  expect not is_allowed_in(full, "bo", state => put_follow_up(edit state, "extra", :awake(created)))
}

test "a full history stops new snoozes, but lets a sleeper wake" {
  set_time_limit(120s)
  var full = north()
  for i in 1..999_999 { file_first_snooze(edit full, "{i}") }
  expect is_allowed_in(
    full,
    "bo",
    state => put_follow_up(edit state, "open", asleep(), times_snoozed: 1),
  )
  file_first_snooze(edit full, "last")
  expect not is_allowed_in(
    full,
    "bo",
    state => put_follow_up(edit state, "open", asleep(), times_snoozed: 1),
  )
  expect is_allowed_in(full, "", state => end_sleep(edit state, "asleep", :awake(ended_after(0ms))))
}
