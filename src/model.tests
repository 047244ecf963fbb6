// A slow model of a condition, for tests to compare with. It looks neither ahead nor back: it's
// shown each instant in turn, and remembers which parts have settled and on what day.
import random
import time { Date }
import ./condition { Condition, Delay, Unless }

pub type Standing = waiting | came_true(Int) | never_can | not_needed

// What happens at one instant.
pub data Instant {
  day: Int,
  events: List<Text> = [],
  account: Text = "Acme",  // that its events are on
  event_id: Text = "",     // if it has one event, which may be retracted
  done: List<Text> = [],
  canceled: List<Text> = [],
}

pub data Watcher { settled: Map<Text, Standing> = Map() }

pub fn Watcher.look(edit self, condition: Condition, now: Instant, path: Str = "") -> Standing {
  if @settled.get(path) is some(known) { return known }
  standing: Standing = match condition {
    :date(date) => true_if(now.day >= date.day_number(), now)
    :event(kind) => true_if(now.events.has(kind), now)
    :done(id) => if now.canceled.has(id) { :never_can } else { true_if(now.done.has(id), now) }
    :delay(delay) => match @look(delay.after, now, "{path}/after") {
      :came_true(day) => true_if(now.day - day >= delay.days, now)
      other => other
    }
    :all(group) => {
      parts = @look_at_each(group, now, path)
      if parts.has(:not_needed) {
        :not_needed
      } else if parts.has(:never_can) {
        :never_can
      } else {
        true_if(not parts.has(:waiting), now)
      }
    }
    :any(group) => {
      parts = @look_at_each(group, now, path)
      if parts.any(part => part is :came_true(_)) {
        :came_true(now.day)
      } else if parts.has(:waiting) {
        :waiting
      } else if parts.has(:never_can) {
        :never_can
      } else {
        :not_needed
      }
    }
    :unless(unless) => match @look_at_each([unless.wait_for, unless.cancel_if], now, path) {
      [:waiting | :never_can, :came_true(_)] => :not_needed
      parts => parts[0]
    }
  }

  if standing is not :waiting { @settled[path] = standing }
  standing
}

fn Watcher.look_at_each(edit self, group: [Condition], now: Instant, path: Str) -> List<Standing> {
  var parts = List<Standing>()
  for i, part in group { parts.push(@look(part, now, "{path}/{i}")) }
  parts
}

fn true_if(holds: Bool, now: Instant) -> Standing {
  if holds { :came_true(now.day) } else { :waiting }
}

pub const kinds: List<Text> = ["a", "b", "c"]

const accounts: List<Text> = ["Acme", "ACME", "Acne", "Globex"]

// One more account, in two spellings.
const turkish: List<Text> = ["İpek'in Işık", "ipek’in\u{a0} IŞIK"]

fn is_same_account(one: Str, other: Str) -> Bool {
  one.lower_ascii() == other.lower_ascii() or (turkish.has(one) and turkish.has(other))
}

pub fn draw_account(edit rng: random.Rng) -> Text {
  choices = accounts + turkish
  choices[rng.below(choices.size)]
}

pub fn draw_condition(edit rng: random.Rng, depth: Int, today: Int, ids: [Text]) -> Condition {
  shape = rng.below(if depth == 0 { 3 } else { 9 })
  parts = List.filled_by(
    if shape < 3 { 0 } else { 3 },
    _ => draw_condition(edit rng, depth - 1, today, ids),
  )
  match shape {
    0 => :date(Date.from_day_number(today + 1 + rng.below(8)))
    1 => :event(draw_kind(edit rng))
    2 => :done(ids[rng.below(ids.size)])
    3 => :delay(Delay { days: 1 + rng.below(3), after: parts[0] })
    4 | 5 => :all(parts[..1 + rng.below(3)])
    6 => :any(parts[..1 + rng.below(3)])
    else => :unless(Unless { wait_for: parts[0], cancel_if: parts[1] })
  }
}

// A model of a whole team.
pub data ModelTeam {
  today: Int,
  statuses: Map<Text, Text> = Map(),
  accounts: Map<Text, Text> = Map(),  // Of those that were corrected. The rest are for Acme.
  snoozes: Map<Text, ModelSnooze> = Map(),
  events: List<Text> = [],  // The ids of those that haven't been retracted.

  // The snoozes of those that the service canceled, as they were when they ended.
  unnecessary: Map<Text, ModelSnooze> = Map(),
}

pub data ModelSnooze { until: Condition, wake_by: Int, seen: List<Instant> = [] }

// A snooze sees all that happens in its team, and only heeds the events on this account.
fn ModelSnooze.status(self, account: Str) -> Text {
  var watcher = Watcher {}
  for instant in @seen {
    is_heeded = is_same_account(instant.account, account)
    standing = if is_heeded {
      watcher.look(@until, instant)
    } else {
      watcher.look(@until, Instant { ..instant, events: [] })
    }

    if standing is :came_true(_) | :never_can or instant.day == @wake_by { return "awake" }
    if standing is :not_needed { return "canceled" }
  }

  "asleep"
}

// Shows every snooze the instant, along with each cancellation that it leads to.
pub fn ModelTeam.pass(edit self, instant: Instant) {
  for _, edit snooze in @snoozes { snooze.seen.push(instant) }
  while @first_to_end() is some((id, status)) {
    @statuses[id] = status
    if status != "canceled" { continue }
    @unnecessary[id] = @snoozes.get(id) else panic("a sleeper has a snooze")
    for _, edit snooze in @snoozes { snooze.seen[snooze.seen.size - 1].canceled.push(id) }
  }
}

pub fn ModelTeam.log(edit self, event_id: Str, kind: Str, account: Str) {
  @events.push(event_id)
  @pass(Instant { day: @today, events: [kind], account, event_id })
}

fn ModelSnooze.leave_out(edit self, event: Str) {
  for edit instant in @seen {
    if instant.event_id == event { instant.events.clear() }
  }
}

// Takes an event back, and returns the follow-ups that come back.
pub fn ModelTeam.retract(edit self, event: Str) -> List<Text> {
  @events.retain(id => id != event)
  for _, edit snooze in @unnecessary { snooze.leave_out(event) }
  reopened = @unnecessary.filter((id, snooze) => snooze.status(@account(id)) != "canceled").keys()
  for id in reopened {
    @statuses[id] = "awake"
    _ = @unnecessary.swap_remove(id)
  }

  for _, edit snooze in @snoozes {
    snooze.leave_out(event)
    for edit instant in snooze.seen { instant.canceled.retain(id => not reopened.has(id)) }
  }

  @pass(Instant { day: @today })
  reopened
}

fn ModelTeam.account(self, id: Str) -> Text { @accounts.get(id) else "Acme" }

pub fn ModelTeam.correct(edit self, id: Str, account: Str) {
  @accounts[id] = account
  @pass(Instant { day: @today })
}

pub fn ModelTeam.open(self) -> List<Text> {
  @statuses.filter((_, status) => status is "awake" | "asleep").keys()
}

fn ModelTeam.first_to_end(self) -> (Text, Text)? {
  for id, status in @statuses {
    if status != "asleep" { continue }
    now = (@snoozes.get(id) else panic("a sleeper has a snooze")).status(@account(id))
    if now != "asleep" { return (id, now) }
  }

  none
}

// A random step, which a test takes in both the model and the real thing.
pub type Step = log(kind: Text, account: Text) | retract(Text) | correct(id: Text, account: Text)

pub fn draw_kind(edit rng: random.Rng) -> Text { kinds[rng.below(kinds.size)] }

pub fn draw_event(edit rng: random.Rng, account: Str = "Acme") -> Step {
  :log(kind: draw_kind(edit rng), account: account)
}

// Logs an event on any account, or moves an open follow-up to one.
pub fn ModelTeam.draw_event_or_correction(self, edit rng: random.Rng) -> Step {
  (account, open) = (draw_account(edit rng), @open())
  if open.is_empty() or rng.below(2) == 0 { return draw_event(edit rng, account) }
  :correct(id: open[rng.below(open.size)], account: account)
}

// Logs an event `logs` times in `out_of`, and otherwise retracts one of the last `recent`.
pub fn ModelTeam.draw_event_or_retraction(
  self,
  edit rng: random.Rng,
  logs: Int,
  out_of: Int,
  recent: Size,
) -> Step {
  if @events.is_empty() or rng.below(out_of) < logs { return draw_event(edit rng) }
  choices = @events.last_items(recent)
  :retract(choices[rng.below(choices.size)])
}
