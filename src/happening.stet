// What happens to a team: the `Event`s that it logs, and the `Fact`s that its snoozes hear. Both
// are saved, so their fields keep these shapes, and this module is what converts between them.
//
// A place in the log is always how many events the team had logged by then, which is
// `State.log_size`. An event counts itself, so the first has place 1.
// - `Event.number` is the event's place, and so is the `log_size` of a fact about it.
// - The `log_size` of a fact about a closing is the place of the last event before it. So sorting
//   facts by `log_size` gives the order that they came in, whatever the clock did.
// - A snooze only counts events whose place is after `Snooze.log_size`, and a cancellation is only
//   judged again on those up to `Grounds.log_size`.
// - An event, a fact or a snooze from before events were numbered has 0 for its place. Nothing says
//   which snoozes heard such an event, so it can't be retracted, or found again once it's
//   forgotten.
//
// An event is backdated if it's dated before it was logged. `Event.new` decides that, once.
// - A backdated event's fact has no `clock`. It counts from its own `at`, and not at all for a
//   snooze that was set after that.
// - Other news is live, and its `clock` is what the clock said. It always counts, and comes after
//   all that a snooze has heard. So if the clock was set back, the snooze gives it a later `at`.
// - Facts from before events were numbered have no `clock` either, and just keep their `at`.
import ./calendar { Calendar, TeamTime }
import ./condition { Kind }
import ./state { Name }

pub type Note = Text where it.size <= 2_000

pub data Event {
  account: Name,
  kind: Kind,
  note: Note,
  happened_at: Moment,
  logged_by: Text,
  number: Int = 0,
  is_backdated: Bool = false,
  retraction: Retraction? = none,
}

// `by` is a member's id. Their name is kept too, since they may leave the team.
pub data Retraction { at: Moment, by: Text, by_name: Text }

// An event that's logged `now`, by a team that has already logged `log_size`.
pub fn Event.new(
  take account: Name,
  take kind: Kind,
  take note: Note,
  happened_at: Moment,
  logged_by: Str,
  now: Moment,
  log_size: Int,
) -> Event {
  claim result.happened_at == happened_at and result.is_backdated == (happened_at < now)

  (number, is_backdated) = (log_size + 1, happened_at < now)
  Event { account, kind, note, happened_at, logged_by, number, is_backdated }
}

pub fn Event.is_numbered(self) -> Bool { @number > 0 }

// What a snooze needs of an event, apart from its kind. It's small enough to sort a million of.
pub data LogEntry { happened_at: Moment, number: Int }

pub fn Event.entry(self) -> LogEntry { LogEntry { happened_at: @happened_at, number: @number } }

pub type Happening = event(Kind) | done(Text) | canceled(Text)

pub data Fact { what: Happening, at: TeamTime, log_size: Int = 0, clock: TeamTime? = none }

pub fn LogEntry.fact(self, kind: Kind, is_backdated: Bool, calendar: Calendar) -> Fact {
  at = calendar.time(@happened_at)
  Fact { what: :event(kind), at, log_size: @number, clock: if is_backdated { none } else { at } }
}

pub fn Event.fact(self, calendar: Calendar) -> Fact {
  claim result.what == :event(@kind) and result.at == calendar.time(@happened_at)
  claim (result.clock is none) == @is_backdated

  @entry().fact(@kind, @is_backdated, calendar)
}

// The fact that a follow-up is done or canceled, in a team that has logged `log_size` events.
pub fn closing(take what: Happening, at: TeamTime, log_size: Int) -> Fact {
  Fact { what, at, log_size, clock: at }
}

// It's none for a closing, and for an event from before they were numbered.
pub fn Fact.event_number(self) -> Int? {
  if @what is :event(_) and @log_size > 0 { @log_size } else { none }
}

pub fn Fact.is_backdated(self) -> Bool { @what is :event(_) and @clock is none }
