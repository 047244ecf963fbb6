// Looks back through the log for the events that a snooze should know of and doesn't. It only keeps
// the first of each kind, so after a retraction it needs the next, and after a correction it needs
// those of another account.
import ./access { Scope }
import ./calendar { Calendar }
import ./condition { Kind }
import ./customer { account_key }
import ./happening { Fact, LogEntry }
import ./snooze { Snooze }
import ./state { State }

// The events of one kind.
data Entries {
  live: List<LogEntry> = [],       // In the order that they were logged.
  backdated: List<LogEntry> = [],  // In the order that they happened.
}

// The numbered events of some kinds on one account, apart from those that were retracted. They're
// read once for all the snoozes that need them.
pub type LoggedEvents { by_kind: Map<Kind, Entries> }

// Passes over the team's first `after` events.
pub fn LoggedEvents.new(
  state: State,
  scope: Scope,
  account: Str,
  kinds: [Kind],
  after: Int = 0,
) -> LoggedEvents {
  (team, key) = (scope.id(), account_key(account))
  var by_kind = Map.of(kinds, kind => (kind, Entries {}))
  for row in state.events.all_by(it => it.account).under((team, key)).from((team, key, after + 1)) {
    event = scope.open(row.value())
    if event.retraction is not none { continue }
    edit entries = by_kind.get(event.kind) else continue
    entry = event.entry()
    if event.is_backdated { entries.backdated.push(entry) } else { entries.live.push(entry) }
  }

  for _, edit entries in by_kind { entries.backdated.sort_by(entry => entry.happened_at) }
  LoggedEvents { by_kind }
}

// Those that may be the first of their kind for this snooze, among the team's first `log_size`
// events. A live one counts whatever the clock said, and a backdated one only if it happened since
// the snooze was set.
pub fn LoggedEvents.earliest_for(
  self,
  snooze: Snooze,
  log_size: Int,
  calendar: Calendar,
) -> List<Fact> {
  (after, set_at) = (snooze.log_size, calendar.moment(snooze.set_at))
  var facts = List<Fact>()
  for kind, entries in @by_kind {
    Entries { live, backdated } = entries
    if live.get(live.partition_point(entry => entry.number <= after)) is some(first)
        and first.number <= log_size {
      facts.push(first.fact(kind, is_backdated: false, calendar: calendar))
    }

    since = backdated[backdated.partition_point(entry => entry.happened_at < set_at)..]
    if since.first_where(entry => after < entry.number <= log_size) is some(first) {
      facts.push(first.fact(kind, is_backdated: true, calendar: calendar))
    }
  }

  facts
}
