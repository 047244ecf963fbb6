// Finds the events that take a retracted one's place. A snooze only keeps the first of each kind,
// so the rest are looked up in the log.
import ./access { Scope }
import ./calendar { Calendar }
import ./condition { Kind }
import ./forecast { Fact }
import ./snooze { Snooze }
import ./state { Event, State, account_key }

data Entry { happened_at: Moment, number: Int }

// The numbered events of one kind on one account, apart from those that were retracted. They're
// read once for all the snoozes that need them.
pub type StandIns {
  kind: Kind,
  live: List<Entry>,       // In the order that they were logged.
  backdated: List<Entry>,  // In the order that they happened.
}

pub fn StandIns.new(state: State, scope: Scope, retracted: Event) -> StandIns {
  (team, account) = (scope.id(), account_key(retracted.account))
  var live = List<Entry>(), backdated = List<Entry>()
  for row in state.events.all_by(it => it.account).under((team, account)).from((team, account, 1)) {
    event = scope.open(row.value())
    if event.kind != retracted.kind or event.retraction is not none { continue }
    entry = Entry { happened_at: event.happened_at, number: event.number }
    if event.is_backdated { backdated.push(entry) } else { live.push(entry) }
  }

  backdated.sort_by(entry => entry.happened_at)
  StandIns { kind: retracted.kind, live, backdated }
}

// Those that may be the first for this snooze, among the team's first `log_size` events. A live one
// counts whatever the clock said, and a backdated one only if it happened since the snooze was set.
pub fn StandIns.for_snooze(self, snooze: Snooze, log_size: Int, calendar: Calendar) -> List<Fact> {
  (after, set_at) = (snooze.log_size, calendar.moment(snooze.set_at))
  var facts = List<Fact>()
  if @live.get(@live.partition_point(entry => entry.number <= after)) is some(first)
      and first.number <= log_size {
    fact = @fact(first, calendar)
    facts.push(Fact { ..fact, clock: fact.at })
  }

  since = @backdated[@backdated.partition_point(entry => entry.happened_at < set_at)..]
  if since.first_where(entry => after < entry.number <= log_size) is some(first) {
    facts.push(@fact(first, calendar))
  }

  facts
}

fn StandIns.fact(self, entry: Entry, calendar: Calendar) -> Fact {
  Fact { what: :event(@kind), at: calendar.time(entry.happened_at), log_size: entry.number }
}
