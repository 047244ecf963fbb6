// Ends snoozes as they come due. The teams take turns, so that one's backlog keeps no other's
// sleepers or writes waiting. `jobs.when_due` can't do that, since it picks the row for each step,
// and a team's snoozes have to end in order.
import runtime
import tasks
import server/rules
import server/saved_state { Tx }
import server/store
import ./access
import ./catch_up
import ./room
import ./state { database, State }

// How soon it notices that the clock has been set, or tries a team again after a failure.
const pause = 1s

pub fn run() {
  if runtime.read(:jobs_paused) == some(1) { return }  // An operator has set STET_PAUSE_JOBS.

  var stuck = Map<Text, MonotonicTime>()  // When to try each of those teams again.
  while tasks.may_wait() {
    (now, first) = (Clock.now(), first_end(database.state()))
    teams = teams_due(database.state(), now)
    stuck.retain((team, _) => teams.has(team))
    ready = teams.filter(team => not (stuck.get(team) is some(at) and Clock.monotonic() < at))
    if ready.is_empty() { wait_for(first, now) }

    for team in ready {
      take_turn(team) catch e {
        if tasks.is_canceled() { return }
        if not stuck.has(team) { Log.line("a team's snoozes are stuck: {e}") }
        stuck[team] = Clock.monotonic() + pause
      }
    }
  }
}

// Whether no sleeper is over five minutes past its end. It goes by the sleepers and not by `run`,
// so it notices whatever has stopped them.
pub fn is_keeping_up() -> Bool {
  first = first_end(database.state()) else return true
  Clock.now() <= first + 5m
}

// It's isolated so that a panic only stops this team's snoozes.
fn take_turn(team: Str) {
  tasks.isolated(count_frozen: false, () => {
    database.change(rules.no_caller(), (state, tx) => end_for_turn(edit state, edit tx, team))
  })
}

// Other writers wait for a turn, and the timer takes one after another.
const rows_per_turn = 200

// A change is held twice while it's saved, which a full server has little room for.
const bytes_per_turn = 256 << 10

// Ends as many of the team's due snoozes as fit in one turn.
pub fn end_for_turn(edit state: State, edit tx: Tx, team: Str) {
  claim state.keeps_snoozes_of(old state)

  tx.allow_when_full()  // room.stet has kept room for this.
  scope = access.scope_for_timer(state, team)
  kept = room.kept_for(state)
  _ = catch_up.end_due(edit state, scope, tx.now, rows_per_turn, current => {
    kept - room.kept_for(current) >= bytes_per_turn
  })
}

// Waits until the first snooze's end comes or changes, for no longer than a pause.
fn wait_for(first: Moment?, now: Moment) {
  time_left = if first is some(at) and at > now { at - now } else { pause }
  _ = store.on_sync.wait_until(min(time_left, pause), () => first_end(database.state()) != first)
}

fn first_end(state: State) -> Moment? {
  (at, _) = try state.follow_ups.all_by(it => it.due).limit(1).map(row => row.walk_key()).first()
  at
}

// This visits each team's sleepers that end at the same time just once, however many they are.
fn teams_due(state: State, now: Moment) -> Set<Text> {
  var teams = Set<Text>(), last: (Moment, Text)? = none
  loop {
    rest = state.follow_ups.all_by(it => it.due).after(last).through(now)
    [(at, team)] = rest.limit(1).map(row => row.walk_key()) else return teams
    _ = teams.add(team)
    last = (at, team)
  }
}
