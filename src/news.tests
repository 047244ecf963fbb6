import random
import server/scenarios { day, wait }
import ./bare_state { add_awake, add_north, add_sleeper, happened }
import ./catch_up
import ./clients { new_team }
import ./conditions { done }
import ./follow_up { Change }
import ./main { with_server }
import ./model { Instant }
import ./waking { Move }

with scenarios

test "a sleeper hears that a follow-up has closed, even if the clock was set back meanwhile" {
  action = each("done", "cancel")
  with_server(() => {
    team = new_team()
    (call, quote) = (team.add("Call"), team.add("Quote"))
    _ = team.snooze(call, done(quote))
    scenarios.move_clock(-10m)
    expect team.act(quote, action).status() == 200
    wait(11m)
    expect team.status(call) == "awake"
  })
}

test "news counts in the order that it comes, however the clock jumps within a day" {
  for seed in 0..2_000 {
    var rng = random.new(u64(seed)), state = State {}, watcher = model.Watcher {}
    scope = add_north(edit state)
    until = model.draw_condition(edit rng, 3, 0, model.kinds)
    for id in model.kinds { add_awake(edit state, id) }
    add_sleeper(edit state, scope, "call", until, Moment.epoch() + 12h)

    var expected = model.Standing.waiting
    for _ in 0..6 {
      now = Moment.epoch() + 1ms * rng.below(23h.ms())
      catch_up.around(edit state, scope, now, current => {
        expected = watcher.look(until, bring_news(edit rng, edit current, scope, now))
      })
    }

    expect catch_up.end_for_request(edit state, scope, Moment.epoch() + day - 1ms)
    expect scope.follow_up(state, "call").stage() == match expected {
      :waiting => :asleep
      :came_true(_) | :never_can => :awake
      :not_needed => :canceled
    }
  }
}

// Logs an event as it happens, or closes a follow-up, and returns what the model should see.
fn bring_news(edit rng: random.Rng, edit state: State, scope: Scope, now: Moment) -> Instant {
  name = model.draw_kind(edit rng)
  if rng.below(2) == 0 or not scope.follow_up(state, name).is_open() {
    announce_event(edit state, scope, happened(name, now), now)
    return Instant { day: 0, events: [name] }
  }

  move: Move = if rng.below(3) == 0 { :cancel } else { :finish }
  waking.apply(edit state, scope, name, move, Change { at: now, reason: :by_hand("ann") })
  if move is :cancel {
    Instant { day: 0, canceled: [name] }
  } else {
    Instant { day: 0, done: [name] }
  }
}
