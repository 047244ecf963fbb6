import random
import time { Date }
import server/saved_state
import server/scenarios { day, kill, start, wait }
import ./bare_state { add_north, add_sleeper, unless_day }
import ./clients { new_team }
import ./condition { Condition }
import ./conditions { done, march, reply, unless }
import ./main { with_server }
import ./timer

with scenarios

test "after an outage, snoozes end in the order that they would have" {
  with_server(() => {
    team = new_team()
    (call, quote) = (team.add("Call"), team.add("Quote"))
    _ = team.snooze(quote, unless(reply, march(3)))
    _ = team.snooze(call, unless(done(quote), march(4)))
    kill()
    wait(day * 5)
    start([])
    wait(1s)
    expect (team.status(quote), team.status(call)) == ("canceled", "awake")
    expect team.show(call).text_at("since") == "2027-03-03T00:00:00.000Z"
  })
}

test "a change never gets ahead of a backlog of due snoozes" {
  set_time_limit(120s)
  with_server(() => {
    team = new_team()
    ids = List.filled_by(1_500, _ => team.add("Call"))
    for id in ids { _ = team.snooze(id, march(2)) }
    (last, event) = (ids[ids.size - 1], team.log("reply"))
    scenarios.move_clock(day)
    expect team.act(last, "done").status() == 503
    expect team.retract(event).text_at("error") == "still_waking"
    expect team.move(last, "Globex").text_at("error") == "still_waking"
    wait(2m)
    expect team.retract(event).status() == 200
    expect team.act(last, "done").status() == 200
    expect team.ends(last) == ["woken"]
  })
}

test "the timer first ends what was due sooner" {
  var state = State {}, tx = saved_state.fake_tx("", Moment.epoch() + day * 9)
  scope = add_north(edit state)
  add_sleeper(edit state, scope, "quote", unless_day(:event("reply"), 3))
  add_sleeper(edit state, scope, "call", unless_day(:done("quote"), 4))

  timer.end_for_turn(edit state, edit tx, "north")
  expect scope.follow_up(state, "quote").stage() == :canceled
  expect scope.follow_up(state, "call").status is :awake(change)
    and change.at == Moment.epoch() + day * 3
}

// Some follow-ups that are canceled on one of the first days, and many that each name two of them.
fn draw_backlog(edit rng: random.Rng, edit state: State, scope: Scope) {
  chasers = 6 + rng.below(40)
  for i in 0..chasers {
    add_sleeper(edit state, scope, "{i}", unless_day(:event("order"), 1 + rng.below(4)))
  }

  for i in chasers..2_500 {
    named = Condition.all([i, i + 1].map(n => Condition.done("{n % chasers}")))
    date = Condition.date(Date.from_day_number(1 + rng.below(8)))
    until: Condition = if rng.below(2) == 0 { :any([date, named]) } else { :all([date, named]) }
    add_sleeper(edit state, scope, "{i}", until)
  }
}

fn rows_changed(before: State, after: State) -> Int {
  var count = 0
  _ = after.follow_ups.all_changes(before.follow_ups, (_, _, _) => {
    count += 1
    true
  })

  count
}

// Every team's writes wait for a change, so this is what keeps one team from holding up the rest.
test "any backlog ends as it would have with no outage, in small changes that all count" {
  set_time_limit(120s)
  var rng = random.new(u64(each(0..4))), state = State {}
  scope = add_north(edit state)
  draw_backlog(edit rng, edit state, scope)

  var steady = copy state
  for today in 1..=9 {
    while not end_for_request(edit steady, scope, Moment.epoch() + day * today) {}
  }

  var tx = saved_state.fake_tx("", Moment.epoch() + day * 9)
  while not first_due(state, scope, tx.now, 1).is_empty() {
    before = copy state
    timer.end_for_turn(edit state, edit tx, "north")
    expect 0 < rows_changed(before, state) <= 1_200

    // A request that's refused saves nothing, so any work that it did would be wasted.
    var tried = copy state
    around(edit tried, scope, tx.now, _ => {}) catch _ { expect rows_changed(state, tried) == 0 }
  }

  for id in 0..2_500 {
    expect scope.follow_up(state, "{id}") == scope.follow_up(steady, "{id}")
  }
}
