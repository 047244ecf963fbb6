import json
import random
import tasks
import time { Date }
import server/saved_state
import server/scenarios { day, hour, kill, start, wait }
import ./bare_state {
  add_awake, add_north, add_sleeper, happened, heard, log, move_to, take_back, unless_day,
}
import ./clients { new_team }
import ./conditions { all, any, done, unless }
import ./condition { Condition, Unless }
import ./model { Instant, ModelSnooze, ModelTeam, draw_account }
import ./catch_up
import ./news
import ./state { Event, account_key }
import ./main { with_server }

with scenarios

test "a follow-up wakes as its date begins in the team's time zone, and only once" {
  with_server(() => {
    team = new_team(time_zone: "Asia/Tokyo")
    id = team.add("Call")
    expect team.snooze(id, `{"date":"2027-03-02"}`, wake_by: "2027-03-15").text_at("ends_at")
      == "2027-03-01T15:00:00.000Z"
    wait(hour * 5)
    expect team.status(id) == "asleep"
    wait(hour)
    expect team.reasons(id) == ["The date 2027-03-02 came."]

    wait(day * 20)
    expect team.show(id).text_at("since") == "2027-03-01T15:00:00.000Z"
    expect team.ends(id) == ["woken"]
  })
}

test "a follow-up wakes on its last date, even if the server was down then" {
  with_server(() => {
    team = new_team()
    id = team.add("Call")
    expect team.snooze(id, `{"event":"reply"}`, wake_by: "2027-03-15").status() == 200
    kill()
    wait(day * 20)
    start([])
    wait(1s)
    expect team.show(id).text_at("since") == "2027-03-15T00:00:00.000Z"
    expect team.reasons(id)
      == ["Its last waking date, 2027-03-15, came before its condition was met."]
  })
}

test "a follow-up that comes due while the disk is full wakes once there's room" {
  with_server(() => {
    team = new_team()
    id = team.add("Call")
    _ = team.snooze(id, `{"date":"2027-03-02"}`)
    scenarios.set_disk_fault(:full)
    wait(day)
    scenarios.set_disk_fault(:ok)
    wait(2m)
    expect team.ends(id) == ["woken"]
    expect team.show(id).text_at("since") == "2027-03-02T00:00:00.000Z"
  })
}

test "a snooze that's ended by hand never wakes" {
  with_server(() => {
    team = new_team()
    id = team.add("Call")
    _ = team.snooze(id, `{"date":"2027-03-02"}`)
    expect team.act(id, "wake").text_at("reasons.0") == "Woken by bob."
    expect team.act(id, "wake").text_at("error") == "not_asleep"

    _ = team.snooze(id, `{"date":"2027-03-02"}`)
    _ = team.act(id, "snooze", `{"wake_by":"2027-03-05"}`)
    wait(day * 2)
    expect team.status(id) == "asleep"
    _ = team.act(id, "done")
    wait(day * 5)
    expect team.status(id) == "done"
    expect team.ends(id) == ["woken", "replaced", "done"]
  })
}

test "a follow-up's history says what each snooze was, and when and why it ended" {
  with_server(() => {
    team = new_team()
    id = team.add("Call")
    began = Clock.now()
    set_at = team.act(id, "snooze", `{"wake_by":"2027-03-02"}`).text_at("snooze.set_at")
    expect time.parse(set_at) is some(moment) and began - 1ms <= moment <= Clock.now()
    wait(day)
    for _ in 0..2 { _ = team.snooze(id, `{"event":"reply"}`) }
    _ = team.act(id, "cancel")

    history = team.manager.get("{team.path}/follow-ups/{id}/history")
    expect history.text_at("items.0.snooze.set_at") == set_at
    expect history.text_at("items.0.snooze.wake_by") == "2027-03-02"
    expect history.text_at("items.0.ended_at") == "2027-03-02T00:00:00.000Z"
    expect [0, 1, 2].map(i => history.text_at("items.{i}.reasons.0"))
      == ["The date 2027-03-02 came.", "Replaced by bob.", "Canceled by bob."]
    expect team.manager.get("{team.path}/follow-ups/nothing/history").status() == 404
  })
}

test "days are counted in the team's time zone, from an event or from a closing" {
  with_server(() => {
    team = new_team(time_zone: "Asia/Tokyo")
    (call, visit, quote) = (team.add("Call"), team.add("Visit"), team.add("Quote"))
    _ = team.snooze(call, `{"delay":{"days":2,"after":{"event":"reply"}}}`)
    _ = team.snooze(visit, `{"delay":{"days":2,"after":` + done(quote) + "}}")
    wait(hour * 7)  // It's now Tuesday in Tokyo, and still Monday in UTC.
    _ = team.log("reply")
    _ = team.act(quote, "done")
    for id in [call, visit] {
      expect team.show(id).text_at("ends_at") == "2027-03-03T15:00:00.000Z"
    }

    expect team.manager.get("{team.path}/today").text_at("date") == "2027-03-02"
  })
}

test "a wait for a follow-up goes on when that one only wakes" {
  with_server(() => {
    team = new_team()
    (call, quote) = (team.add("Call"), team.add("Quote"))
    _ = team.snooze(call, done(quote))
    _ = team.snooze(quote, `{"date":"2027-03-02"}`)
    wait(day)
    expect (team.status(quote), team.status(call)) == ("awake", "asleep")
  })
}

test "a snooze needs a last date that's ahead, and not too far" {
  with_server(() => {
    team = new_team()
    id = team.add("Call")
    expect team.act(id, "snooze", `{"until":{"event":"reply"}}`).text_at("field") == "wake_by"
    expect team.act(id, "snooze", `{"wake_by":"2027-03-01"}`).text_at("error")
      == "last_date_has_begun"
    expect team.act(id, "snooze", `{"wake_by":"2028-03-01"}`).text_at("error") == "too_long"
    expect team.act(id, "snooze", `{"wake_by":"2028-02-29"}`).status() == 200

    far_off = `{"delay":{"days":36500,"after":{"date":"9999-12-31"}}}`
    expect team.snooze(id, far_off).text_at("ends_at") == "2027-03-31T00:00:00.000Z"
  })
}

test "a team's own longest snooze applies, counted from today in its time zone" {
  // It's still February 28 in Pago Pago.
  (time_zone, days, last, too_late) = each(
    ("UTC", 1, "2027-03-02", "2027-03-03"),
    ("UTC", 730, "2029-02-28", "2029-03-01"),
    ("Pacific/Pago_Pago", 7, "2027-03-07", "2027-03-08"),
  )
  with_server(() => {
    team = new_team("north", time_zone, longest_snooze_days: days)
    id = team.add("Call")
    refused = team.act(id, "snooze", json.object().put("wake_by", too_late).finish())
    expect refused.text_at("error") == "too_long"
    expect team.act(id, "snooze", json.object().put("wake_by", last).finish()).status() == 200
  })
}

test "the deepest condition is saved and shown, and a deeper one is refused" {
  (opening, closing) = each((`{"all":[`, "]}"), (`{"delay":{"days":1,"after":`, "}}"))
  with_server(() => {
    team = new_team()
    id = team.add("Call")
    for depth in [50, 2_000] {
      too_deep = opening.repeat(depth) + `{"event":"reply"}` + closing.repeat(depth)
      expect team.snooze(id, too_deep).status() == 400
    }

    deepest = opening.repeat(49) + `{"event":"reply"}` + closing.repeat(49)
    expect team.snooze(id, deepest).status() == 200
    kill()
    start([])
    expect team.show(id).body.contains(deepest)
  })
}

test "finishing a follow-up wakes those that need it, and cancels those that it makes unnecessary" {
  with_server(() => {
    team = new_team()
    (quote, call, chase, visit) =
      (team.add("Quote"), team.add("Call"), team.add("Chase"), team.add("Visit"))
    _ = team.snooze(call, done(quote))
    _ = team.snooze(chase, unless(`{"date":"2027-03-05"}`, done(quote)))
    _ = team.snooze(visit, done(chase))
    _ = team.act(quote, "done")
    expect team.reasons(call) == ["'Quote' was done on 2027-03-01."]
    expect [call, chase, visit].map(id => team.status(id)) == ["awake", "canceled", "awake"]
    expect team.reasons(visit)
      == ["What it was waiting for can no longer happen.", "'Chase' was canceled on 2027-03-01."]
  })
}

test "a sleeper hears that a follow-up has closed, even if the clock was set back meanwhile" {
  action = each("done", "cancel")
  with_server(() => {
    team = new_team()
    (call, quote) = (team.add("Call"), team.add("Quote"))
    _ = team.snooze(call, done(quote))
    scenarios.move_clock(-10m)
    expect team.act(quote, action).status() == 200
    wait(11m)
    expect team.status(call) == "awake"
  })
}

test "news counts in the order that it comes, however the clock jumps within a day" {
  for seed in 0..2_000 {
    var rng = random.new(u64(seed)), state = State {}, watcher = model.Watcher {}
    scope = add_north(edit state)
    until = model.draw_condition(edit rng, 3, 0, model.kinds)
    for id in model.kinds { add_awake(edit state, id) }
    add_sleeper(edit state, scope, "call", until, Moment.epoch() + 12h)

    var expected = model.Standing.waiting
    for _ in 0..6 {
      now = Moment.epoch() + 1ms * rng.below(23h.ms())
      catch_up.around(edit state, scope, now, current => {
        expected = watcher.look(until, bring_news(edit rng, edit current, scope, now))
      })
    }

    expect catch_up.end_for_request(edit state, scope, Moment.epoch() + day - 1ms)
    expect scope.follow_up(state, "call").stage() == match expected {
      :waiting => :asleep
      :came_true(_) | :never_can => :awake
      :not_needed => :canceled
    }
  }
}

// Logs an event as it happens, or closes a follow-up, and returns what the model should see.
fn bring_news(edit rng: random.Rng, edit state: State, scope: Scope, now: Moment) -> Instant {
  name = model.draw_kind(edit rng)
  if rng.below(2) == 0 or not scope.follow_up(state, name).is_open() {
    event = Event { account: "Acme", kind: name, note: "", happened_at: now, logged_by: "ann" }
    news.announce_event(edit state, scope, event, now)
    return Instant { day: 0, events: [name] }
  }

  move: Move = if rng.below(3) == 0 { :cancel } else { :finish }
  apply(edit state, scope, name, move, Change { at: now, reason: :by_hand("ann") })
  if move is :cancel {
    Instant { day: 0, canceled: [name] }
  } else {
    Instant { day: 0, done: [name] }
  }
}

test "a snooze only waits on the team's own open follow-ups" {
  with_server(() => {
    team = new_team()
    (call, quote) = (team.add("Call"), team.add("Quote"))
    _ = team.act(quote, "done")
    expect team.snooze(call, done(quote)).text_at("error") == "waits_on_closed"
    expect team.snooze(call, done(new_team("south").add("Quote"))).text_at("error")
      == "unknown_follow_up"
  })
}

// A condition for each place that `part` can have after `first`.
fn places_after(first: Str, part: Str) -> List<Text> {
  [
    all([first, part]),
    any([first, part, first]),
    unless(first, part),
    all([first, unless(part, first)]),
    any([first, `{"delay":{"days":1,"after":` + part + "}}"]),
  ]
}

test "every follow-up that a condition names is checked, wherever it stands" {
  with_server(() => {
    team = new_team()
    (call, open, finished, dropped, waiter) = (
      team.add("Call"),
      team.add("Open"),
      team.add("Finished"),
      team.add("Dropped"),
      team.add("Waiter"),
    )
    _ = team.act(finished, "done")
    _ = team.act(dropped, "cancel")
    _ = team.snooze(waiter, done(call))
    refusals: List<(Text, Text)> = [
      (finished, "waits_on_closed"),
      (dropped, "waits_on_closed"),
      ("nothing", "unknown_follow_up"),
      (new_team("south").add("Quote"), "unknown_follow_up"),
      (waiter, "conflict"),
    ]

    for (other, refusal) in refusals {
      for until in places_after(done(open), done(other)) {
        expect team.snooze(call, until).text_at("error") == refusal
      }
    }

    expect team.status(call) == "awake"
    for until in places_after(done(open), done(team.add("Quote"))) {
      expect team.snooze(call, until).status() == 200
    }
  })
}

test "a snooze that would close a circle is refused, until the chain is broken" {
  with_server(() => {
    team = new_team()
    (a, b, c) = (team.add("A"), team.add("B"), team.add("C"))
    expect team.snooze(a, done(a)).text_at("message")
      == "Follow-ups can't wait on one another in a circle."
    _ = team.snooze(a, done(b))
    _ = team.snooze(b, unless(`{"event":"reply"}`, done(c)))
    expect team.snooze(c, done(a)).status() == 409
    expect team.status(c) == "awake"
    _ = team.act(b, "wake")
    expect team.snooze(c, done(a)).status() == 200
  })
}

test "of three snoozes that race to close a circle, one is refused" {
  with_server(() => {
    team = new_team()
    ids = ["A", "B", "C"].map(title => team.add(title))
    statuses = simulate(
      only: [],
      () => tasks.map_index(3, i => team.snooze(ids[i], done(ids[(i + 1) % 3])).status()),
    )
    expect statuses.sorted() == [200, 200, 409]
  })
}

test "a reply that rules out a whole chain cancels all of it, whichever was made first" {
  is_chase_older = each(true, false)
  with_server(() => {
    team = new_team()
    (older, newer) = (team.add("Older"), team.add("Newer"))
    (chase, call) = if is_chase_older { (older, newer) } else { (newer, older) }
    _ = team.snooze(chase, unless(`{"date":"2027-03-05"}`, `{"event":"reply"}`))
    _ = team.snooze(call, unless(done(chase), `{"event":"reply"}`))
    _ = team.log("reply")
    expect (team.status(chase), team.status(call)) == ("canceled", "canceled")
  })
}

test "a sleeper is left just as if the retracted events had never been logged" {
  // Either the clock jumps about, or events are logged late. Times often tie.
  does_clock_jump = each(true, false)
  for seed in 0..1_000 {
    var rng = random.new(u64(seed)), mistaken = State {}, clean = State {}
    (scope, _) = (add_north(edit mistaken), add_north(edit clean))
    until = Condition.all(model.kinds.map(kind => Condition.event(kind)))
    var now = Moment.epoch() + 12h, mistakes = List<(Text, Event)>()
    for step in 0..14 {
      if step == 3 {
        add_sleeper(edit mistaken, scope, "call", until, now)
        add_sleeper(edit clean, scope, "call", until, now)
      }

      now = now + 1h * if does_clock_jump { rng.below(3) - 1 } else { rng.below(2) }
      lateness = if does_clock_jump { 0h } else { 1h * rng.below(4) }
      event = happened(model.draw_kind(edit rng), now - lateness)
      logged = log(edit mistaken, scope, "{step}", event, now)
      if rng.below(2) == 0 {
        mistakes.push(("{step}", logged))
      } else {
        _ = log(edit clean, scope, "{step}", event, now)
      }
    }

    rng.shuffle(edit mistakes)
    for (id, event) in mistakes { _ = take_back(edit mistaken, scope, id, event, now) }
    expect heard(mistaken, scope, "call") == heard(clean, scope, "call")
  }
}

test "an event from before they were numbered goes on counting, but only for those that heard it" {
  var state = State {}
  scope = add_north(edit state)
  until = Condition.unless(Unless {
    wait_for: :date(Date.from_day_number(8)),
    cancel_if: :all([:event("reply"), :event("order")]),
  })

  add_sleeper(edit state, scope, "heard", until)
  old_reply = happened("reply", Moment.epoch() + 2h)
  news.announce_event(edit state, scope, old_reply, old_reply.happened_at)

  // Snoozes that were set then don't know where the log stood.
  add_sleeper(edit state, scope, "missed", until)
  state.events.insert(scope.key("old"), Private("north", old_reply))

  now = Moment.epoch() + 3h
  reply = log(edit state, scope, "reply", happened("reply", Moment.epoch() + 1h), now)
  _ = log(edit state, scope, "order", happened("order", now), now)
  expect catch_up.end_for_request(edit state, scope, now)
  expect take_back(edit state, scope, "reply", reply, now) == ["missed"]
  expect scope.follow_up(state, "heard").stage() == :canceled
}

test "a corrected sleeper is left just as if it had always been on its account" {
  // Either the clock jumps about, or events are logged late. Times often tie.
  does_clock_jump = each(true, false)
  for seed in 0..1_000 {
    var rng = random.new(u64(seed)), state = State {}, now = Moment.epoch() + 12h
    scope = add_north(edit state)
    add_awake(edit state, "quote")
    until = Condition.all(model.kinds.map(kind => Condition.event(kind)) + [:done("quote")])
    closing_step = 4 + rng.below(20)
    for step in 0..24 {
      if step == 3 {
        for id in ["moved", "steady"] { add_sleeper(edit state, scope, id, until, now) }
      }

      now = now + 30m * if does_clock_jump { rng.below(3) - 1 } else { rng.below(2) }
      lateness = if does_clock_jump { 0h } else { 30m * rng.below(4) }
      event = happened(model.draw_kind(edit rng), now - lateness)
      _ = log(edit state, scope, "{step}", Event { ..event, account: draw_account(edit rng) }, now)
      if step == closing_step {
        apply(edit state, scope, "quote", :finish, Change { at: now, reason: :by_hand("ann") })
      }

      if step >= 3 and rng.below(4) == 0 {
        move_to(edit state, scope, "moved", draw_account(edit rng), now)
      }
    }

    move_to(edit state, scope, "moved", "Acme", now)
    expect heard(state, scope, "moved") == heard(state, scope, "steady")
  }
}

test "an event from before they were numbered outlasts a new spelling, but not a new account" {
  var state = State {}
  scope = add_north(edit state)
  add_sleeper(edit state, scope, "call", :all([:event("reply"), :event("order")]))
  now = Moment.epoch() + 2h
  old_reply = happened("reply", now)
  state.events.insert(scope.key("old"), Private("north", old_reply))
  news.announce_event(edit state, scope, old_reply, now)
  for (account, known) in [("ACME", 1), ("Acne", 0), ("Acme", 0)] {
    move_to(edit state, scope, "call", account, now)
    expect heard(state, scope, "call").size == known
  }
}

// The model test in main.tests seldom reopens anything, so here every snooze has an `unless`.
test "cancellations are judged again as the model says" {
  set_time_limit(240s)
  has_corrections = each(false, true)
  var reopenings = 0
  for seed in 0..1_500 {
    var rng = random.new(u64(seed)), state = State {}, expected = ModelTeam { today: 0 }
    scope = add_north(edit state)
    add_awake(edit state, "0")
    expected.statuses["0"] = "awake"
    for i in 1..6 {
      earlier = expected.statuses.keys()
      until = Condition.unless(Unless {
        wait_for: model.draw_condition(edit rng, 2, 0, earlier),
        cancel_if: model.draw_condition(edit rng, 2, 0, earlier),
      })

      add_sleeper(edit state, scope, "{i}", until)
      expected.statuses["{i}"] = "asleep"
      expected.snoozes["{i}"] = ModelSnooze { until, wake_by: 9 }
    }

    for second in 1..20 {
      if rng.below(5) == 0 {
        expected.today += 1
        expected.pass(Instant { day: expected.today })
      }

      now = Moment.epoch() + day * expected.today + 1s * second
      step = if has_corrections and rng.below(3) == 0 {
        expected.draw_event_or_correction(edit rng)
      } else {
        expected.draw_event_or_retraction(edit rng, logs: 3, out_of: 5, recent: 20)
      }

      catch_up.around(edit state, scope, now, current => {
        reopenings += take_step(edit current, scope, edit expected, step, now)
      })

      for id, status in expected.statuses {
        expect scope.follow_up(state, id).stage().name == status
      }
    }
  }

  expect reopenings > if has_corrections { 500 } else { 1_000 }
}

// Returns how many follow-ups that reopened.
fn take_step(
  edit state: State,
  scope: Scope,
  edit expected: ModelTeam,
  step: model.Step,
  now: Moment,
) -> Int {
  match step {
    :log(kind, account) => {
      _ = log(edit state, scope, "{now}", Event { ..happened(kind, now), account }, now)
      expected.log("{now}", kind, account)
    }
    :retract(id) => {
      event = copy scope.open(state.events.get(scope.key(id)) else panic("it was logged"))
      came_back = take_back(edit state, scope, id, event, now)
      expect came_back == expected.retract(id).sorted()
      return came_back.size
    }
    :correct(id, account) => {
      move_to(edit state, scope, id, account, now)
      expected.correct(id, account)
    }
  }

  0
}

// An older release took the two spellings for two accounts, and told the sleepers of no such event.
test "a reply that was missed before an upgrade is listed, but only the next one wakes anything" {
  var state = State {}
  scope = add_north(edit state)
  now = Moment.epoch() + 1h
  for i in 0..1_500 {
    add_sleeper(edit state, scope, "{i}", :event("reply"))
    account = if i % 2 == 0 { "O'Neil" } else { "O’Neil" }
    scope.save(edit state, "{i}", FollowUp { ..scope.follow_up(state, "{i}"), account })
  }

  reply = Event { ..happened("reply", now), account: "o’neil " }
  state.events.insert(scope.key("missed"), Private("north", Event { ..reply, number: 1 }))
  expect state.events.all_by(it => it.account).under(("north", account_key("O'Neil"))).count() == 1

  move_to(edit state, scope, "0", "O’Neil", now)
  expect catch_up.end_for_request(edit state, scope, now)
  expect state.follow_ups.all_by(it => it.ends_at).count() == 1_500

  before = copy state
  catch_up.around(edit state, scope, now, current => {
    _ = log(edit current, scope, "second", reply, now)
  })

  var tx = saved_state.fake_tx("ann", now)
  saved_state.run_rules(before, state, edit tx)
  expect tx.broken_rule is none

  while not catch_up.end_for_request(edit state, scope, now) {}
  for i in 0..1_500 { expect scope.follow_up(state, "{i}").stage() == :awake }
}
