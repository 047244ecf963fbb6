import random
import time
import server/scenarios { day, kill, start, wait }
import ./bare_state { add_awake, add_north, add_sleeper, happened, heard, log, move_to, take_back }
import ./catch_up
import ./clients { ids, new_team, refusal, reopened, sign_up }
import ./condition { Condition, Unless }
import ./conditions { after_sample, all, any, done, march, order, reply, sample, unless }
import ./main { with_server }
import ./model { Instant, ModelSnooze, ModelTeam }

with scenarios

test "a retracted event stays in the log, which says when and by whom" {
  with_server(() => {
    team = new_team()
    (event, events) = (team.log("reply"), "{team.path}/events")
    logged = team.logger.get(events).json_at("items.0")
    nulls = `"retracted_at":null,"retracted_by":null`
    expect logged.contains(nulls)

    wait(day)
    began = Clock.now()
    answer = team.retract(event)
    at = answer.text_at("retracted_at")
    expect time.parse(at) is some(moment) and began - 1ms <= moment <= Clock.now()
    marked =
      logged.replace(nulls, "\"retracted_at\":\"{at}\",\"retracted_by\":\"{team.logger_id}\"")
    expect team.logger.get(events).json_at("items.0") == marked
    expect answer.body == marked.trim_suffix("}") + `,"reopened":[]}`

    again = team.retract_as(team.lead, event)
    expect refusal(again) == (409, "already_retracted")
    expect team.logger.get(events).json_at("items.0") == marked
  })
}

test "only whoever logged an event, or a lead, retracts it" {
  with_server(() => {
    team = new_team()
    (event, ann) = (team.log("reply"), team.lead)
    expect team.retract_as(team.manager, event).status() == 403
    expect team.retract_as(sign_up("di"), event).status() == 404
    expect team.retract("nothing").status() == 404
    south = ann.post("/teams", `{"name":"South"}`).text_at("id")
    expect ann.post("/teams/{south}/events/{event}/retract", "").status() == 404
    expect team.retract_as(ann, event).status() == 200
  })
}

test "a second retraction is refused for who sent it before it's refused as a repeat" {
  with_server(() => {
    team = new_team()
    event = team.log("reply")
    expect team.retract(event).status() == 200
    expect refusal(team.retract_as(team.manager, event)) == (403, "not_a_lead")
    expect refusal(team.retract_as(team.lead, event)) == (409, "already_retracted")
  })
}

test "a sleeper's delay counts from the next event that counts for it" {
  with_server(() => {
    team = new_team()
    _ = team.log("sample_arrived")
    a = team.sleeper(after_sample)
    wait(day)
    second = team.log("sample_arrived")
    wait(day)
    third = team.log("sample_arrived")
    _ = team.log("sample_arrived", happened_at: "2027-02-28T12:00:00Z")
    expect team.ends_on(a) == "2027-03-05"

    wait(day)
    expect team.reopened_by(second).is_empty()
    expect team.ends_on(a) == "2027-03-06"
    expect team.reopened_by(third).is_empty()
    expect team.ends_on(a) == "2027-03-31"
  })
}

test "the event that stands in is the earliest to have happened, on that account and of that kind" {
  with_server(() => {
    team = new_team()
    a = team.sleeper(`{"delay":{"days":10,"after":{"event":"sample_arrived"}}}`)
    wait(day * 5)
    _ = team.log("order", happened_at: "2027-03-02T12:00:00Z")
    _ = team.log("sample_arrived", "Globex", happened_at: "2027-03-02T12:00:00Z")
    sixth = team.log("sample_arrived", account: "ACME")
    dated = Map.of(
      [5, 3, 4, 2],
      n => (n, team.log("sample_arrived", happened_at: "2027-03-0{n}T12:00:00Z")),
    )
    for (number, ends_on) in [(3, 12), (2, 14), (4, 15), (5, 16), (6, 31)] {
      event = dated.get(number) else sixth
      expect team.reopened_by(event).is_empty()
      expect team.ends_on(a) == "2027-03-{ends_on}"
    }
  })
}

test "with the clock set back, what stands in is what was logged since the snooze was set" {
  with_server(() => {
    team = new_team()
    wait(day)
    _ = team.log("sample_arrived")
    scenarios.move_clock(-10m)
    a = team.sleeper(after_sample)
    first = team.log("sample_arrived")
    scenarios.move_clock(day * -1)
    second = team.log("sample_arrived")
    _ = team.retract(first)
    expect team.ends_on(a) == "2027-03-05"
    _ = team.retract(second)
    expect team.ends_on(a) == "2027-03-31"
  })
}

test "a sleeper that should already have ended does so as the event is retracted" {
  with_server(() => {
    team = new_team()
    a = team.sleeper(any([unless(march(3), reply), order]))
    b = team.sleeper(all([unless(sample, reply), march(20)]))
    wait(day)
    arrived = team.log("sample_arrived")
    wait(1m)
    replied = team.log("reply")
    wait(day * 2)
    expect (team.status(a), team.status(b)) == ("asleep", "asleep")

    at = team.retract(arrived).text_at("retracted_at")
    expect (team.status(b), team.show(b).text_at("since")) == ("canceled", at)
    wait(1m)
    second = team.retract(replied)
    expect reopened(second) == [b]
    expect (team.status(a), team.show(a).text_at("since"))
      == ("awake", second.text_at("retracted_at"))
  })
}

test "a follow-up that the event woke stays awake, and its reasons say who took that back" {
  with_server(() => {
    team = new_team()
    a = team.sleeper(any([sample, sample]))
    wait(day)
    arrived = team.log("sample_arrived")
    other = team.log("sample_arrived")
    (since, history) = (team.since(a), "{team.path}/follow-ups/{a}/history")
    (reasons, past) = (team.reasons(a), team.logger.get(history).body)
    wait(day)
    _ = team.retract(other)
    expect team.reasons(a) == reasons

    expect reopened(team.retract_as(team.lead, arrived)).is_empty()
    expect (team.status(a), team.since(a)) == ("awake", since)
    expect team.reasons(a) == reasons + ["The event sample_arrived was taken back by ann."]
    _ = team.log("sample_arrived")
    expect team.ends(a) == ["woken"] and team.logger.get(history).body == past
  })
}

test "nothing changes for one that was closed by hand, or snoozed again" {
  action = each("done", "cancel", "snooze")
  with_server(() => {
    team = new_team()
    (woken, asleep) = (team.sleeper(sample), team.sleeper(unless(march(20), after_sample)))
    event = team.log("sample_arrived")
    body = if action == "snooze" { `{"wake_by":"2027-03-31","until":` + sample + "}" } else { "" }
    shown = [woken, asleep].map(id => team.act(id, action, body).body)
    expect team.reopened_by(event).is_empty()
    expect [woken, asleep].map(id => team.show(id).body) == shown
  })
}

test "a follow-up that the event canceled comes back, and one that this woke stays awake" {
  with_server(() => {
    team = new_team()
    a = team.sleeper(unless(march(5), reply))
    b = team.sleeper(done(a))
    wait(day)
    event = team.log("reply")
    history = "{team.path}/follow-ups/{a}/history"
    (woken, past) = (team.show(b).body, team.logger.get(history).body)
    expect (team.status(a), team.status(b)) == ("canceled", "awake")

    wait(day)
    answer = team.retract(event)
    expect reopened(answer) == [a]
    for _ in 0..2 {
      today = team.manager.get("{team.path}/today")
      expect ids(today, "awake.items") == [b, a] and ids(today, "canceled.items").is_empty()
      expect team.reasons(a)
        == ["It had been canceled, and is open again.", "The event reply was taken back by cy."]
      expect team.show(a).text_at("since") == answer.text_at("retracted_at")
      expect team.show(a).int_at("times_snoozed") == 1
      expect team.ends(a) == ["canceled"] and team.logger.get(history).body == past
      expect team.show(b).body == woken.replace(`."]`, `.","'Call' has since been reopened."]`)
      again = team.retract(event)
      expect refusal(again) == (409, "already_retracted")
      kill()
      start([])
    }
  })
}

test "a sleeper forgets that one which came back was canceled, and hears when it next closes" {
  action = each("done", "cancel")
  with_server(() => {
    team = new_team()
    a = team.sleeper(unless(march(5), reply))
    c = team.sleeper(any([done(a), order]))
    d = team.sleeper(any([done(a), unless(order, march(10))]))
    event = team.log("reply")
    expect (team.ends_on(c), team.ends_on(d)) == ("2027-03-31", "2027-03-10")
    expect team.reopened_by(event) == [a]
    expect team.ends_on(d) == "2027-03-31"
    expect team.snooze(a, done(c)).text_at("message")
      == "Follow-ups can't wait on one another in a circle."

    _ = team.act(a, action)
    if action == "done" {
      expect (team.status(c), team.status(d)) == ("awake", "awake")
    } else {
      expect (team.ends_on(c), team.ends_on(d)) == ("2027-03-31", "2027-03-10")
    }
  })
}

test "a cancellation is judged again on the rest of what it had heard when it ended" {
  with_server(() => {
    team = new_team()
    a = team.sleeper(unless(march(20), all([reply, order])))
    events = ["reply", "reply", "order"].map(kind => {
      wait(1m)
      team.log(kind)
    })

    canceled = team.show(a).body
    expect team.reopened_by(events[0]).is_empty()
    expect team.status(a) == "canceled" and team.show(a).body == canceled
    _ = team.log("reply")

    // Nor does one that's dated before it ended.
    _ = team.log("reply", happened_at: "2027-03-01T09:01:30Z")
    expect team.reopened_by(events[1]) == [a]
  })
}

test "it only stays canceled if it would have been by then, and its reasons then say on what" {
  with_server(() => {
    team = new_team()
    a = team.sleeper(unless(march(20), after_sample))
    b = team.sleeper(unless(march(20), all([sample, march(4)])))
    first = team.log("sample_arrived")
    wait(day)
    _ = team.log("sample_arrived")
    wait(day * 9)
    expect team.reopened_by(first) == [a]
    expect team.show(b).text_at("since") == "2027-03-04T00:00:00.000Z"
    expect team.reasons(b) == [
      "It's no longer needed.",
      "The event sample_arrived happened on 2027-03-02.",
      "The date 2027-03-04 came.",
    ]
  })
}

test "an event that comes just after a cancellation is due isn't among its grounds" {
  with_server(() => {
    team = new_team()
    a = team.sleeper(unless(march(20), all([reply, march(2)])))
    wait(1m)
    first = team.log("reply")
    scenarios.move_clock(day)  // The timer hasn't run yet.
    _ = team.log("reply", happened_at: "2027-03-01T12:00:00Z")
    expect team.reopened_by(first) == [a]
  })
}

test "one whose cancellation is due, but not yet made, comes back too" {
  with_server(() => {
    team = new_team()
    a = team.sleeper(unless(march(20), all([reply, march(2)])))
    event = team.log("reply")
    scenarios.move_clock(day)  // The timer hasn't run yet.
    expect team.reopened_by(event) == [a]
    expect team.status(a) == "awake" and team.ends(a) == ["canceled"]
  })
}

test "one that came back can be snoozed, canceled and brought back again" {
  with_server(() => {
    team = new_team()
    a = team.sleeper(unless(march(5), reply))
    for _ in 0..2 {
      expect team.reopened_by(team.log("reply")) == [a]
      expect team.snooze(a, unless(march(5), reply)).status() == 200
    }

    expect team.ends(a) == ["canceled", "canceled"]
  })
}

test "one whose owner has left goes to whoever retracts, and one canceled by hand stays so" {
  with_server(() => {
    team = new_team()
    a = team.sleeper(unless(march(5), reply))
    d = team.sleeper(`{"delay":{"days":2,"after":{"event":"reply"}}}`)
    event = team.log("reply")
    _ = team.act(d, "cancel")
    expect team.lead.delete("{team.path}/members/{team.manager_id}").status() == 204

    expect team.reopened_by(event) == [a]
    today = team.logger.get("{team.path}/today")
    expect ids(today, "awake.items") == [a]
      and today.text_at("awake.items.0.owner") == team.logger_id
    expect team.logger.get("{team.path}/follow-ups/{d}").text_at("status") == "canceled"
  })
}

test "a retraction that would take the team over its quota changes nothing" {
  set_time_limit(480s)
  with_server(() => {
    team = new_team()
    a = team.sleeper(unless(march(5), reply))
    event = team.log("reply")
    _ = team.log("reply", account: "Globex")
    others = List.filled_by(10_000, _ => team.add("Call"))
    events = "{team.path}/events?account=%20ACME"
    expect team.retract(event).status() == 409
    expect team.status(a) == "canceled"
    expect team.logger.get(events).json_at("items.0.retracted_at") == "null"

    _ = team.act(others[0], "done")
    expect team.reopened_by(event) == [a]
    expect ids(team.logger.get(events)) == [event]
    expect team.logger.get(events).text_at("items.0.retracted_by") == team.logger_id
  })
}

test "a sleeper is left just as if the retracted events had never been logged" {
  // Either the clock jumps about, or events are logged late. Times often tie.
  does_clock_jump = each(true, false)
  for seed in 0..1_000 {
    var rng = random.new(u64(seed)), mistaken = State {}, clean = State {}
    (scope, _) = (add_north(edit mistaken), add_north(edit clean))
    until = Condition.all(model.kinds.map(kind => Condition.event(kind)))
    var now = Moment.epoch() + 12h, mistakes = List<(Text, Event)>()
    for step in 0..14 {
      if step == 3 {
        add_sleeper(edit mistaken, scope, "call", until, now)
        add_sleeper(edit clean, scope, "call", until, now)
      }

      now = now + 1h * if does_clock_jump { rng.below(3) - 1 } else { rng.below(2) }
      lateness = if does_clock_jump { 0h } else { 1h * rng.below(4) }
      event = happened(model.draw_kind(edit rng), now - lateness)
      logged = log(edit mistaken, scope, "{step}", event, now)
      if rng.below(2) == 0 {
        mistakes.push(("{step}", logged))
      } else {
        _ = log(edit clean, scope, "{step}", event, now)
      }
    }

    rng.shuffle(edit mistakes)
    for (id, event) in mistakes { _ = take_back(edit mistaken, scope, id, event, now) }
    expect heard(mistaken, scope, "call") == heard(clean, scope, "call")
  }
}

// The model test in main.tests seldom reopens anything, so here every snooze has an `unless`.
test "cancellations are judged again as the model says" {
  set_time_limit(240s)
  has_corrections = each(false, true)
  var reopenings = 0
  for seed in 0..1_500 {
    var rng = random.new(u64(seed)), state = State {}, expected = ModelTeam { today: 0 }
    scope = add_north(edit state)
    add_awake(edit state, "0")
    expected.statuses["0"] = "awake"
    for i in 1..6 {
      earlier = expected.statuses.keys()
      until = Condition.unless(Unless {
        wait_for: model.draw_condition(edit rng, 2, 0, earlier),
        cancel_if: model.draw_condition(edit rng, 2, 0, earlier),
      })

      add_sleeper(edit state, scope, "{i}", until)
      expected.statuses["{i}"] = "asleep"
      expected.snoozes["{i}"] = ModelSnooze { until, wake_by: 9 }
    }

    for second in 1..20 {
      if rng.below(5) == 0 {
        expected.today += 1
        expected.pass(Instant { day: expected.today })
      }

      now = Moment.epoch() + day * expected.today + 1s * second
      step = if has_corrections and rng.below(3) == 0 {
        expected.draw_event_or_correction(edit rng)
      } else {
        expected.draw_event_or_retraction(edit rng, logs: 3, out_of: 5, recent: 20)
      }

      catch_up.around(edit state, scope, now, current => {
        reopenings += take_step(edit current, scope, edit expected, step, now)
      })

      for id, status in expected.statuses {
        expect scope.follow_up(state, id).stage().name == status
      }
    }
  }

  expect reopenings > if has_corrections { 500 } else { 1_000 }
}

// Returns how many follow-ups that reopened.
fn take_step(
  edit state: State,
  scope: Scope,
  edit expected: ModelTeam,
  step: model.Step,
  now: Moment,
) -> Int {
  match step {
    :log(kind, account) => {
      _ = log(edit state, scope, "{now}", Event { ..happened(kind, now), account }, now)
      expected.log("{now}", kind, account)
    }
    :retract(id) => {
      event = copy scope.open(state.events.get(scope.key(id)) else panic("it was logged"))
      came_back = take_back(edit state, scope, id, event, now)
      expect came_back == expected.retract(id).sorted()
      return came_back.size
    }
    :correct(id, account) => {
      move_to(edit state, scope, id, account, now)
      expected.correct(id, account)
    }
  }

  0
}
