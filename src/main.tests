// Tests of the whole server.
import json
import random
import sim
import tasks
import time { Date }
import server/access_test { Customer }
import server/request_search
import server/scenarios { day, wait }
import ./model { Instant, ModelSnooze, ModelTeam }
import ./clients { TestTeam, log_in, new_team, sign_up }
import ./conditions { all, done, march, paid, reply, unless }

pub fn with_server(scenario: fn()) { scenarios.run(main, scenario) }

fn set_up_customer(name: Str) -> Customer {
  team = new_team(name)
  (call, quote) = (team.add("Call {name}"), team.add("Quote {name}"))
  _ = team.snooze(call, march(2))
  _ = team.act(call, "wake")
  _ = team.snooze(call, `{"any":[{"event":"reply"},{"event":"paid"}]}`)
  _ = team.snooze(call, `{"all":[{"event":"reply"},{"event":"paid"}]}`)
  _ = team.snooze(call, `{"delay":{"days":1,"after":{"event":"reply"}}}`)
  _ = team.snooze(call, done(quote))
  _ = team.snooze(quote, unless(march(5), reply))
  _ = team.add("Visit {name}")
  _ = team.lead.post(
    "{team.path}/follow-ups",
    json.object().put("title", name).put("account", name).finish(),
  )
  _ = team.snooze(call, reply)
  _ = team.log("sample_arrived")
  _ = team.retract(team.log("paid"))
  spare = log_in(clients.name_in(name, "ann"))
  leaver = sign_up("{name}-leaver")
  _ = clients.accept(leaver, clients.invite(team.lead, team.path, "lead"))
  leaver_id = clients.ids(team.lead.get("{team.path}/members"))[3]
  Customer {
    people: [team.lead, team.manager],
    refused: [
      (team.manager, "GET /teams/:team/put-off"),
      (team.manager, "POST /teams/:team/invitations"),
      (team.manager, "PUT DELETE /teams/:team/members/:id"),
    ],
    leavers: [
      (spare, spare.new_request("POST", "/logout", "")),
      (leaver, team.lead.new_request("DELETE", "{team.path}/members/{leaver_id}", "")),
    ],
  }
}

test "each route keeps teams apart" with scenarios {
  set_time_limit(5m)

  // An invitation is meant to work for whoever is given its code.
  access_test.run(with_server, set_up_customer, [:shared_input("POST /invitations/accept", "code")])
}

test "no sequence of requests breaks a rule" (seed: request_search.Seed) with scenarios {
  set_time_limit(120s)
  request_search.run(with_server, seed, set_up_customer)
}

test "whatever fails, an event and all that it wakes are saved together, and once" with scenarios {
  with_server(() => {
    team = new_team()
    (chase, visit) = (team.add("Chase"), team.add("Visit"))
    _ = team.snooze(chase, unless(march(5), reply))
    _ = team.snooze(visit, done(chase))
    (lead, log) = (team.lead.with_header("idempotency-key", "k"), "{team.path}/events")
    call = lead.new_request("POST", log, `{"account":"Acme","kind":"reply"}`)

    answer = simulate(() => call.send())
    is_saved = team.lead.get(log).int_at("items.size") == 1
    if answer.end is :status(201) { expect is_saved }
    expect team.status(visit) == if is_saved { "awake" } else { "asleep" }

    expect call.send().status() == 201
    expect team.lead.get(log).int_at("items.size") == 1
    expect team.ends(chase) == ["canceled"] and team.ends(visit) == ["woken"]
  })
}

test "whatever fails, a retraction happens whole or not at all, and once" with scenarios {
  with_server(() => {
    team = new_team()
    (chase, visit) = (team.add("Chase"), team.add("Visit"))
    _ = team.snooze(chase, unless(march(5), reply))
    _ = team.snooze(visit, `{"delay":{"days":2,"after":{"event":"reply"}}}`)
    (lead, log) = (team.lead.with_header("idempotency-key", "k"), "{team.path}/events")
    call = lead.new_request("POST", "{log}/{team.log("reply")}/retract", "")

    answer = simulate(() => call.send())
    is_saved = team.lead.get(log).json_at("items.0.retracted_at") != "null"
    if answer.end is :status(200) { expect is_saved }
    expect team.status(chase) == if is_saved { "awake" } else { "canceled" }
    expect team.ends_on(visit) == if is_saved { "2027-03-31" } else { "2027-03-03" }

    expect clients.reopened(call.send()) == [chase]
  })
}

test "of retractions that race, one takes each event back, and one reopens the follow-up"
    with scenarios {
  with_server(() => {
    team = new_team()
    id = team.add("Chase")
    both = all([reply, paid])
    _ = team.snooze(id, unless(march(5), both))
    events = ["reply", "reply", "paid"].map(kind => team.log(kind))
    replies = simulate(only: [], () => tasks.map_index(3, i => team.retract(events[i % 2])))
    expect replies.map(it => it.status()).sorted() == [200, 200, 409]
    expect replies.filter(it => it.status() == 200).flat_map(it => clients.reopened(it)) == [id]
    expect team.status(id) == "awake"
  })
}

test "whatever fails, a correction happens whole or not at all" with scenarios {
  with_server(() => {
    team = new_team()
    (chase, visit) = (team.add("Chase", "Acne"), team.add("Visit"))
    _ = team.snooze(chase, unless(march(5), reply))
    _ = team.snooze(visit, done(chase))
    _ = team.log("reply")
    (lead, path) = (team.lead.with_header("idempotency-key", "k"), "{team.path}/follow-ups/{chase}")
    call = lead.new_request("PATCH", path, `{"title":"Ask","account":"Acme"}`)

    answer = simulate(() => call.send())
    is_saved = team.show(chase).text_at("account") == "Acme"
    if answer.end is :status(200) { expect is_saved }
    expect (team.show(chase).text_at("title"), team.status(chase), team.status(visit))
      == if is_saved { ("Ask", "canceled", "awake") } else { ("Chase", "asleep", "asleep") }

    expect call.send().status() == 200
    expect team.ends(chase) == ["canceled"] and team.ends(visit) == ["woken"]
  })
}

test "when corrections race with events, a sleeper hears just its new account's" with scenarios {
  with_server(() => {
    team = new_team()
    id = team.add("Call", "Acne")
    _ = team.snooze(id, all([reply, paid]))
    _ = simulate(only: [], () => tasks.map_index(4, i => match i {
      0 => team.try_log("reply")
      1 => team.try_log("paid", "Acne")
      2 => team.lead.patch("{team.path}/follow-ups/{id}", `{"title":"Ask"}`)
      else => team.move(id, "Acme")
    }))

    expect (team.status(id), team.show(id).text_at("title")) == ("asleep", "Ask")
    _ = team.log("paid")
    expect team.ends(id) == ["woken"]
  })
}

// Lets the next midnight pass with faults, and then gives the timer time to recover. A simulation
// only tries so many, so the kinds are shared between two, which then try them all.
fn pass_midnight_with_faults() {
  midnight = time.date(Clock.now()).start_of_day() + day
  wait(midnight - Clock.now() - 1s)
  stops: List<sim.FaultKind> = [:crash, :power_loss]
  if each(true, false) {
    simulate(only: stops, () => wait(3s))
  } else {
    simulate(except: stops, () => wait(3s))
  }

  wait(5m)
}

test "whatever fails around midnight, each snooze wakes once" with scenarios {
  with_server(() => {
    team = new_team()
    ids = [team.add("Call"), team.add("Quote")]
    for id in ids { _ = team.snooze(id, march(2)) }
    pass_midnight_with_faults()
    for id in ids {
      expect team.status(id) == "awake" and team.ends(id) == ["woken"]
    }
  })
}

test "whatever fails around midnight, a follow-up wakes when the one it needs is canceled"
    with scenarios {
  with_server(() => {
    team = new_team()
    (chase, visit) = (team.add("Chase"), team.add("Visit"))
    _ = team.snooze(chase, unless(paid, march(2)))
    _ = team.snooze(visit, done(chase))
    pass_midnight_with_faults()
    expect team.ends(chase) == ["canceled"] and team.ends(visit) == ["woken"]
    expect team.show(visit).text_at("since") == "2027-03-02T00:00:00.000Z"
  })
}

test "when two events and its owner race to wake a follow-up, it wakes once" with scenarios {
  with_server(() => {
    team = new_team()
    id = team.add("Call")
    _ = team.snooze(id, reply)
    _ = simulate(only: [], () => {
      tasks.map_index(3, i => if i == 0 { team.act(id, "wake") } else { team.try_log("reply") })
    })

    expect team.ends(id) == ["woken"]
  })
}

fn take_step(team: TestTeam, edit expected: ModelTeam, step: model.Step) {
  match step {
    :log(kind, account) => expected.log(team.log(kind, account), kind, account)
    :retract(event) => expect team.reopened_by(event) == expected.retract(event).sorted()
    :correct(id, account) => {
      expect team.move(id, account).status() == 200
      expected.correct(id, account)
    }
  }
}

// Adds, snoozes or closes a follow-up, logs an event, or lets a day pass.
fn do_ordinary_work(edit rng: random.Rng, team: TestTeam, edit expected: ModelTeam) {
  today = expected.today
  open = expected.open()
  if open.size < 6 { return expected.statuses.put(team.add("Call"), "awake") }
  id = open[rng.below(open.size)]
  match rng.below(12) {
    0 | 1 => {
      wait(day)
      expected.today += 1
      expected.pass(Instant { day: today + 1 })
    }
    2 | 3 => take_step(team, edit expected, model.draw_event(edit rng))
    4 => {
      expect team.act(id, "done").status() == 200
      expected.statuses[id] = "done"
      expected.pass(Instant { day: today, done: [id] })
    }
    5 => {
      expect team.act(id, "cancel").status() == 200
      expected.statuses[id] = "canceled"
      expected.pass(Instant { day: today, canceled: [id] })
    }
    else => {
      // An id ends in random digits, so this rules out circles whatever order they were made in.
      others = open.filter(other => other.last_bytes(8) < id.last_bytes(8))
      if others.is_empty() { return }
      (until, wake_by) =
        (model.draw_condition(edit rng, 2, today, others), today + 1 + rng.below(9))
      last_date = "{Date.from_day_number(wake_by)}"
      expect team.snooze(id, json.encode_deep(until), last_date).status() == 200
      expected.statuses[id] = "asleep"
      expected.snoozes[id] = ModelSnooze { until, wake_by }
    }
  }
}

test "weeks of a team's work go as the model says" with scenarios {
  set_time_limit(480s)
  work_for_weeks(each(0..8), has_mistakes: each(false, true), has_corrections: false)
}

test "weeks of work with corrections go as the model says" with scenarios {
  set_time_limit(480s)
  work_for_weeks(each(0..6), has_mistakes: true, has_corrections: true)
}

fn work_for_weeks(seed: Int, has_mistakes: Bool, has_corrections: Bool) {
  with_server(() => {
    var team = new_team()
    var rng = random.new(u64(seed))
    var expected = ModelTeam { today: time.date(Clock.now()).day_number() }
    for count in 0..if has_mistakes { 360 } else { 120 } {
      // A session only lasts a month.
      if count % 60 == 59 {
        (team.lead, team.manager, team.logger) = (log_in("ann"), log_in("bob"), log_in("cy"))
      }

      wait(1s)
      if has_corrections and rng.below(5) < 2 {
        step = expected.draw_event_or_correction(edit rng)
        take_step(team, edit expected, step)
      } else if has_mistakes and rng.below(5) < 2 {
        step = expected.draw_event_or_retraction(edit rng, logs: 1, out_of: 2, recent: 6)
        take_step(team, edit expected, step)
      } else {
        do_ordinary_work(edit rng, team, edit expected)
      }

      shown = team.lead.get("{team.path}/follow-ups?limit=200")
      statuses = List.filled_by(shown.int_at("items.size"), i => shown.text_at("items.{i}.status"))
      expect statuses == expected.statuses.values()
    }
  })
}
