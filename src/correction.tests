import json
import random
import server/scenarios { Reply, day, kill, start, wait }
import ./bare_state { add_awake, add_north, add_sleeper, happened, heard, log, move_to }
import ./clients { TestTeam, ids, new_team, refusal, sign_up }
import ./condition { Condition }
import ./conditions { after_sample, all, any, done, march, order, reply, unless }
import ./follow_up { Change }
import ./happening { Event }
import ./main { with_server }
import ./model { draw_account }
import ./waking

with scenarios

// Bob corrects its account. The reply has to be the follow-up as it then stands.
fn checked_move(team: TestTeam, id: Str, account: Str) -> Reply {
  answer = team.move(id, account)
  expect answer.status() == 200 and answer.text_at("account") == account
  expect answer.body == team.show(id).body
  answer
}

// Whether it has woken or closed since then.
fn has_ended_since(team: TestTeam, id: Str, began: Moment) -> Bool {
  began - 1ms <= team.since(id) <= Clock.now()
}

const both = `{"title":"Chase the quote","account":"Acme"}`

test "a sleeper that missed a reply wakes as its account is corrected" {
  with_server(() => {
    team = new_team()
    a = team.sleeper(reply, "Acne")
    wait(day)
    _ = team.log("reply")
    expect team.status(a) == "asleep"

    wait(day)
    began = Clock.now()
    woken = checked_move(team, a, "Acme")
    expect woken.text_at("status") == "awake" and has_ended_since(team, a, began)
    for _ in 0..2 {
      expect team.show(a).body == woken.body
      expect team.reasons(a) == ["The event reply happened on 2027-03-02."]
      expect team.show(a).int_at("times_snoozed") == 1 and team.ends(a) == ["woken"]
      kill()
      start([])
    }
  })
}

test "a sleeper keeps its snooze, and its delay counts from the event on the account that it has" {
  with_server(() => {
    team = new_team()
    a = team.sleeper(after_sample, "Acne")
    snooze = team.show(a).json_at("snooze")
    for account in ["Acne", "Acme"] {
      wait(day)
      _ = team.log("sample_arrived", account: account)
    }

    expect team.ends_on(a) == "2027-03-05"
    wait(day)
    for (account, ends_on) in [("Acme", "06"), ("Globex", "31"), ("Acne", "05")] {
      moved = checked_move(team, a, account)
      expect team.ends_on(a) == "2027-03-{ends_on}"
      expect moved.json_at("snooze") == snooze and moved.int_at("times_snoozed") == 1
      expect team.ends(a).is_empty()
    }

    wait(day)
    expect team.show(a).text_at("since") == "2027-03-05T00:00:00.000Z"
  })
}

test "a correction may cancel a follow-up, and those that wait on it give its new title" {
  with_server(() => {
    team = new_team()
    a = team.sleeper(unless(march(10), reply), "Acne")
    b = team.sleeper(done(a), "Acne")
    wait(day)
    _ = team.log("reply")
    wait(day)
    began = Clock.now()
    answer = team.correct_as(team.lead, a, both)
    expect (answer.status(), answer.text_at("status")) == (200, "canceled")
    expect has_ended_since(team, a, began)
    expect ids(team.manager.get("{team.path}/today"), "canceled.items") == [a]
    expect team.status(b) == "awake"
      and team.reasons(b) == [
        "What it was waiting for can no longer happen.",
        "'Chase the quote' was canceled on 2027-03-03.",
      ]

    again = team.correct_as(team.lead, a, both)
    expect refusal(again) == (409, "closed")
  })
}

test "a new spelling changes nothing else, and a new account forgets the old one's events" {
  with_server(() => {
    team = new_team()
    a = team.sleeper(any([unless(march(3), reply), order]), "Acne")
    wait(day)
    _ = team.log("reply", account: "Acne")
    wait(day * 2)
    asleep = team.show(a).body
    expect checked_move(team, a, "ACNE").body == asleep.replace("Acne", "ACNE")
    expect team.ends_on(a) == "2027-03-31"

    wait(1m)
    began = Clock.now()
    expect checked_move(team, a, "Acme").text_at("status") == "awake"
    expect has_ended_since(team, a, began)
  })
}

test "a corrected sleeper keeps what it heard of follow-ups, and only hears its new account" {
  with_server(() => {
    team = new_team()
    b = team.add("Quote", "Acne")
    a = team.sleeper(all([done(b), order]), "Acne")
    wait(day)
    _ = team.act(b, "done")
    wait(day)
    expect checked_move(team, a, "Acme").text_at("status") == "asleep"
    _ = team.log("order", account: "Acne")
    expect team.status(a) == "asleep"
    _ = team.log("order")
    expect team.status(a) == "awake"
      and team.reasons(a)
        == ["'Quote' was done on 2027-03-02.", "The event order happened on 2027-03-03."]
  })
}

test "its owner or a lead corrects a follow-up, with what would do for adding one" {
  with_server(() => {
    team = new_team()
    a = team.add("Call", "Acne")
    added = team.show(a).body
    wait(1m)
    expect team.correct_as(team.logger, a, both).status() == 403
    expect team.correct_as(sign_up("di"), a, both).status() == 404
    expect team.correct_as(team.manager, "nothing", both).status() == 404
    too_long = json.object().put("account", "a".repeat(201)).finish()
    for body in [`{}`, `{"title":" "}`, too_long, `{"title":null,"account":"Acme"}`] {
      expect team.correct_as(team.manager, a, body).status() == 400
    }

    expect team.show(a).body == added
    renamed = team.correct_as(team.manager, a, `{"title":"Visit"}`)
    expect (renamed.status(), renamed.body) == (200, added.replace("Call", "Visit"))
  })
}

test "a correction that would make 1,001 wait for the same thing changes nothing" {
  set_time_limit(120s)
  with_server(() => {
    team = new_team()
    a = team.sleeper(reply, "Acne")
    crowd = List.filled_by(1_000, _ => team.sleeper(reply))
    asleep = team.show(a).body
    expect team.correct_as(team.manager, a, both).status() == 409
    expect team.show(a).body == asleep
    _ = checked_move(team, crowd[0], "ACME")

    _ = team.act(crowd[0], "wake")
    expect team.correct_as(team.manager, a, both).status() == 200
    expect team.show(a).body == asleep.replace("Call", "Chase the quote").replace("Acne", "Acme")
  })
}

test "reasons give a follow-up's new title, even in a history" {
  with_server(() => {
    team = new_team()
    a = team.add("Qoute")
    b = team.sleeper(unless(reply, done(a)))
    _ = team.log("reply")
    history = "{team.path}/follow-ups/{b}/history"
    shown = [team.show(b).body, team.logger.get(history).body]
    expect shown.all(text => text.contains("'Qoute' being done"))

    _ = team.correct_as(team.manager, a, `{"title":"Quote"}`)
    expect [team.show(b).body, team.logger.get(history).body]
      == shown.map(text => text.replace("Qoute", "Quote"))
  })
}

test "one that the wrong account's event has woken stays awake, with the same reasons" {
  with_server(() => {
    team = new_team()
    a = team.sleeper(unless(order, reply), "Acne")
    _ = team.log("reply")
    _ = team.log("order", account: "Acne")
    woken = team.show(a).body
    wait(day)
    expect checked_move(team, a, "Acme").body == woken.replace("Acne", "Acme")
  })
}

test "a snooze that's due before a correction ends first, even if the timer hasn't run" {
  with_server(() => {
    team = new_team()
    a = team.sleeper(after_sample, "Acne")
    _ = team.log("sample_arrived", account: "Acne")
    scenarios.move_clock(day * 3)
    expect checked_move(team, a, "Acme").text_at("since") == "2027-03-04T00:00:00.000Z"
  })
}

test "a sleeper doesn't catch up on an event that's from before its snooze, or was taken back" {
  with_server(() => {
    team = new_team()
    _ = team.log("reply")
    a = team.sleeper(reply, "Acne")
    _ = team.log("reply", happened_at: "2027-02-28T12:00:00Z")
    _ = team.retract(team.log("reply"))
    _ = team.log("order")
    expect checked_move(team, a, "Acme").text_at("status") == "asleep"
    expect team.ends_on(a) == "2027-03-31"
  })
}

test "a sleeper catches up on an event that was logged late from when it happened" {
  with_server(() => {
    team = new_team()
    a = team.sleeper(unless(order, reply), "Acne")
    wait(day * 2)
    _ = team.log("order")
    _ = team.log("reply", happened_at: "2027-03-02T12:00:00Z")
    _ = checked_move(team, a, "Acme")
    expect team.reasons(a) == ["It's no longer needed.", "The event reply happened on 2027-03-02."]
  })
}

test "what a correction canceled comes back once the new account's events are taken back" {
  with_server(() => {
    team = new_team()
    a = team.sleeper(unless(march(10), all([reply, order])), "Acne")
    wrong = team.log("reply", account: "Acne")
    (first, _) = (team.log("reply"), team.log("order"))
    wait(day)
    second = team.log("reply")
    wait(day)
    expect checked_move(team, a, "Acme").text_at("status") == "canceled"
    expect team.reopened_by(first).is_empty()
    expect team.reopened_by(second) == [a]
    expect team.reopened_by(wrong).is_empty()
    expect checked_move(team, a, "Globex").text_at("status") == "awake"
  })
}

test "a correction that ends a snooze isn't refused for the 1,000 that it would have joined" {
  set_time_limit(120s)
  with_server(() => {
    team = new_team()
    a = team.sleeper(reply, "Acne")
    _ = team.log("reply")
    for _ in 0..1_000 { _ = team.sleeper(reply) }
    expect checked_move(team, a, "Acme").text_at("status") == "awake"
  })
}

test "a corrected sleeper still hears of a follow-up that its old account's event cancels" {
  with_server(() => {
    team = new_team()
    b = team.add("B", "Acne")
    _ = team.snooze(b, unless(march(10), reply))
    a = team.sleeper(done(b), "Acne")
    _ = checked_move(team, a, "Acme")
    _ = team.log("reply", "Acne")
    expect (team.status(b), team.status(a)) == ("canceled", "awake")
    expect team.reasons(a)
      == ["What it was waiting for can no longer happen.", "'B' was canceled on 2027-03-01."]
    expect refusal(team.move(b, "Acme")) == (409, "closed")
  })
}

test "a corrected sleeper is left just as if it had always been on its account" {
  // Either the clock jumps about, or events are logged late. Times often tie.
  does_clock_jump = each(true, false)
  for seed in 0..1_000 {
    var rng = random.new(u64(seed)), state = State {}, now = Moment.epoch() + 12h
    scope = add_north(edit state)
    add_awake(edit state, "quote")
    until = Condition.all(model.kinds.map(kind => Condition.event(kind)) + [:done("quote")])
    closing_step = 4 + rng.below(20)
    for step in 0..24 {
      if step == 3 {
        for id in ["moved", "steady"] { add_sleeper(edit state, scope, id, until, now) }
      }

      now = now + 30m * if does_clock_jump { rng.below(3) - 1 } else { rng.below(2) }
      lateness = if does_clock_jump { 0h } else { 30m * rng.below(4) }
      event = happened(model.draw_kind(edit rng), now - lateness)
      _ = log(edit state, scope, "{step}", Event { ..event, account: draw_account(edit rng) }, now)
      if step == closing_step {
        waking.apply(edit state, scope, "quote", :finish, Change {
          at: now,
          reason: :by_hand("ann"),
        })
      }

      if step >= 3 and rng.below(4) == 0 {
        move_to(edit state, scope, "moved", draw_account(edit rng), now)
      }
    }

    move_to(edit state, scope, "moved", "Acme", now)
    expect heard(state, scope, "moved") == heard(state, scope, "steady")
  }
}
