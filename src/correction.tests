import json
import server/scenarios { Reply, TestClient, day, kill, start, wait }
import ./clients { all, any, done, ids, sign_up, unless }
import ./office { Office, after_sample, march, order, reply, with_office }

with scenarios

// Adds a follow-up for Acne, which sleeps until 31 March at the latest.
fn Office.mistyped(self, until: Str) -> Text { @sleeper(until, "Acne") }

fn Office.correct_as(self, member: TestClient, id: Str, body: Str) -> Reply {
  member.patch("{@team.path}/follow-ups/{id}", body)
}

// Bob corrects its account. The reply has to be the follow-up as it then stands.
fn Office.move(self, id: Str, account: Str) -> Reply {
  answer = @team.move(id, account)
  expect answer.status() == 200 and answer.text_at("account") == account
  expect answer.body == @team.show(id).body
  answer
}

// Whether it has woken or closed since then.
fn Office.has_ended_since(self, id: Str, began: Moment) -> Bool {
  began - 1ms <= @team.since(id) <= Clock.now()
}

const both = `{"title":"Chase the quote","account":"Acme"}`

test "a sleeper that missed a reply wakes as its account is corrected" {
  with_office(office => {
    team = office.team
    a = office.mistyped(reply)
    wait(day)
    _ = team.log("reply")
    expect team.status(a) == "asleep"

    wait(day)
    began = Clock.now()
    woken = office.move(a, "Acme")
    expect woken.text_at("status") == "awake" and office.has_ended_since(a, began)
    for _ in 0..2 {
      expect team.show(a).body == woken.body
      expect team.reasons(a) == ["The event reply happened on 2027-03-02."]
      expect team.show(a).int_at("times_snoozed") == 1 and team.ends(a) == ["woken"]
      kill()
      start([])
    }
  })
}

test "a sleeper keeps its snooze, and its delay counts from the event on the account that it has" {
  with_office(office => {
    team = office.team
    a = office.mistyped(after_sample)
    snooze = team.show(a).json_at("snooze")
    for account in ["Acne", "Acme"] {
      wait(day)
      _ = team.log("sample_arrived", account: account)
    }

    expect office.ends_on(a) == "2027-03-05"
    wait(day)
    for (account, ends_on) in [("Acme", "06"), ("Globex", "31"), ("Acne", "05")] {
      moved = office.move(a, account)
      expect office.ends_on(a) == "2027-03-{ends_on}"
      expect moved.json_at("snooze") == snooze and moved.int_at("times_snoozed") == 1
      expect team.ends(a).is_empty()
    }

    wait(day)
    expect team.show(a).text_at("since") == "2027-03-05T00:00:00.000Z"
  })
}

test "a correction may cancel a follow-up, and those that wait on it give its new title" {
  with_office(office => {
    team = office.team
    a = office.mistyped(unless(march(10), reply))
    b = office.mistyped(done(a))
    wait(day)
    _ = team.log("reply")
    wait(day)
    began = Clock.now()
    answer = office.correct_as(team.lead, a, both)
    expect (answer.status(), answer.text_at("status")) == (200, "canceled")
    expect office.has_ended_since(a, began)
    expect ids(team.manager.get("{team.path}/today"), "canceled.items") == [a]
    expect team.status(b) == "awake"
      and team.reasons(b) == [
        "What it was waiting for can no longer happen.",
        "'Chase the quote' was canceled on 2027-03-03.",
      ]

    again = office.correct_as(team.lead, a, both)
    expect (again.status(), again.text_at("error")) == (409, "closed")
  })
}

test "a new spelling changes nothing else, and a new account forgets the old one's events" {
  with_office(office => {
    a = office.mistyped(any([unless(march(3), reply), order]))
    wait(day)
    _ = office.team.log("reply", account: "Acne")
    wait(day * 2)
    asleep = office.team.show(a).body
    expect office.move(a, "ACNE").body == asleep.replace("Acne", "ACNE")
    expect office.ends_on(a) == "2027-03-31"

    wait(1m)
    began = Clock.now()
    expect office.move(a, "Acme").text_at("status") == "awake"
    expect office.has_ended_since(a, began)
  })
}

test "a corrected sleeper keeps what it heard of follow-ups, and only hears its new account" {
  with_office(office => {
    team = office.team
    b = team.add("Quote", "Acne")
    a = office.mistyped(all([done(b), order]))
    wait(day)
    _ = team.act(b, "done")
    wait(day)
    expect office.move(a, "Acme").text_at("status") == "asleep"
    _ = team.log("order", account: "Acne")
    expect team.status(a) == "asleep"
    _ = team.log("order")
    expect team.status(a) == "awake"
      and team.reasons(a)
        == ["'Quote' was done on 2027-03-02.", "The event order happened on 2027-03-03."]
  })
}

test "its owner or a lead corrects a follow-up, with what would do for adding one" {
  with_office(office => {
    team = office.team
    a = team.add("Call", "Acne")
    added = team.show(a).body
    wait(1m)
    expect office.correct_as(team.logger, a, both).status() == 403
    expect office.correct_as(sign_up("di"), a, both).status() == 404
    expect office.correct_as(team.manager, "nothing", both).status() == 404
    too_long = json.object().put("account", "a".repeat(201)).finish()
    for body in [`{}`, `{"title":" "}`, too_long, `{"title":null,"account":"Acme"}`] {
      expect office.correct_as(team.manager, a, body).status() == 400
    }

    expect team.show(a).body == added
    renamed = office.correct_as(team.manager, a, `{"title":"Visit"}`)
    expect (renamed.status(), renamed.body) == (200, added.replace("Call", "Visit"))
  })
}

test "a correction that would make 1,001 wait for the same thing changes nothing" {
  set_time_limit(120s)
  with_office(office => {
    team = office.team
    a = office.mistyped(reply)
    crowd = List.filled_by(1_000, _ => office.sleeper(reply))
    asleep = team.show(a).body
    expect office.correct_as(team.manager, a, both).status() == 409
    expect team.show(a).body == asleep
    _ = office.move(crowd[0], "ACME")

    _ = team.act(crowd[0], "wake")
    expect office.correct_as(team.manager, a, both).status() == 200
    expect team.show(a).body == asleep.replace("Call", "Chase the quote").replace("Acne", "Acme")
  })
}

test "reasons give a follow-up's new title, even in a history" {
  with_office(office => {
    team = office.team
    a = team.add("Qoute")
    b = office.sleeper(unless(reply, done(a)))
    _ = team.log("reply")
    history = "{team.path}/follow-ups/{b}/history"
    shown = [team.show(b).body, team.logger.get(history).body]
    expect shown.all(text => text.contains("'Qoute' being done"))

    _ = office.correct_as(team.manager, a, `{"title":"Quote"}`)
    expect [team.show(b).body, team.logger.get(history).body]
      == shown.map(text => text.replace("Qoute", "Quote"))
  })
}

test "one that the wrong account's event has woken stays awake, with the same reasons" {
  with_office(office => {
    a = office.mistyped(unless(order, reply))
    _ = office.team.log("reply")
    _ = office.team.log("order", account: "Acne")
    woken = office.team.show(a).body
    wait(day)
    expect office.move(a, "Acme").body == woken.replace("Acne", "Acme")
  })
}

test "a snooze that's due before a correction ends first, even if the timer hasn't run" {
  with_office(office => {
    a = office.mistyped(after_sample)
    _ = office.team.log("sample_arrived", account: "Acne")
    scenarios.move_clock(day * 3)
    expect office.move(a, "Acme").text_at("since") == "2027-03-04T00:00:00.000Z"
  })
}

test "a sleeper doesn't catch up on an event that's from before its snooze, or was taken back" {
  with_office(office => {
    _ = office.team.log("reply")
    a = office.mistyped(reply)
    _ = office.team.log("reply", happened_at: "2027-02-28T12:00:00Z")
    _ = office.team.retract(office.team.log("reply"))
    _ = office.team.log("order")
    expect office.move(a, "Acme").text_at("status") == "asleep"
    expect office.ends_on(a) == "2027-03-31"
  })
}

test "a sleeper catches up on an event that was logged late from when it happened" {
  with_office(office => {
    a = office.mistyped(unless(order, reply))
    wait(day * 2)
    _ = office.team.log("order")
    _ = office.team.log("reply", happened_at: "2027-03-02T12:00:00Z")
    _ = office.move(a, "Acme")
    expect office.team.reasons(a)
      == ["It's no longer needed.", "The event reply happened on 2027-03-02."]
  })
}

test "what a correction canceled comes back once the new account's events are taken back" {
  with_office(office => {
    a = office.mistyped(unless(march(10), all([reply, order])))
    wrong = office.team.log("reply", account: "Acne")
    (first, _) = (office.team.log("reply"), office.team.log("order"))
    wait(day)
    second = office.team.log("reply")
    wait(day)
    expect office.move(a, "Acme").text_at("status") == "canceled"
    expect office.team.reopened_by(first).is_empty()
    expect office.team.reopened_by(second) == [a]
    expect office.team.reopened_by(wrong).is_empty()
    expect office.move(a, "Globex").text_at("status") == "awake"
  })
}

test "a correction that ends a snooze isn't refused for the 1,000 that it would have joined" {
  set_time_limit(120s)
  with_office(office => {
    a = office.mistyped(reply)
    _ = office.team.log("reply")
    for _ in 0..1_000 { _ = office.sleeper(reply) }
    expect office.move(a, "Acme").text_at("status") == "awake"
  })
}
