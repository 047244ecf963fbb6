import server/scenarios { day, wait }
import ./clients { ids, new_team }
import ./conditions { after_sample, done, march, reply, unless }
import ./main { with_server }

with scenarios

const quiet_friday = unless(march(5), reply)

test "call three days after the sample arrives" {
  with_server(() => {
    team = new_team()
    id = team.add("Call")
    _ = team.snooze(id, after_sample)
    wait(day)
    _ = team.log("sample_arrived", account: " ACME")
    wait(day * 2)
    _ = team.log("sample_arrived")  // A second sample doesn't start the count again.
    expect team.status(id) == "asleep"
    wait(day)
    expect team.reasons(id)
      == ["The event sample_arrived happened on 2027-03-02.", "Then 3 days passed."]
  })
}

test "call on Friday if the customer stays quiet" {
  with_server(() => {
    (team, other_team) = (new_team(), new_team("south"))
    id = team.add("Call")
    _ = team.snooze(id, quiet_friday)
    _ = team.log("reply", account: "Globex")
    _ = other_team.log("reply")
    wait(day * 4)
    expect team.reasons(id) == ["The date 2027-03-05 came.", "This hadn't happened first: reply."]

    _ = team.log("reply", happened_at: "2027-03-04T12:00:00Z")
    expect team.status(id) == "awake"
  })
}

test "a reply makes Friday's call unnecessary" {
  with_server(() => {
    team = new_team()
    id = team.add("Call")
    _ = team.snooze(id, quiet_friday, wake_by: "2027-03-15")
    _ = team.log("reply")
    expect team.reasons(id) == ["It's no longer needed.", "The event reply happened on 2027-03-01."]
    wait(day * 20)
    expect team.status(id) == "canceled"
  })
}

test "an event from before the snooze doesn't count, whenever it's logged" {
  with_server(() => {
    team = new_team()
    id = team.add("Call")
    _ = team.log("reply")
    _ = team.snooze(id, reply)
    _ = team.log("reply", happened_at: "2027-03-01T09:00:00Z")
    expect team.status(id) == "asleep"
    _ = team.log("reply")
    expect team.status(id) == "awake"
  })
}

test "a reply that comes after the snooze counts, even if the clock was set back meanwhile" {
  with_server(() => {
    team = new_team()
    id = team.add("Call")
    _ = team.snooze(id, quiet_friday)
    scenarios.move_clock(-10m)
    _ = team.log("reply")
    wait(11m)
    expect team.status(id) == "canceled"
  })
}

test "a new snooze doesn't inherit what the last one heard" {
  with_server(() => {
    team = new_team()
    (id, both) = (team.add("Call"), `{"all":[{"event":"reply"},{"event":"paid"}]}`)
    _ = team.snooze(id, both)
    _ = team.log("reply")
    _ = team.snooze(id, both)
    _ = team.log("paid")
    expect team.status(id) == "asleep"
  })
}

test "a delay counts from when the event happened, which can't be in the future" {
  with_server(() => {
    team = new_team()
    id = team.add("Call")
    _ = team.snooze(id, after_sample)
    expect team.try_log("sample_arrived", happened_at: "2027-03-02T12:00:00Z").status() == 400
    wait(day * 2)
    _ = team.log("sample_arrived", happened_at: "2027-03-02T12:00:00Z")
    expect team.show(id).text_at("ends_at") == "2027-03-05T00:00:00.000Z"
  })
}

test "an event that's logged late ends a snooze when it's logged, and not before" {
  (until, kind) = each((after_sample, "sample_arrived"), (reply, "reply"))
  with_server(() => {
    team = new_team()
    id = team.add("Call")
    _ = team.snooze(id, until)
    wait(day * 6)
    before = Clock.now().round_down(1ms)  // The server keeps whole milliseconds.
    _ = team.log(kind, happened_at: "2027-03-02T12:00:00Z")
    expect team.status(id) == "awake"
    expect before <= team.since(id) <= Clock.now()
    expect team.reasons(id)[0] == "The event {kind} happened on 2027-03-02."
  })
}

test "a reply that's logged late cancels as of now, so a later snooze that waits on that is told" {
  with_server(() => {
    team = new_team()
    (chase, visit) = (team.add("Chase"), team.add("Visit"))
    _ = team.snooze(chase, quiet_friday)
    wait(day * 2)
    _ = team.snooze(visit, done(chase))
    before = Clock.now().round_down(1ms)  // The server keeps whole milliseconds.
    _ = team.log("reply", happened_at: "2027-03-02T12:00:00Z")
    expect (team.status(chase), team.status(visit)) == ("canceled", "awake")
    expect before <= team.since(chase) <= Clock.now()
    expect team.reasons(visit)[1] == "'Chase' was canceled on 2027-03-03."
  })
}

test "the log lists events as they were given, the last logged first" {
  with_server(() => {
    team = new_team()
    log = "{team.path}/events"
    _ = team.manager.post(log, `{"account":"Acme","kind":"reply","note":"Wants a call"}`)
    _ = team.log("paid", happened_at: "1970-01-01T00:00:00Z")
    expect team.try_log("paid", happened_at: "1969-12-31T23:59:59Z").status() == 400
    expect team.try_log(each("Reply", "", "a reply", "a".repeat(65))).status() == 400

    events = team.lead.get(log)
    expect events.int_at("items.size") == 2
    expect events.text_at("items.0.happened_at") == "1970-01-01T00:00:00.000Z"
    expect events.text_at("items.1.note") == "Wants a call"
    expect events.text_at("items.1.logged_by") == team.manager_id
  })
}

test "the log can be narrowed to one account, a page at a time" {
  with_server(() => {
    team = new_team()
    logged =
      ["Acme", "Acme Inc", " acme", "Globex", "ACME "].map(account => team.log("reply", account))
    _ = new_team("south").log("reply")

    log = "{team.path}/events"
    first = team.manager.get("{log}?account=%20ACME&limit=2")
    expect ids(first) == [logged[4], logged[2]]
    expect ids(team.manager.get("{log}?account=acme&from={first.text_at("next")}")) == [logged[0]]
    expect ids(team.manager.get("{log}?account=")) == logged.reversed()

    // The last grows to many times its size as it's matched.
    for unknown in ["Acm", "%20", "%EF%B7%BA".repeat(3_000)] {
      expect ids(team.manager.get("{log}?account={unknown}")).is_empty()
    }
  })
}

test "an event from before they were numbered can't be retracted" {
  old_event = Event {
    account: "Acme",
    kind: "reply",
    note: "",
    happened_at: Moment.epoch(),
    logged_by: "cy",
  }

  expect check_can_retract(old_event) fails error.Error { status: 409, code: "cannot_retract", .. }
  check_can_retract(Event { ..old_event, number: 1 })
}

test "a reply wakes a follow-up on another spelling of its account, and no other" {
  with_server(() => {
    team = new_team()
    pairs: List<(Text, Text)> = [
      ("İş Bankası", "İŞ BANKASI"),
      ("İpek", "ipek"),
      ("O'Neil", "O’Neil"),
      ("Acme Corp", "Acme  Corp"),
      ("Big Corp", "Big\u{a0}Corp"),
    ]

    sleepers = pairs.map(((account, _)) => team.sleeper(reply, account))
    for i, (account, typed) in pairs {
      event = team.log("reply", account: typed)
      expect sleepers.filter(id => team.status(id) == "awake") == sleepers[..i + 1]
      expect team.show(sleepers[i]).text_at("account") == account
      for spelling in [account, typed] {
        listed = team.logger.get("{team.path}/events?account={spelling.percent_encode()}")
        expect ids(listed) == [event] and listed.text_at("items.0.account") == typed
      }
    }

    others: List<(Text, Text)> = [
      ("Οδός", "ΟΔΟΣ"),
      ("Société", "SOCIETE"),
      ("AcmeCorp", "Acme Corp"),
    ]
    for (account, typed) in others {
      id = team.sleeper(reply, account)
      _ = team.log("reply", account: typed)
      expect team.status(id) == "asleep"
    }
  })
}

test "a sleeper that's corrected to Turkish capitals keeps its sample, until that's retracted" {
  with_server(() => {
    team = new_team()
    id = team.sleeper(after_sample, "Işık")
    sample = team.log("sample_arrived", account: "Işık")
    expect team.ends_on(id) == "2027-03-04"
    expect team.move(id, "IŞIK").text_at("account") == "IŞIK"
    expect team.ends_on(id) == "2027-03-04"
    expect team.reopened_by(sample) == []
    expect team.ends_on(id) == "2027-03-31"
  })
}

test "user names that would be one account are still two people" {
  with_server(() => {
    for name in ["ışık", "işik"] {
      body = json.object().put("name", name).put("password", "a long password").finish()
      expect scenarios.anonymous().post("/join", body).status() == 200
    }
  })
}
