import json
import tasks
import time
import server/scenarios { day, hour, kill, start, wait }
import ./clients { new_team }
import ./conditions { all, any, done, unless }
import ./main { with_server }

with scenarios

test "a follow-up wakes as its date begins in the team's time zone, and only once" {
  with_server(() => {
    team = new_team(time_zone: "Asia/Tokyo")
    id = team.add("Call")
    expect team.snooze(id, `{"date":"2027-03-02"}`, wake_by: "2027-03-15").text_at("ends_at")
      == "2027-03-01T15:00:00.000Z"
    wait(hour * 5)
    expect team.status(id) == "asleep"
    wait(hour)
    expect team.reasons(id) == ["The date 2027-03-02 came."]

    wait(day * 20)
    expect team.show(id).text_at("since") == "2027-03-01T15:00:00.000Z"
    expect team.ends(id) == ["woken"]
  })
}

test "a follow-up wakes on its last date, even if the server was down then" {
  with_server(() => {
    team = new_team()
    id = team.add("Call")
    expect team.snooze(id, `{"event":"reply"}`, wake_by: "2027-03-15").status() == 200
    kill()
    wait(day * 20)
    start([])
    wait(1s)
    expect team.show(id).text_at("since") == "2027-03-15T00:00:00.000Z"
    expect team.reasons(id)
      == ["Its last waking date, 2027-03-15, came before its condition was met."]
  })
}

test "a follow-up that comes due while the disk is full wakes once there's room" {
  with_server(() => {
    team = new_team()
    id = team.add("Call")
    _ = team.snooze(id, `{"date":"2027-03-02"}`)
    scenarios.set_disk_fault(:full)
    wait(day)
    scenarios.set_disk_fault(:ok)
    wait(2m)
    expect team.ends(id) == ["woken"]
    expect team.show(id).text_at("since") == "2027-03-02T00:00:00.000Z"
  })
}

test "a snooze that's ended by hand never wakes" {
  with_server(() => {
    team = new_team()
    id = team.add("Call")
    _ = team.snooze(id, `{"date":"2027-03-02"}`)
    expect team.act(id, "wake").text_at("reasons.0") == "Woken by bob."
    expect team.act(id, "wake").text_at("error") == "not_asleep"

    _ = team.snooze(id, `{"date":"2027-03-02"}`)
    _ = team.act(id, "snooze", `{"wake_by":"2027-03-05"}`)
    wait(day * 2)
    expect team.status(id) == "asleep"
    _ = team.act(id, "done")
    wait(day * 5)
    expect team.status(id) == "done"
    expect team.ends(id) == ["woken", "replaced", "done"]
  })
}

test "a follow-up's history says what each snooze was, and when and why it ended" {
  with_server(() => {
    team = new_team()
    id = team.add("Call")
    began = Clock.now()
    set_at = team.act(id, "snooze", `{"wake_by":"2027-03-02"}`).text_at("snooze.set_at")
    expect time.parse(set_at) is some(moment) and began - 1ms <= moment <= Clock.now()
    wait(day)
    for _ in 0..2 { _ = team.snooze(id, `{"event":"reply"}`) }
    _ = team.act(id, "cancel")

    history = team.manager.get("{team.path}/follow-ups/{id}/history")
    expect history.text_at("items.0.snooze.set_at") == set_at
    expect history.text_at("items.0.snooze.wake_by") == "2027-03-02"
    expect history.text_at("items.0.ended_at") == "2027-03-02T00:00:00.000Z"
    expect [0, 1, 2].map(i => history.text_at("items.{i}.reasons.0"))
      == ["The date 2027-03-02 came.", "Replaced by bob.", "Canceled by bob."]
    expect team.manager.get("{team.path}/follow-ups/nothing/history").status() == 404
  })
}

test "days are counted in the team's time zone, from an event or from a closing" {
  with_server(() => {
    team = new_team(time_zone: "Asia/Tokyo")
    (call, visit, quote) = (team.add("Call"), team.add("Visit"), team.add("Quote"))
    _ = team.snooze(call, `{"delay":{"days":2,"after":{"event":"reply"}}}`)
    _ = team.snooze(visit, `{"delay":{"days":2,"after":` + done(quote) + "}}")
    wait(hour * 7)  // It's now Tuesday in Tokyo, and still Monday in UTC.
    _ = team.log("reply")
    _ = team.act(quote, "done")
    for id in [call, visit] {
      expect team.show(id).text_at("ends_at") == "2027-03-03T15:00:00.000Z"
    }

    expect team.manager.get("{team.path}/today").text_at("date") == "2027-03-02"
  })
}

test "a wait for a follow-up goes on when that one only wakes" {
  with_server(() => {
    team = new_team()
    (call, quote) = (team.add("Call"), team.add("Quote"))
    _ = team.snooze(call, done(quote))
    _ = team.snooze(quote, `{"date":"2027-03-02"}`)
    wait(day)
    expect (team.status(quote), team.status(call)) == ("awake", "asleep")
  })
}

test "a snooze needs a last date that's ahead, and not too far" {
  with_server(() => {
    team = new_team()
    id = team.add("Call")
    expect team.act(id, "snooze", `{"until":{"event":"reply"}}`).text_at("field") == "wake_by"
    expect team.act(id, "snooze", `{"wake_by":"2027-03-01"}`).text_at("error")
      == "last_date_has_begun"
    expect team.act(id, "snooze", `{"wake_by":"2028-03-01"}`).text_at("error") == "too_long"
    expect team.act(id, "snooze", `{"wake_by":"2028-02-29"}`).status() == 200

    far_off = `{"delay":{"days":36500,"after":{"date":"9999-12-31"}}}`
    expect team.snooze(id, far_off).text_at("ends_at") == "2027-03-31T00:00:00.000Z"
  })
}

test "a team's own longest snooze applies, counted from today in its time zone" {
  // It's still February 28 in Pago Pago.
  (time_zone, days, last, too_late) = each(
    ("UTC", 1, "2027-03-02", "2027-03-03"),
    ("UTC", 730, "2029-02-28", "2029-03-01"),
    ("Pacific/Pago_Pago", 7, "2027-03-07", "2027-03-08"),
  )
  with_server(() => {
    team = new_team("north", time_zone, longest_snooze_days: days)
    id = team.add("Call")
    refused = team.act(id, "snooze", json.object().put("wake_by", too_late).finish())
    expect refused.text_at("error") == "too_long"
    expect team.act(id, "snooze", json.object().put("wake_by", last).finish()).status() == 200
  })
}

test "the deepest condition is saved and shown, and a deeper one is refused" {
  (opening, closing) = each((`{"all":[`, "]}"), (`{"delay":{"days":1,"after":`, "}}"))
  with_server(() => {
    team = new_team()
    id = team.add("Call")
    for depth in [50, 2_000] {
      too_deep = opening.repeat(depth) + `{"event":"reply"}` + closing.repeat(depth)
      expect team.snooze(id, too_deep).status() == 400
    }

    deepest = opening.repeat(49) + `{"event":"reply"}` + closing.repeat(49)
    expect team.snooze(id, deepest).status() == 200
    kill()
    start([])
    expect team.show(id).body.contains(deepest)
  })
}

test "finishing a follow-up wakes those that need it, and cancels those that it makes unnecessary" {
  with_server(() => {
    team = new_team()
    (quote, call, chase, visit) =
      (team.add("Quote"), team.add("Call"), team.add("Chase"), team.add("Visit"))
    _ = team.snooze(call, done(quote))
    _ = team.snooze(chase, unless(`{"date":"2027-03-05"}`, done(quote)))
    _ = team.snooze(visit, done(chase))
    _ = team.act(quote, "done")
    expect team.reasons(call) == ["'Quote' was done on 2027-03-01."]
    expect [call, chase, visit].map(id => team.status(id)) == ["awake", "canceled", "awake"]
    expect team.reasons(visit)
      == ["What it was waiting for can no longer happen.", "'Chase' was canceled on 2027-03-01."]
  })
}

test "a snooze only waits on the team's own open follow-ups" {
  with_server(() => {
    team = new_team()
    (call, quote) = (team.add("Call"), team.add("Quote"))
    _ = team.act(quote, "done")
    expect team.snooze(call, done(quote)).text_at("error") == "waits_on_closed"
    expect team.snooze(call, done(new_team("south").add("Quote"))).text_at("error")
      == "unknown_follow_up"
  })
}

// A condition for each place that `part` can have after `first`.
fn places_after(first: Str, part: Str) -> List<Text> {
  [
    all([first, part]),
    any([first, part, first]),
    unless(first, part),
    all([first, unless(part, first)]),
    any([first, `{"delay":{"days":1,"after":` + part + "}}"]),
  ]
}

test "every follow-up that a condition names is checked, wherever it stands" {
  with_server(() => {
    team = new_team()
    (call, open, finished, dropped, waiter) = (
      team.add("Call"),
      team.add("Open"),
      team.add("Finished"),
      team.add("Dropped"),
      team.add("Waiter"),
    )
    _ = team.act(finished, "done")
    _ = team.act(dropped, "cancel")
    _ = team.snooze(waiter, done(call))
    refusals: List<(Text, Text)> = [
      (finished, "waits_on_closed"),
      (dropped, "waits_on_closed"),
      ("nothing", "unknown_follow_up"),
      (new_team("south").add("Quote"), "unknown_follow_up"),
      (waiter, "conflict"),
    ]

    for (other, refusal) in refusals {
      for until in places_after(done(open), done(other)) {
        expect team.snooze(call, until).text_at("error") == refusal
      }
    }

    expect team.status(call) == "awake"
    for until in places_after(done(open), done(team.add("Quote"))) {
      expect team.snooze(call, until).status() == 200
    }
  })
}

test "a snooze that would close a circle is refused, until the chain is broken" {
  with_server(() => {
    team = new_team()
    (a, b, c) = (team.add("A"), team.add("B"), team.add("C"))
    expect team.snooze(a, done(a)).text_at("message")
      == "Follow-ups can't wait on one another in a circle."
    _ = team.snooze(a, done(b))
    _ = team.snooze(b, unless(`{"event":"reply"}`, done(c)))
    expect team.snooze(c, done(a)).status() == 409
    expect team.status(c) == "awake"
    _ = team.act(b, "wake")
    expect team.snooze(c, done(a)).status() == 200
  })
}

test "of three snoozes that race to close a circle, one is refused" {
  with_server(() => {
    team = new_team()
    ids = ["A", "B", "C"].map(title => team.add(title))
    statuses = simulate(
      only: [],
      () => tasks.map_index(3, i => team.snooze(ids[i], done(ids[(i + 1) % 3])).status()),
    )
    expect statuses.sorted() == [200, 200, 409]
  })
}

test "a reply that rules out a whole chain cancels all of it, whichever was made first" {
  is_chase_older = each(true, false)
  with_server(() => {
    team = new_team()
    (older, newer) = (team.add("Older"), team.add("Newer"))
    (chase, call) = if is_chase_older { (older, newer) } else { (newer, older) }
    _ = team.snooze(chase, unless(`{"date":"2027-03-05"}`, `{"event":"reply"}`))
    _ = team.snooze(call, unless(done(chase), `{"event":"reply"}`))
    _ = team.log("reply")
    expect (team.status(chase), team.status(call)) == ("canceled", "canceled")
  })
}
