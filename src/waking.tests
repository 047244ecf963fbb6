import time
import server/scenarios { day, hour, kill, start, wait }
import ./clients { new_team }
import ./conditions { done, march, reply, unless }
import ./main { with_server }

with scenarios

test "a follow-up wakes as its date begins in the team's time zone, and only once" {
  with_server(() => {
    team = new_team(time_zone: "Asia/Tokyo")
    id = team.add("Call")
    expect team.snooze(id, march(2), wake_by: "2027-03-15").text_at("ends_at")
      == "2027-03-01T15:00:00.000Z"
    wait(hour * 5)
    expect team.status(id) == "asleep"
    wait(hour)
    expect team.reasons(id) == ["The date 2027-03-02 came."]

    wait(day * 20)
    expect team.show(id).text_at("since") == "2027-03-01T15:00:00.000Z"
    expect team.ends(id) == ["woken"]
  })
}

test "a follow-up wakes on its last date, even if the server was down then" {
  with_server(() => {
    team = new_team()
    id = team.add("Call")
    expect team.snooze(id, reply, wake_by: "2027-03-15").status() == 200
    kill()
    wait(day * 20)
    start([])
    wait(1s)
    expect team.show(id).text_at("since") == "2027-03-15T00:00:00.000Z"
    expect team.reasons(id)
      == ["Its last waking date, 2027-03-15, came before its condition was met."]
  })
}

test "a follow-up that comes due while the disk is full wakes once there's room" {
  with_server(() => {
    team = new_team()
    id = team.add("Call")
    _ = team.snooze(id, march(2))
    scenarios.set_disk_fault(:full)
    wait(day)
    scenarios.set_disk_fault(:ok)
    wait(2m)
    expect team.ends(id) == ["woken"]
    expect team.show(id).text_at("since") == "2027-03-02T00:00:00.000Z"
  })
}

test "a snooze that's ended by hand never wakes" {
  with_server(() => {
    team = new_team()
    id = team.add("Call")
    _ = team.snooze(id, march(2))
    expect team.act(id, "wake").text_at("reasons.0") == "Woken by bob."
    expect team.act(id, "wake").text_at("error") == "not_asleep"

    _ = team.snooze(id, march(2))
    _ = team.act(id, "snooze", `{"wake_by":"2027-03-05"}`)
    wait(day * 2)
    expect team.status(id) == "asleep"
    _ = team.act(id, "done")
    wait(day * 5)
    expect team.status(id) == "done"
    expect team.ends(id) == ["woken", "replaced", "done"]
  })
}

test "a follow-up's history says what each snooze was, and when and why it ended" {
  with_server(() => {
    team = new_team()
    id = team.add("Call")
    began = Clock.now()
    set_at = team.act(id, "snooze", `{"wake_by":"2027-03-02"}`).text_at("snooze.set_at")
    expect time.parse(set_at) is some(moment) and began - 1ms <= moment <= Clock.now()
    wait(day)
    for _ in 0..2 { _ = team.snooze(id, reply) }
    _ = team.act(id, "cancel")

    history = team.manager.get("{team.path}/follow-ups/{id}/history")
    expect history.text_at("items.0.snooze.set_at") == set_at
    expect history.text_at("items.0.snooze.wake_by") == "2027-03-02"
    expect history.text_at("items.0.ended_at") == "2027-03-02T00:00:00.000Z"
    expect [0, 1, 2].map(i => history.text_at("items.{i}.reasons.0"))
      == ["The date 2027-03-02 came.", "Replaced by bob.", "Canceled by bob."]
    expect team.manager.get("{team.path}/follow-ups/nothing/history").status() == 404
  })
}

test "days are counted in the team's time zone, from an event or from a closing" {
  with_server(() => {
    team = new_team(time_zone: "Asia/Tokyo")
    (call, visit, quote) = (team.add("Call"), team.add("Visit"), team.add("Quote"))
    _ = team.snooze(call, `{"delay":{"days":2,"after":{"event":"reply"}}}`)
    _ = team.snooze(visit, `{"delay":{"days":2,"after":` + done(quote) + "}}")
    wait(hour * 7)  // It's now Tuesday in Tokyo, and still Monday in UTC.
    _ = team.log("reply")
    _ = team.act(quote, "done")
    for id in [call, visit] {
      expect team.show(id).text_at("ends_at") == "2027-03-03T15:00:00.000Z"
    }

    expect team.manager.get("{team.path}/today").text_at("date") == "2027-03-02"
  })
}

test "a wait for a follow-up goes on when that one only wakes" {
  with_server(() => {
    team = new_team()
    (call, quote) = (team.add("Call"), team.add("Quote"))
    _ = team.snooze(call, done(quote))
    _ = team.snooze(quote, march(2))
    wait(day)
    expect (team.status(quote), team.status(call)) == ("awake", "asleep")
  })
}

test "finishing a follow-up wakes those that need it, and cancels those that it makes unnecessary" {
  with_server(() => {
    team = new_team()
    (quote, call, chase, visit) =
      (team.add("Quote"), team.add("Call"), team.add("Chase"), team.add("Visit"))
    _ = team.snooze(call, done(quote))
    _ = team.snooze(chase, unless(march(5), done(quote)))
    _ = team.snooze(visit, done(chase))
    _ = team.act(quote, "done")
    expect team.reasons(call) == ["'Quote' was done on 2027-03-01."]
    expect [call, chase, visit].map(id => team.status(id)) == ["awake", "canceled", "awake"]
    expect team.reasons(visit)
      == ["What it was waiting for can no longer happen.", "'Chase' was canceled on 2027-03-01."]
  })
}

test "a reply that rules out a whole chain cancels all of it, whichever was made first" {
  is_chase_older = each(true, false)
  with_server(() => {
    team = new_team()
    (older, newer) = (team.add("Older"), team.add("Newer"))
    (chase, call) = if is_chase_older { (older, newer) } else { (newer, older) }
    _ = team.snooze(chase, unless(march(5), reply))
    _ = team.snooze(call, unless(done(chase), reply))
    _ = team.log("reply")
    expect (team.status(chase), team.status(call)) == ("canceled", "canceled")
  })
}
