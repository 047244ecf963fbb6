import server/scenarios { day, hour, kill, start, wait }
import ./clients { new_team }
import ./main { with_server }

with scenarios

test "a follow-up wakes as its date begins in the team's time zone, and only once" {
  with_server(() => {
    team = new_team(time_zone: "Asia/Tokyo")
    id = team.add("Call")
    expect team.snooze(id, `{"date":"2027-03-02"}`).text_at("ends_at") == "2027-03-01T15:00:00.000Z"
    wait(hour * 5)
    expect team.status(id) == "asleep"
    wait(hour)
    expect team.reasons(id) == ["The date 2027-03-02 came."]

    wait(day * 20)
    expect team.show(id).text_at("since") == "2027-03-01T15:00:00.000Z"
    expect team.ends(id) == ["woken"]
  })
}

test "a follow-up wakes on its last date, even if the server was down then" {
  with_server(() => {
    team = new_team()
    id = team.add("Call")
    expect team.snooze(id, `{"event":"reply"}`).status() == 200
    kill()
    wait(day * 20)
    start([])
    wait(1s)
    expect team.show(id).text_at("since") == "2027-03-15T00:00:00.000Z"
    expect team.reasons(id)
      == ["Its last waking date, 2027-03-15, came before its condition was met."]
  })
}

test "a snooze that's ended by hand never wakes" {
  with_server(() => {
    team = new_team()
    id = team.add("Call")
    _ = team.snooze(id, `{"date":"2027-03-02"}`)
    expect team.act(id, "wake").text_at("reasons.0") == "Woken by north-manager."
    expect team.act(id, "wake").text_at("error") == "not_asleep"

    _ = team.snooze(id, `{"date":"2027-03-02"}`)
    _ = team.act(id, "snooze", `{"wake_by":"2027-03-05"}`)
    wait(day * 2)
    expect team.status(id) == "asleep"
    _ = team.act(id, "done")
    wait(day * 5)
    expect team.status(id) == "done"
    expect team.ends(id) == ["woken", "replaced", "done"]
  })
}

test "a snooze needs a last date that's ahead, and not too far" {
  with_server(() => {
    team = new_team()
    id = team.add("Call")
    expect team.act(id, "snooze", `{"until":{"event":"reply"}}`).text_at("field") == "wake_by"
    expect team.act(id, "snooze", `{"wake_by":"2027-03-01"}`).text_at("error")
      == "last_date_has_begun"
    expect team.act(id, "snooze", `{"wake_by":"2028-03-01"}`).text_at("error") == "too_long"
    expect team.act(id, "snooze", `{"wake_by":"2028-02-29"}`).status() == 200

    far_off = `{"delay":{"days":36500,"after":{"date":"9999-12-31"}}}`
    expect team.snooze(id, far_off).text_at("ends_at") == "2027-03-15T00:00:00.000Z"
  })
}

test "the deepest condition is saved and shown, and a deeper one is refused" {
  (opening, closing) = each((`{"all":[`, "]}"), (`{"delay":{"days":1,"after":`, "}}"))
  with_server(() => {
    team = new_team()
    id = team.add("Call")
    for depth in [50, 2_000] {
      too_deep = opening.repeat(depth) + `{"event":"reply"}` + closing.repeat(depth)
      expect team.snooze(id, too_deep).status() == 400
    }

    deepest = opening.repeat(49) + `{"event":"reply"}` + closing.repeat(49)
    expect team.snooze(id, deepest).status() == 200
    kill()
    start([])
    expect team.show(id).body.contains(deepest)
  })
}
