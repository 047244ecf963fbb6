import server/scenarios { day, kill, start, wait }
import ./clients { health, new_team }
import ./conditions { march, reply, unless }
import ./main { with_server }

with scenarios

test "a team's sleeper doesn't wait for the backlogs that were due before and after it" {
  set_time_limit(120s)
  with_server(() => {
    (busy, quiet) = (new_team(), new_team("south"))
    ids = List.filled_by(700, _ => busy.add("Call"))
    for i, id in ids {
      _ = busy.snooze(id, march(if i < 690 { 2 } else { 4 }))
    }

    call = quiet.add("Call")
    _ = quiet.snooze(call, march(3))

    scenarios.set_disk_fault(:slow(500ms))
    scenarios.move_clock(day * 4)
    expect scenarios.becomes_true(10s, () => quiet.status(call) == "awake")
    expect busy.status(ids[689]) == "asleep"
    wait(1m)
    expect busy.status(ids[699]) == "awake"
  })
}

test "the timer logs that it's stuck once, and catches up within seconds of there being room" {
  with_server(() => {
    team = new_team()
    id = team.add("Call")
    _ = team.snooze(id, march(2))
    since = scenarios.checkpoint()
    scenarios.set_disk_fault(:full)
    wait(day)
    expect since.log_lines().count(line => line.contains("snoozes are stuck")) == 1
    scenarios.set_disk_fault(:ok)
    wait(3s)
    expect team.status(id) == "awake"
  })
}

test "while the timer is paused, a request first ends the snoozes that were due" {
  scenarios.run(main.main, settings: ["STET_PAUSE_JOBS=1"], () => {
    team = new_team()
    a = team.sleeper(unless(march(2), reply))
    wait(23h)
    expect team.status(a) == "asleep" and health() == 503
    expect team.manager.get("{team.path}/today").int_at("overdue") == 1

    _ = team.log("reply")
    expect (team.status(a), team.show(a).text_at("since")) == ("awake", "2027-03-02T00:00:00.000Z")
    expect team.reasons(a) == ["The date 2027-03-02 came.", "This hadn't happened first: reply."]
    wait(1s)
    expect health() == 200
  })
}
