import random
import server/scenarios { day, kill, start, wait }
import ./clients { TestTeam, health, ids, new_team }
import ./conditions { done, march, order, paid, reply, unless }
import ./main { with_server }

with scenarios

test "the daily list has what's awake, oldest first, and a week of what was canceled for me" {
  with_server(() => {
    team = new_team()
    list = "{team.path}/today"
    (call, chase, quote, visit) =
      (team.add("Call"), team.add("Chase"), team.add("Quote"), team.add("Visit"))
    _ = team.snooze(call, march(2))
    _ = team.snooze(chase, unless(march(5), reply))
    _ = team.act(visit, "cancel")
    expect ids(team.manager.get(list), "awake.items") == [quote]

    _ = team.log("reply")
    wait(day)
    tuesday = team.manager.get(list)
    expect tuesday.text_at("date") == "2027-03-02"
    expect ids(tuesday, "awake.items") == [quote, call]
    expect tuesday.text_at("awake.items.1.reasons.0") == "The date 2027-03-02 came."
    expect ids(tuesday, "canceled.items") == [chase]

    wait(day * 7)
    first = team.manager.get("{list}?limit=1")
    second = team.manager.get("{list}?limit=1&from={first.text_at("awake.next")}")
    expect ids(first, "awake.items") + ids(second, "awake.items") == [quote, call]
    expect ids(first, "canceled.items") == []
  })
}

test "what was canceled for me stays on my list for a week, the latest first" {
  with_server(() => {
    team = new_team()
    (list, chase, remind) = ("{team.path}/today", team.add("Chase"), team.add("Remind"))
    _ = team.snooze(chase, unless(paid, march(2)))
    _ = team.snooze(remind, unless(paid, march(3)))
    wait(day * 2)
    wait(team.since(chase) + day * 7 - 1s - Clock.now())
    first = team.manager.get("{list}?limit=1")
    second = team.manager.get("{list}?limit=1&canceled_from={first.text_at("canceled.next")}")
    expect ids(first, "canceled.items") + ids(second, "canceled.items") == [remind, chase]
    expect ids(team.lead.get(list), "canceled.items") == []

    wait(2s)
    expect ids(team.manager.get(list), "canceled.items") == [remind]
  })
}

test "each member has their own daily list, which a lead may see" {
  with_server(() => {
    team = new_team()
    (list, call) = ("{team.path}/today", team.add("Call"))
    expect ids(team.lead.get(list), "awake.items") == []
    expect ids(team.lead.get("{list}?owner={team.manager_id}"), "awake.items") == [call]
    expect team.manager.get("{list}?owner={team.lead_id}").status() == 403
    expect team.lead.get("{list}?owner=nobody").status() == 404
  })
}

test "leads see the open follow-ups that keep being put off, the worst first" {
  with_server(() => {
    team = new_team()
    list = "{team.path}/put-off"
    added = [2, 4, 3, 5].map(times => {
      id = team.add("Call")
      for _ in 0..times { _ = team.snooze(id, reply) }
      id
    })

    _ = team.act(added[2], "wake")
    _ = team.act(added[3], "done")
    expect ids(team.lead.get(list)) == [added[1], added[2]]
    expect ids(team.lead.get("{list}?at_least=2")) == [added[1], added[2], added[0]]
    expect team.manager.get(list).status() == 403
  })
}

test "while the disk stops a waking, its owner's list and the health check say so" {
  with_server(() => {
    team = new_team()
    (list, call) = ("{team.path}/today", team.add("Call"))
    _ = team.act(call, "snooze", `{"wake_by":"2027-03-02","until":{"event":"reply"}}`)
    expect (team.manager.get(list).int_at("overdue"), health()) == (0, 200)

    wait(9h)
    scenarios.set_disk_fault(:full)
    wait(14h)
    expect team.manager.get(list).int_at("overdue") == 1
    expect team.lead.get("{list}?owner={team.manager_id}").int_at("overdue") == 1
    expect team.lead.get(list).int_at("overdue") == 0
    alert = scenarios.anonymous().get("/healthz")
    expect alert.status() == 503
    for id in [call, team.manager_id, team.path.trim_prefix("/teams/")] {
      expect not alert.contains(id)
    }

    scenarios.set_disk_fault(:ok)
    wait(3s)
    expect ids(team.manager.get(list), "awake.items") == [call]
    expect team.show(call).text_at("since") == "2027-03-02T00:00:00.000Z"
    expect (team.manager.get(list).int_at("overdue"), health()) == (0, 200)
  })
}

// The `ends_at` of each of the manager's sleepers, as the list of follow-ups shows them.
fn ends_of_sleepers(team: TestTeam) -> List<Moment> {
  shown = team.lead.get("{team.path}/follow-ups?status=asleep&owner={team.manager_id}")
  List.filled_by(shown.int_at("items.size"), i => {
    time.parse(shown.text_at("items.{i}.ends_at")) else panic("that's a timestamp")
  })
}

test "whatever stops the timer, each list counts its late sleepers, and five minutes is an alert" {
  set_time_limit(120s)
  var rng = random.new(u64(each(0..3)))
  fault: scenarios.DiskFault = each(:full, :error)
  with_server(() => {
    teams = [new_team(), new_team("south", "Asia/Tokyo")]
    for _ in 0..12 {
      team = teams[rng.below(2)]
      id = team.add("Call")
      _ = team.snooze(id, march(2 + rng.below(4)))
      if rng.below(4) == 0 { _ = team.act(id, "done") }
    }

    ends = teams.flat_map(team => ends_of_sleepers(team)).sorted()
    scenarios.set_disk_fault(fault)
    for end in Set.of(ends) {
      for lateness in [-2s, 1s, 5m - 2s, 5m + 1s] {
        wait(end + lateness - Clock.now())
        now = Clock.now()
        expect health() == if now > ends[0] + 5m { 503 } else { 200 }
        for team in teams {
          expect team.manager.get("{team.path}/today").int_at("overdue")
            == ends_of_sleepers(team).count(at => at <= now)
          expect team.lead.get("{team.path}/today").int_at("overdue") == 0
        }
      }
    }
  })
}

test "a sleeper that's only late through another's stuck cancellation isn't overdue" {
  with_server(() => {
    team = new_team()
    (list, bob, cy) = ("{team.path}/today", team.manager, team.logger)
    cys = TestTeam { ..team, manager: cy }
    b = cys.sleeper(unless(order, march(2)))
    a = team.sleeper(done(b))
    wait(9h)
    scenarios.set_disk_fault(:full)
    wait(14h)
    expect (cy.get(list).int_at("overdue"), bob.get(list).int_at("overdue")) == (1, 0)
    expect health() == 503

    scenarios.set_disk_fault(:ok)
    wait(3s)
    expect (team.status(b), team.status(a)) == ("canceled", "awake")
    for id in [a, b] {
      expect team.show(id).text_at("since") == "2027-03-02T00:00:00.000Z"
    }

    expect (cy.get(list).int_at("overdue"), bob.get(list).int_at("overdue")) == (0, 0)
    expect health() == 200
  })
}

test "after an outage, a cancellation that's over a week old is on no daily list" {
  with_server(() => {
    team = new_team()
    (a, b) = (team.sleeper(unless(order, march(2))), team.sleeper(unless(order, march(4))))
    kill()
    wait(day * 9 - 1h)
    start([])
    wait(1s)
    expect [a, b].map(id => team.show(id).text_at("since"))
      == ["2027-03-02T00:00:00.000Z", "2027-03-04T00:00:00.000Z"]
    expect ids(team.manager.get("{team.path}/today"), "canceled.items") == [b]
    expect ids(team.manager.get("{team.path}/follow-ups?status=canceled")) == [a, b]
  })
}
