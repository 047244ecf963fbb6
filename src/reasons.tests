import json
import random
import server/scenarios { day, wait }
import ./clients { new_team }
import ./conditions { all, any, done, march, order, paid, reply, unless }
import ./main { with_server }

with scenarios

test "an all gives the reason for each of its parts, whichever came last" {
  with_server(() => {
    team = new_team()
    (call, quote) = (team.add("Call"), team.add("Quote"))
    day_after_quote = `{"delay":{"days":1,"after":` + done(quote) + "}}"
    _ = team.snooze(call, all([reply, march(3), any([paid, day_after_quote])]))
    _ = team.log("reply")
    _ = team.act(quote, "done")
    wait(day * 2)
    expect team.reasons(call) == [
      "The event reply happened on 2027-03-01.",
      "The date 2027-03-03 came.",
      "'Quote' was done on 2027-03-01.",
      "Then 1 day passed.",
    ]
  })
}

test "an any that fails says why each of its branches did" {
  with_server(() => {
    team = new_team()
    (call, quote) = (team.add("Call"), team.add("Quote"))
    _ = team.snooze(call, any([done(quote), unless(paid, reply)]))
    _ = team.act(quote, "cancel")
    wait(day)
    _ = team.log("reply")
    expect team.reasons(call) == [
      "What it was waiting for can no longer happen.",
      "'Quote' was canceled on 2027-03-01.",
      "The event reply happened on 2027-03-02.",
    ]
  })
}

test "an unless spells out what hadn't happened" {
  with_server(() => {
    team = new_team()
    (call, quote) = (team.add("Call"), team.add("Quote"))
    after_paid = `{"delay":{"days":2,"after":` + paid + "}}"
    objection = any([all([done(quote), after_paid]), unless(march(9), paid)])
    _ = team.snooze(call, unless(reply, objection))
    _ = team.log("reply")
    expect team.reasons(call)[1]
      == "This hadn't happened first: (('Quote' being done and 2 days after paid) or (2027-03-09 unless paid))."
  })
}

test "a reason says that a canceled follow-up has been reopened, until it's canceled again" {
  (action, is_still_back) = each(("done", true), ("cancel", false))
  with_server(() => {
    team = new_team()
    (a, b) = (team.add("A"), team.add("B"))
    _ = team.snooze(b, unless(march(10), reply))
    _ = team.snooze(a, done(b))
    mistake = team.log("reply")
    since = team.since(a)
    first: List<Text> = [
      "What it was waiting for can no longer happen.",
      "'B' was canceled on 2027-03-01.",
    ]
    expect team.reasons(a) == first

    wait(1m)
    expect team.reopened_by(mistake) == [b]
    now = first + ["'B' has since been reopened."]
    expect (team.status(a), team.since(a), team.reasons(a)) == ("awake", since, now)
    expect team.manager.get("{team.path}/today").text_at("awake.items.0.reasons.2") == now[2]
    expect team.manager.get("{team.path}/follow-ups/{a}/history").json_at("items.0.reasons")
      == json.encode(first)

    _ = team.act(b, action)
    expect team.reasons(a) == if is_still_back { now } else { first }
  })
}

// A wait may name a follow-up twice, and two that it names may have the same title.
test "whatever happens to those that a follow-up names, its reasons say which are back" {
  set_time_limit(120s)
  var rng = random.new(u64(each(0..6)))
  with_server(() => {
    team = new_team()
    chasers = ["Chase", "Chase", "Quote"].map(title => team.add(title, "{rng.below(2)}"))
    until = unless(paid, reply)
    for id in chasers { _ = team.snooze(id, until) }
    waiters = List.filled_by(5, _ => {
      named = List.filled_by(1 + rng.below(4), _ => chasers[rng.below(chasers.size)])
      id = team.add("Call")
      _ = team.snooze(id, any(named.map(other => done(other))))
      (id, Set.of(named))
    })

    var replies = ["0", "1"].map(account => team.log("reply", account))
    for _ in 0..15 {
      chaser = chasers[rng.below(chasers.size)]
      _ = match rng.below(8) {
        0 => team.act(chaser, "done")
        1 => team.act(chaser, "cancel")
        2 => team.lead.patch("{team.path}/follow-ups/{chaser}", `{"title":"Ask"}`)
        3 | 4 => team.snooze(chaser, until)
        else => if not replies.is_empty() {
          team.retract(replies.remove(rng.below(replies.size)))
        } else {
          logged = team.try_log("reply", "{rng.below(2)}")
          replies.push(logged.text_at("id"))
          logged
        }
      }

      for (id, named) in waiters {
        history = team.manager.get("{team.path}/follow-ups/{id}/history")
        woke_for = json.decode<List<Text>>(history.json_at("items.0.reasons"))
        back = named.keys()
          .filter(other => team.status(other) != "canceled")
          .map(other => "'{team.show(other).text_at("title")}' has since been reopened.")
        expect team.reasons(id) == woke_for + back
        expect not woke_for.any(reason => reason.contains("reopened"))
      }
    }
  })
}

test "reasons end with what was taken back and then what was reopened, but not in the history" {
  with_server(() => {
    team = new_team()
    b = team.add("B")
    _ = team.snooze(b, unless(march(10), reply))
    a = team.sleeper(any([done(b), unless(order, reply)]))
    _ = team.retract(team.log("reply"))
    first: List<Text> = [
      "What it was waiting for can no longer happen.",
      "'B' was canceled on 2027-03-01.",
      "The event reply happened on 2027-03-01.",
    ]

    expect team.status(a) == "awake" and team.ends(a) == ["woken"]
    expect team.reasons(a)
      == first + ["The event reply was taken back by cy.", "'B' has since been reopened."]
    expect team.manager.get("{team.path}/follow-ups/{a}/history").json_at("items.0.reasons")
      == json.encode(first)
  })
}
