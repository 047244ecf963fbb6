import json
import server/scenarios { day, wait }
import ./clients { all, any, done, new_team, unless }
import ./main { with_server }

with scenarios

const reply = `{"event":"reply"}`
const paid = `{"event":"paid"}`

test "an all gives the reason for each of its parts, whichever came last" {
  with_server(() => {
    team = new_team()
    (call, quote) = (team.add("Call"), team.add("Quote"))
    day_after_quote = `{"delay":{"days":1,"after":` + done(quote) + "}}"
    _ = team.snooze(call, all([reply, `{"date":"2027-03-03"}`, any([paid, day_after_quote])]))
    _ = team.log("reply")
    _ = team.act(quote, "done")
    wait(day * 2)
    expect team.reasons(call) == [
      "The event reply happened on 2027-03-01.",
      "The date 2027-03-03 came.",
      "'Quote' was done on 2027-03-01.",
      "Then 1 day passed.",
    ]
  })
}

test "an any that fails says why each of its branches did" {
  with_server(() => {
    team = new_team()
    (call, quote) = (team.add("Call"), team.add("Quote"))
    _ = team.snooze(call, any([done(quote), unless(paid, reply)]))
    _ = team.act(quote, "cancel")
    wait(day)
    _ = team.log("reply")
    expect team.reasons(call) == [
      "What it was waiting for can no longer happen.",
      "'Quote' was canceled on 2027-03-01.",
      "The event reply happened on 2027-03-02.",
    ]
  })
}

test "an unless spells out what hadn't happened" {
  with_server(() => {
    team = new_team()
    (call, quote) = (team.add("Call"), team.add("Quote"))
    after_paid = `{"delay":{"days":2,"after":` + paid + "}}"
    objection = any([all([done(quote), after_paid]), unless(`{"date":"2027-03-09"}`, paid)])
    _ = team.snooze(call, unless(reply, objection))
    _ = team.log("reply")
    expect team.reasons(call)[1]
      == "This hadn't happened first: (('Quote' being done and 2 days after paid) or (2027-03-09 unless paid))."
  })
}

test "a reason says that a canceled follow-up has been reopened, until it's canceled again" {
  (action, is_still_back) = each(("done", true), ("cancel", false))
  with_server(() => {
    team = new_team()
    (a, b) = (team.add("A"), team.add("B"))
    _ = team.snooze(b, unless(`{"date":"2027-03-10"}`, reply))
    _ = team.snooze(a, done(b))
    mistake = team.log("reply").text_at("id")
    since = team.since(a)
    first: List<Text> = [
      "What it was waiting for can no longer happen.",
      "'B' was canceled on 2027-03-01.",
    ]
    expect team.reasons(a) == first

    wait(1m)
    expect clients.reopened(team.retract(mistake)) == [b]
    now = first + ["'B' has since been reopened."]
    expect (team.status(a), team.since(a), team.reasons(a)) == ("awake", since, now)
    expect team.manager.get("{team.path}/today").text_at("awake.items.0.reasons.2") == now[2]
    expect team.manager.get("{team.path}/follow-ups/{a}/history").json_at("items.0.reasons")
      == json.encode(first)

    _ = team.act(b, action)
    expect team.reasons(a) == if is_still_back { now } else { first }
  })
}
