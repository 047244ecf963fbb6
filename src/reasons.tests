import server/scenarios { day, wait }
import ./clients { all, any, done, new_team, unless }
import ./main { with_server }

with scenarios

const reply = `{"event":"reply"}`
const paid = `{"event":"paid"}`

test "an all gives the reason for each of its parts, whichever came last" {
  with_server(() => {
    team = new_team()
    (call, quote) = (team.add("Call"), team.add("Quote"))
    day_after_quote = `{"delay":{"days":1,"after":` + done(quote) + "}}"
    _ = team.snooze(call, all([reply, `{"date":"2027-03-03"}`, any([paid, day_after_quote])]))
    _ = team.log("reply")
    _ = team.act(quote, "done")
    wait(day * 2)
    expect team.reasons(call) == [
      "The event reply happened on 2027-03-01.",
      "The date 2027-03-03 came.",
      "'Quote' was done on 2027-03-01.",
      "Then 1 day passed.",
    ]
  })
}

test "an any that fails says why each of its branches did" {
  with_server(() => {
    team = new_team()
    (call, quote) = (team.add("Call"), team.add("Quote"))
    _ = team.snooze(call, any([done(quote), unless(paid, reply)]))
    _ = team.act(quote, "cancel")
    wait(day)
    _ = team.log("reply")
    expect team.reasons(call) == [
      "What it was waiting for can no longer happen.",
      "'Quote' was canceled on 2027-03-01.",
      "The event reply happened on 2027-03-02.",
    ]
  })
}

test "an unless spells out what hadn't happened" {
  with_server(() => {
    team = new_team()
    (call, quote) = (team.add("Call"), team.add("Quote"))
    after_paid = `{"delay":{"days":2,"after":` + paid + "}}"
    objection = any([all([done(quote), after_paid]), unless(`{"date":"2027-03-09"}`, paid)])
    _ = team.snooze(call, unless(reply, objection))
    _ = team.log("reply")
    expect team.reasons(call)[1]
      == "This hadn't happened first: (('Quote' being done and 2 days after paid) or (2027-03-09 unless paid))."
  })
}
