// What one team can learn of another's work, or do to it. The access test in main.tests looks for
// a team's texts and rows, and these look at statuses, counts and refusals too.
import server/scenarios { anonymous }
import server/two_worlds
import ./clients { new_team }
import ./conditions { all, any, done, march, reply, unless }
import ./main { with_server }

with scenarios

// Each case of a condition. Those that can name a follow-up name this one.
fn each_case(id: Str) -> List<Text> {
  [
    march(5),
    reply,
    done(id),
    `{"delay":{"days":1,"after":` + done(id) + "}}",
    all([done(id)]),
    any([done(id)]),
    unless(done(id), reply),
    unless(reply, done(id)),
  ]
}

// The access test can't make up a condition that has another inside it, so this sends those.
test "no case of a condition reaches another team's follow-ups" {
  with_server(() => {
    (north, south) = (new_team(), new_team("south"))
    (call, quote, own) = (north.add("Call"), north.add("Quote"), south.add("Own"))
    for i, until in each_case(quote) {
      expect north.snooze(call, until).status() == 200
      before = north.show(call).body

      intruder = clients.TestTeam { ..north, manager: south.lead }
      expect intruder.snooze(call, until).status() == 404
      expect south.snooze(call, until).status() == 404
      expect north.show(call).body == before

      if until.contains(quote) {
        refusal = south.snooze(own, until)
        expect refusal.status() == 400
        expect refusal.body == south.snooze(own, each_case("nothing")[i]).body
      }
    }
  })
}

test "an outsider can't tell what a team has done" {
  set_time_limit(5m)
  two_worlds.run(with_server, worlds => {
    // Both teams wait for a reply from Acme.
    (north, south) = (new_team(), new_team("south"))
    (call, own) = (north.add("Call"), south.add("Own"))
    _ = north.snooze(call, reply)
    _ = south.snooze(own, reply)
    _ = worlds.secretly(owner: north.lead, outsiders: [south.lead, anonymous()], () => {
      _ = north.log("reply")
      _ = north.act(call, "done")
      north.snooze(north.add("Bid"), reply)
    })

    // One world has closed the follow-up that these name. Only an outsider's replies are compared.
    outsider = clients.TestTeam { ..south, manager: south.lead }
    for until in each_case(call).filter(it => it.contains(call)) { _ = outsider.snooze(own, until) }
    worlds.also_get(["{south.path}/put-off?at_least=1", "{north.path}/put-off?at_least=1"])
  })
}
