import server/scenarios
import ./clients { new_team }
import ./conditions { reply }
import ./main { with_server }

with scenarios

test "a full server still gives its other refusals first, repeats replies and removes members" {
  with_server(() => {
    team = new_team()
    (lead, id) = (team.lead.with_header("idempotency-key", "k"), team.add("Call"))
    call = lead.new_request("POST", "{team.path}/events", `{"account":"Acme","kind":"reply"}`)
    event = call.send().text_at("id")

    runtime.simulate_memory_shortage(true)
    refused = team.snooze(id, reply)
    expect (refused.status(), refused.text_at("error")) == (507, "memory")
    expect team.snooze("nothing", reply).status() == 404
    expect call.send().text_at("id") == event
    expect team.lead.delete("{team.path}/members/{team.manager_id}").status() == 204
  })
}
