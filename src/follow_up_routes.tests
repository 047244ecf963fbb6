import server/scenarios
import ./clients { new_team, refusal, sign_up }
import ./main { with_server }

with scenarios

test "a follow-up starts awake, and closes once" {
  with_server(() => {
    team = new_team()
    (call, quote) = (team.add("Call"), team.add("Quote"))
    expect team.status(call) == "awake"
    expect team.act(call, "done").text_at("reasons.0") == "Done by bob."
    expect team.act(call, "cancel").text_at("error") == "closed"
    expect team.act(quote, "cancel").text_at("status") == "canceled"

    done = team.lead.get("{team.path}/follow-ups?status=done&owner={team.manager_id}")
    expect clients.ids(done) == [call]
  })
}

test "only its owner or a lead changes a follow-up" {
  with_server(() => {
    team = new_team()
    id = team.lead.post("{team.path}/follow-ups", `{"title":"Call","account":"Acme"}`).text_at("id")
    (owner, to_manager) =
      ("{team.path}/follow-ups/{id}/owner", json.object().put("owner", team.manager_id).finish())
    expect team.act(id, "done").status() == 403
    expect team.manager.put(owner, to_manager).status() == 403
    expect team.lead.put(owner, `{"owner":"a stranger"}`).text_at("error") == "not_a_member"
    expect team.lead.put(owner, to_manager).status() == 200
    expect team.act(id, "done").status() == 200
  })
}

test "follow-ups are listed by owner, and move with it" {
  with_server(() => {
    team = new_team()
    (call, quote) = (team.add("Call"), team.add("Quote"))
    _ = team.manager.put(
      "{team.path}/follow-ups/{quote}/owner",
      json.object().put("owner", team.lead_id).finish(),
    )
    expect clients.ids(team.lead.get("{team.path}/follow-ups?owner={team.manager_id}")) == [call]
    expect clients.ids(team.lead.get("{team.path}/today"), "awake.items") == [quote]
    expect clients.ids(team.manager.get("{team.path}/today"), "awake.items") == [call]
  })
}

test "a snooze is refused for who sent it, then for being closed, and only then for its date" {
  with_server(() => {
    team = new_team()
    (closed, open, today) = (team.add("A"), team.add("B"), `{"wake_by":"2027-03-01"}`)
    _ = team.act(closed, "done")
    path = "{team.path}/follow-ups/{closed}/snooze"
    expect refusal(sign_up("di").post(path, today)) == (404, "not_found")
    expect refusal(team.logger.post(path, today)) == (403, "not_a_lead")
    expect refusal(team.manager.post(path, today)) == (409, "closed")
    expect refusal(team.act(open, "snooze", today)) == (400, "last_date_has_begun")
  })
}
