import server/scenarios { day, wait }
import ./clients { accept, invite, new_team, sign_up }
import ./main { with_server }

with scenarios

test "a team needs a name and a real time zone" {
  with_server(() => {
    ann = sign_up("ann")
    expect ann.post("/teams", `{"name":"North"}`).text_at("time_zone") == "UTC"
    expect ann.post("/teams", `{"name":" "}`).status() == 400
    expect ann.post("/teams", `{"name":"North","time_zone":"Mars/Olympus"}`).status() == 400
  })
}

test "only a lead invites, and only members see the team" {
  with_server(() => {
    (team, cy) = (new_team(), sign_up("cy"))
    expect cy.get("{team.path}/members").status() == 404
    expect cy.get("/teams").int_at("items.size") == 0
    expect team.manager.post("{team.path}/invitations", `{"role":"manager"}`).status() == 403
    expect accept(cy, invite(team.lead, team.path)).text_at("name") == "north"
    expect cy.get("{team.path}/members").int_at("items.size") == 3
    expect cy.get("/teams").int_at("items.size") == 1
  })
}

test "an invitation works once, for a week" {
  with_server(() => {
    (team, cy, di) = (new_team(), sign_up("cy"), sign_up("di"))
    (first, second) = (invite(team.lead, team.path), invite(team.lead, team.path))
    expect accept(team.manager, first).status() == 409
    expect accept(cy, first).status() == 200
    expect accept(di, first).status() == 404
    wait(day * 7)
    expect accept(di, second).status() == 404
  })
}

test "a lead may step down once there's another, and their invitations end" {
  with_server(() => {
    team = new_team()
    members = "{team.path}/members"
    lead = "{members}/{team.lead.get(members).text_at("items.0.id")}"
    code = invite(team.lead, team.path, "lead")
    expect team.lead.put(lead, `{"role":"manager"}`).status() == 409
    expect team.lead.put("{members}/{team.manager_id}", `{"role":"lead"}`).status() == 200
    expect team.lead.put(lead, `{"role":"manager"}`).status() == 200
    expect team.lead.put(lead, `{"role":"lead"}`).status() == 403
    expect accept(sign_up("cy"), code).status() == 404
  })
}

test "a removed member's follow-ups wake on the list of the lead who removed them" {
  with_server(() => {
    team = new_team()
    (members, call) = ("{team.path}/members", team.add("Call"))
    lead_id = clients.ids(team.lead.get(members))[0]
    _ = team.snooze(call, `{"event":"reply"}`)
    expect team.manager.delete("{members}/{lead_id}").status() == 403
    expect team.lead.delete("{members}/{lead_id}").status() == 409
    expect team.lead.delete("{members}/{team.manager_id}").status() == 204
    expect team.show(call).status() == 404

    _ = team.log("reply")
    expect clients.ids(team.lead.get("{team.path}/today"), "awake.items") == [call]
  })
}
