import tasks
import server/scenarios { day, wait }
import ./clients { accept, invite, new_team, sign_up }
import ./conditions { reply }
import ./main { with_server }

with scenarios

test "a team needs a name and a real time zone" {
  with_server(() => {
    ann = sign_up("ann")
    expect ann.post("/teams", `{"name":"North"}`).text_at("time_zone") == "UTC"
    expect ann.post("/teams", `{"name":" "}`).status() == 400
    expect ann.post("/teams", `{"name":"North","time_zone":"Mars/Olympus"}`).status() == 400
  })
}

test "only a lead invites, and only members see the team" {
  with_server(() => {
    (team, di) = (new_team(), sign_up("di"))
    expect di.get("{team.path}/members").status() == 404
    expect di.get("/teams").int_at("items.size") == 0
    expect team.manager.post("{team.path}/invitations", `{"role":"manager"}`).status() == 403
    expect accept(di, invite(team.lead, team.path)).text_at("name") == "north"
    expect di.get("{team.path}/members").int_at("items.size") == 4
    expect di.get("/teams").int_at("items.size") == 1
  })
}

test "an invitation works once, for a week" {
  with_server(() => {
    (team, di, ed) = (new_team(), sign_up("di"), sign_up("ed"))
    (first, second) = (invite(team.lead, team.path), invite(team.lead, team.path))
    expect accept(team.manager, first).status() == 409
    expect accept(di, first).status() == 200
    expect accept(ed, first).status() == 404
    wait(day * 7)
    expect accept(ed, second).status() == 404
  })
}

test "an invitation works until its week is up, and not after, even before the timer removes it" {
  with_server(() => {
    (team, di, ed) = (new_team(), sign_up("di"), sign_up("ed"))
    (first, second) = (invite(team.lead, team.path), invite(team.lead, team.path))
    wait(day * 7 - 2m)
    expect accept(di, first).status() == 200
    scenarios.move_clock(2m)
    expect accept(ed, second).status() == 404
  })
}

test "an invitation gives the role that it names, and its code is never saved" {
  role = each("manager", "lead")
  with_server(() => {
    team = new_team()
    code = invite(team.lead.with_header("idempotency-key", "k"), team.path, role)
    expect scenarios.count_files_containing(code) == 0
    _ = accept(sign_up("di"), code)
    expect team.lead.get("{team.path}/members").text_at("items.3.role") == role
  })
}

test "a removed lead can't get back in by their own invitation, or see an old reply again" {
  with_server(() => {
    (team, di) = (new_team(), sign_up("di"))
    _ = accept(di, invite(team.lead, team.path, "lead"))
    spare = invite(di, team.path, "lead")
    add = di.with_header("idempotency-key", "k")
      .new_request("POST", "{team.path}/follow-ups", `{"title":"Call","account":"Acme"}`)
    expect add.send().contains("Acme")

    di_id = clients.ids(team.lead.get("{team.path}/members"))[3]
    expect team.lead.delete("{team.path}/members/{di_id}").status() == 204
    expect accept(di, spare).status() == 404
    expect not add.send().contains("Acme")
  })
}

test "when a follow-up is handed to a member who is being removed, it ends up with someone" {
  with_server(() => {
    team = new_team()
    id = team.lead.post("{team.path}/follow-ups", `{"title":"Call","account":"Acme"}`).text_at("id")
    to_manager = json.object().put("owner", team.manager_id).finish()
    statuses = simulate(only: [], () => tasks.map_index(3, i => match i {
      0 => team.lead.delete("{team.path}/members/{team.manager_id}").status()
      1 => team.lead.put("{team.path}/follow-ups/{id}/owner", to_manager).status()
      else =>
        team.manager.post("{team.path}/follow-ups", `{"title":"Quote","account":"Acme"}`).status()
    }))

    expect statuses is [204, 200 | 400, 201 | 404]
    awake = clients.ids(team.lead.get("{team.path}/today"), "awake.items")
    expect awake[0] == id and awake.size == if statuses[2] == 201 { 2 } else { 1 }
  })
}

test "a lead may step down once there's another, and their invitations end" {
  with_server(() => {
    team = new_team()
    members = "{team.path}/members"
    lead = "{members}/{team.lead_id}"
    code = invite(team.lead, team.path, "lead")
    expect team.lead.put(lead, `{"role":"manager"}`).status() == 409
    expect team.lead.put("{members}/{team.manager_id}", `{"role":"lead"}`).status() == 200
    expect team.lead.put(lead, `{"role":"manager"}`).status() == 200
    expect team.lead.put(lead, `{"role":"lead"}`).status() == 403
    expect accept(sign_up("di"), code).status() == 404
  })
}

test "a removed member's follow-ups wake on the list of the lead who removed them" {
  with_server(() => {
    team = new_team()
    (members, call) = ("{team.path}/members", team.add("Call"))
    _ = team.snooze(call, reply)
    expect team.manager.delete("{members}/{team.lead_id}").status() == 403
    expect team.lead.delete("{members}/{team.lead_id}").status() == 409
    expect team.lead.delete("{members}/{team.manager_id}").status() == 204
    expect team.show(call).status() == 404

    _ = team.log("reply")
    expect clients.ids(team.lead.get("{team.path}/today"), "awake.items") == [call]
  })
}
