// Which invitations end when a team's members change.
import server/scenarios { TestClient, kill, move_clock, start }
import ./clients { TestTeam, accept, ids, invite, new_team, sign_up }
import ./main { with_server }

with scenarios

fn member_ids(team: TestTeam) -> List<Text> { ids(team.lead.get("{team.path}/members")) }

// Returns the new lead, and their id.
fn add_lead(team: TestTeam) -> (TestClient, Text) {
  cy = sign_up("cy")
  expect accept(cy, invite(team.lead, team.path, "lead")).status() == 200
  (cy, member_ids(team)[2])
}

fn remove_manager(team: TestTeam) {
  expect team.lead.delete("{team.path}/members/{team.manager_id}").status() == 204
}

// The client can't tell this code from one that never existed.
fn expect_ended(client: TestClient, code: Str) {
  reply = accept(client, code)
  expect reply.status() == 404 and reply.text_at("error") == "not_found"
  expect reply.body == accept(client, "never made").body
}

test "removing a member ends every unused invitation to the team, also after a restart" {
  restarts = each(false, true)
  with_server(() => {
    team = new_team()
    (cy, cy_id) = add_lead(team)
    lead_id = member_ids(team)[0]
    codes = [invite(team.lead, team.path), invite(cy, team.path, "lead")]
    remove_manager(team)
    if restarts {
      kill()
      start([])
    }

    for client in [team.manager, sign_up("di"), cy] {
      for code in codes { expect_ended(client, code) }
    }

    expect member_ids(team) == [lead_id, cy_id]
  })
}

test "an invitation made after a removal works, even if the clock stands still or is set back" {
  with_server(() => {
    (team, di) = (new_team(), sign_up("di"))

    // The store's clock stands still until it has made up a small step back.
    move_clock(-50s)
    request = team.lead.new_request("POST", "{team.path}/invitations", `{"role":"manager"}`)
    before = request.send()
    remove_manager(team)
    after = request.send()
    expect before.text_at("expires_at") == after.text_at("expires_at")

    move_clock(-10m)
    last = request.send()
    expect last.text_at("expires_at") < before.text_at("expires_at")

    expect_ended(team.manager, before.text_at("code"))
    expect accept(team.manager, after.text_at("code")).status() == 200
    expect accept(di, last.text_at("code")).status() == 200
  })
}

test "a removal leaves the invitations to other teams" {
  with_server(() => {
    north = new_team()
    south = "/teams/" + north.lead.post("/teams", `{"name":"South"}`).text_at("id")
    (to_north, to_south) = (invite(north.lead, north.path), invite(north.lead, south))
    remove_manager(north)
    expect_ended(north.manager, to_north)
    expect accept(north.manager, to_south).status() == 200
  })
}

test "a refused removal ends no invitation, and a demotion only those that the lead sent" {
  with_server(() => {
    (team, di) = (new_team(), sign_up("di"))
    (cy, cy_id) = add_lead(team)
    (members, lead_id) = ("{team.path}/members", member_ids(team)[0])
    (from_lead, from_cy) = (invite(team.lead, team.path), invite(cy, team.path))
    expect team.lead.delete("{members}/{lead_id}").status() == 409
    expect team.lead.delete("{members}/unknown").status() == 404
    expect team.manager.delete("{members}/{lead_id}").status() == 403
    expect team.lead.put("{members}/{cy_id}", `{"role":"manager"}`).status() == 200
    expect_ended(di, from_cy)
    expect accept(di, from_lead).status() == 200
  })
}

test "invitations that a removal ended don't count toward their sender's quota" {
  set_time_limit(120s)
  with_server(() => {
    team = new_team()
    request = team.lead.new_request("POST", "{team.path}/invitations", `{"role":"manager"}`)
    for _ in 0..1_000 { expect request.send().status() == 201 }
    expect request.send().status() == 409
    remove_manager(team)
    for _ in 0..1_000 { expect request.send().status() == 201 }
    expect request.send().status() == 409
  })
}
