// Which invitations end when a team's members change.
import json
import random
import tasks
import server/scenarios { TestClient, day, kill, move_clock, start, stored_rows, wait }
import ./clients { TestTeam, accept, ids, invite, new_team, sign_up }
import ./main { with_server }

with scenarios

fn member_ids(team: TestTeam) -> List<Text> { ids(team.lead.get("{team.path}/members")) }

// Returns the new lead, and their id.
fn add_lead(team: TestTeam) -> (TestClient, Text) {
  di = sign_up("di")
  expect accept(di, invite(team.lead, team.path, "lead")).status() == 200
  (di, member_ids(team)[3])
}

fn remove_manager(team: TestTeam) {
  expect team.lead.delete("{team.path}/members/{team.manager_id}").status() == 204
}

// The client can't tell this code from one that never existed.
fn expect_ended(client: TestClient, code: Str) {
  reply = accept(client, code)
  expect reply.status() == 404 and reply.text_at("error") == "not_found"
  expect reply.body == accept(client, "never made").body
}

test "removing a member ends every unused invitation to the team, also after a restart" {
  restarts = each(false, true)
  with_server(() => {
    team = new_team()
    (di, di_id) = add_lead(team)
    codes = [invite(team.lead, team.path), invite(di, team.path, "lead")]
    remove_manager(team)
    if restarts {
      kill()
      start([])
    }

    for client in [team.manager, sign_up("ed"), di] {
      for code in codes { expect_ended(client, code) }
    }

    expect member_ids(team) == [team.lead_id, team.logger_id, di_id]
  })
}

test "an invitation made after a removal works, even if the clock stands still or is set back" {
  with_server(() => {
    (team, ed) = (new_team(), sign_up("ed"))

    // The store's clock stands still until it has made up a small step back.
    move_clock(-50s)
    request = team.lead.new_request("POST", "{team.path}/invitations", `{"role":"manager"}`)
    before = request.send()
    remove_manager(team)
    after = request.send()
    expect before.text_at("expires_at") == after.text_at("expires_at")

    move_clock(-10m)
    last = request.send()
    expect last.text_at("expires_at") < before.text_at("expires_at")

    expect_ended(team.manager, before.text_at("code"))
    expect accept(team.manager, after.text_at("code")).status() == 200
    expect accept(ed, last.text_at("code")).status() == 200
  })
}

test "a removal leaves the invitations to other teams" {
  with_server(() => {
    north = new_team()
    south = "/teams/" + north.lead.post("/teams", `{"name":"South"}`).text_at("id")
    (to_north, to_south) = (invite(north.lead, north.path), invite(north.lead, south))
    remove_manager(north)
    expect_ended(north.manager, to_north)
    expect accept(north.manager, to_south).status() == 200
  })
}

test "a refused removal ends no invitation, and a demotion only those that the lead sent" {
  with_server(() => {
    (team, ed) = (new_team(), sign_up("ed"))
    (di, di_id) = add_lead(team)
    members = "{team.path}/members"
    (from_lead, from_di) = (invite(team.lead, team.path), invite(di, team.path))
    expect team.lead.delete("{members}/{team.lead_id}").status() == 409
    expect team.lead.delete("{members}/unknown").status() == 404
    expect team.manager.delete("{members}/{team.lead_id}").status() == 403
    expect team.lead.put("{members}/{di_id}", `{"role":"manager"}`).status() == 200
    expect_ended(ed, from_di)
    expect accept(ed, from_lead).status() == 200
  })
}

test "invitations that a removal ended don't count toward their sender's quota" {
  set_time_limit(120s)
  with_server(() => {
    team = new_team()
    request = team.lead.new_request("POST", "{team.path}/invitations", `{"role":"manager"}`)
    for _ in 0..1_000 { expect request.send().status() == 201 }
    expect request.send().status() == 409
    remove_manager(team)
    for _ in 0..1_000 { expect request.send().status() == 201 }
    expect request.send().status() == 409
  })
}

test "ended invitations make way for new ones, and the rest go when their week is up" {
  with_server(() => {
    team = new_team()
    for _ in 0..3 { _ = invite(team.lead, team.path) }
    remove_manager(team)
    wait(day)
    for _ in 0..2 { _ = invite(team.lead, team.path) }
    expect stored_rows("invitations").size == 3
    wait(day * 6 + 1m)
    expect stored_rows("invitations").size == 2
  })
}

test "whatever fails, a member is removed just when the team's invitations end" {
  with_server(() => {
    (team, ed) = (new_team(), sign_up("ed"))
    code = invite(team.lead, team.path)
    reply = simulate(() => team.lead.delete("{team.path}/members/{team.manager_id}"))
    is_removed = not member_ids(team).has(team.manager_id)
    if reply.end is :status(204) { expect is_removed }
    expect accept(ed, code).status() == if is_removed { 404 } else { 200 }
  })
}

test "a member who tries a spare code as they're being removed doesn't get back in" {
  with_server(() => {
    team = new_team()
    spare = invite(team.lead, team.path)
    statuses = simulate(only: [], () => tasks.map_index(3, i => match i {
      0 => team.lead.delete("{team.path}/members/{team.manager_id}").status()
      else => accept(team.manager, spare).status()
    }))

    expect statuses is [204, 404 | 409, 404 | 409]
    expect not member_ids(team).has(team.manager_id)
  })
}

data Person { client: TestClient, id: Text }
data SentCode { code: Text, team: Text, role: Text, sender: Text, works: Bool = true }

// What README.md says of members and invitations. The roles are by team and member.
data Expected { roles: Map<(Text, Text), Text> = Map(), sent: List<SentCode> = [] }

fn Expected.refusal(self, team: Str, caller: Person) -> Int? {
  role = @roles.get((team, caller.id)) else return 404
  if role == "lead" { none } else { 403 }
}

// Each of these three returns the status that the request should get.
fn Expected.accept(edit self, index: Int, caller: Person) -> Int {
  SentCode { team, role, works, .. } = @sent[index]
  if not works { return 404 }
  if @roles.has((team, caller.id)) { return 409 }
  @roles[(team, caller.id)] = role
  @sent[index].works = false
  200
}

fn Expected.remove(edit self, team: Str, caller: Person, member: Str) -> Int {
  if @refusal(team, caller) is some(status) { return status }
  if member == caller.id { return 409 }
  if @roles.swap_remove((team, member)) is none { return 404 }
  for edit sent in @sent {
    if sent.team == team { sent.works = false }
  }

  204
}

fn Expected.set_role(edit self, team: Str, caller: Person, member: Str, role: Str) -> Int {
  if @refusal(team, caller) is some(status) { return status }
  if not @roles.has((team, member)) { return 404 }
  if role != "lead" {
    if not @roles.any((seat, held) => seat.0 == team and seat.1 != member and held == "lead") {
      return 409
    }

    for edit sent in @sent {
      if sent.team == team and sent.sender == member { sent.works = false }
    }
  }

  @roles[(team, member)] = role
  200
}

fn take_random_step(
  edit rng: random.Rng,
  people: [Person],
  teams: [Text],
  edit expected: Expected,
) {
  team = teams[rng.below(teams.size)]
  leads = people.filter(it => expected.refusal(team, it) is none)
  callers = if rng.below(5) == 0 { people } else { leads[..] }
  (caller, other) = (callers[rng.below(callers.size)], people[rng.below(people.size)])
  (seat, role) = ("{team}/members/{other.id}", ["manager", "lead"][rng.below(2)])
  chosen_role = json.object().put("role", role).finish()
  match rng.below(20) {
    0 => {
      kill()
      start([])
    }
    1 => move_clock(-10m)
    2..=3 => expect caller.client.delete(seat).status() == expected.remove(team, caller, other.id)
    4..=6 => {
      status = caller.client.put(seat, chosen_role).status()
      expect status == expected.set_role(team, caller, other.id, role)
    }
    7..=13 if not expected.sent.is_empty() => {
      // Half of the tries are of the newest codes, since most of the others have ended.
      count = expected.sent.size
      index = count - 1 - rng.below(if rng.below(2) == 0 { min(count, 3) } else { count })
      status = accept(other.client, expected.sent[index].code).status()
      expect status == expected.accept(index, other)
    }
    else => {
      reply = caller.client.post("{team}/invitations", chosen_role)
      expect reply.status() == (expected.refusal(team, caller) else 201)
      if reply.status() == 201 {
        expected.sent.push(SentCode { code: reply.text_at("code"), team, role, sender: caller.id })
      }
    }
  }
}

test "however members come and go, an invitation works just when the model says" {
  set_time_limit(120s)
  seed = each(0..8)
  with_server(() => {
    var rng = random.new(u64(seed)), expected = Expected {}
    var people = List<Person>(), teams = List<Text>()
    for team in [new_team(), new_team("south")] {
      people.push(Person { client: team.lead, id: team.lead_id })
      people.push(Person { client: team.manager, id: team.manager_id })
      expected.roles[(team.path, team.lead_id)] = "lead"
      expected.roles[(team.path, team.manager_id)] = "manager"
      teams.push(team.path)
    }

    for _ in 0..300 { take_random_step(edit rng, people, teams, edit expected) }
  })
}
