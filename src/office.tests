// The team in which the tickets' cases are set, and helpers for telling them.
import json
import server/scenarios { Reply, TestClient }
import ./clients { TestTeam, accept, ids, invite, reopened, sign_up }
import ./main { with_server }

pub const reply = `{"event":"reply"}`
pub const order = `{"event":"order"}`
pub const sample = `{"event":"sample_arrived"}`
pub const after_sample = `{"delay":{"days":3,"after":{"event":"sample_arrived"}}}`

// Ann leads the team. Bob owns its follow-ups, and Cy logs its events.
pub data Office { team: TestTeam, cy: TestClient, cy_id: Text }

pub fn with_office(scene: fn(Office)) {
  with_server(() => {
    (ann, bob, cy) = (sign_up("ann"), sign_up("bob"), sign_up("cy"))
    path = "/teams/{ann.post("/teams", `{"name":"North"}`).text_at("id")}"
    for member in [bob, cy] { _ = accept(member, invite(ann, path)) }
    members = ids(ann.get("{path}/members"))
    team = TestTeam { path, lead: ann, manager: bob, manager_id: members[1] }
    scene(Office { team, cy, cy_id: members[2] })
  })
}

// Adds a follow-up that sleeps until 31 March at the latest.
pub fn Office.sleeper(self, until: Str, account: Str = "Acme") -> Text {
  id = @team.add("Call", account)
  expect @team.act(id, "snooze", `{"wake_by":"2027-03-31","until":` + until + "}").status() == 200
  id
}

pub fn Office.log(self, kind: Str, happened_at: Str? = none, account: Str = "Acme") -> Text {
  var event = json.object().put("account", account).put("kind", kind)
  if happened_at is some(at) { event = event.put("happened_at", at) }
  @cy.post("{@team.path}/events", event.finish()).text_at("id")
}

pub fn Office.retract_as(self, member: TestClient, event: Str) -> Reply {
  member.post("{@team.path}/events/{event}/retract", "")
}

pub fn Office.retract(self, event: Str) -> Reply { @retract_as(@cy, event) }

// Retracts the event, and returns the follow-ups that came back.
pub fn Office.reopened_by(self, event: Str) -> List<Text> { reopened(@retract(event)) }

// The day at whose start a sleeper ends.
pub fn Office.ends_on(self, id: Str) -> Text {
  @team.show(id).text_at("ends_at").trim_suffix("T00:00:00.000Z")
}

pub fn march(number: Int) -> Text {
  json.object().put("date", "2027-03-{number.zero_pad(2)}").finish()
}
