// Helpers for the tests that run the real server on a simulated network, disk and clock. Each
// begins on Monday 2027-03-01, just after 09:00 UTC.
import json
import time
import server/scenarios { Reply, TestClient, anonymous, as_user }

pub fn sign_up(name: Str) -> TestClient { enter("/join", name) }

pub fn log_in(name: Str) -> TestClient { enter("/login", name) }

fn enter(path: Str, name: Str) -> TestClient {
  as_user(name).with_login(anonymous().post(path, "name={name}&password={name}+password", :form))
}

pub fn health() -> Int { anonymous().get("/healthz").status() }

// Ann leads the team. Bob, a manager, owns its follow-ups, and Cy, another, logs and retracts its
// events. In a team that isn't North, their names begin with the team's, as in "south-ann".
pub data TestTeam {
  path: Text,
  lead: TestClient,
  manager: TestClient,
  logger: TestClient,
  lead_id: Text,
  manager_id: Text,
  logger_id: Text,
}

pub fn name_in(team: Str, person: Str) -> Text {
  if team == "north" { person } else { "{team}-{person}" }
}

pub fn new_team(
  name: Str = "north",
  time_zone: Str = "UTC",
  longest_snooze_days: Int? = none,
) -> TestTeam {
  people = ["ann", "bob", "cy"].map(person => sign_up(name_in(name, person)))
  (lead, manager, logger) = (people[0], people[1], people[2])
  var settings = json.object().put("name", name).put("time_zone", time_zone)
  if longest_snooze_days is some(days) { settings = settings.put("longest_snooze_days", days) }
  path = "/teams/{lead.post("/teams", settings.finish()).text_at("id")}"
  for member in [manager, logger] { expect accept(member, invite(lead, path)).status() == 200 }
  members = ids(lead.get("{path}/members"))
  (lead_id, manager_id, logger_id) = (members[0], members[1], members[2])
  TestTeam { path, lead, manager, logger, lead_id, manager_id, logger_id }
}

pub fn invite(lead: TestClient, path: Str, role: Str = "manager") -> Text {
  lead.post("{path}/invitations", json.object().put("role", role).finish()).text_at("code")
}

pub fn accept(client: TestClient, code: Str) -> Reply {
  client.post("/invitations/accept", json.object().put("code", code).finish())
}

// Gives the manager a follow-up, and returns its id.
pub fn TestTeam.add(self, title: Str, account: Str = "Acme") -> Text {
  body = json.object().put("title", title).put("account", account).finish()
  @manager.post("{@path}/follow-ups", body).text_at("id")
}

pub fn TestTeam.act(self, id: Str, action: Str, body: Str = "") -> Reply {
  @manager.post("{@path}/follow-ups/{id}/{action}", body)
}

pub fn TestTeam.correct_as(self, member: TestClient, id: Str, body: Str) -> Reply {
  member.patch("{@path}/follow-ups/{id}", body)
}

// Corrects its account.
pub fn TestTeam.move(self, id: Str, account: Str) -> Reply {
  @correct_as(@manager, id, json.object().put("account", account).finish())
}

pub fn TestTeam.show(self, id: Str) -> Reply { @manager.get("{@path}/follow-ups/{id}") }

pub fn TestTeam.status(self, id: Str) -> Text { @show(id).text_at("status") }

// When it last woke or closed.
pub fn TestTeam.since(self, id: Str) -> Moment {
  time.parse(@show(id).text_at("since")) else panic("that's a timestamp")
}

pub fn refusal(reply: Reply) -> (Int, Text) { (reply.status(), reply.text_at("error")) }

pub fn ids(reply: Reply, list: Str = "items") -> List<Text> {
  List.filled_by(reply.int_at("{list}.size"), i => reply.text_at("{list}.{i}.id"))
}

// `until` is a condition's JSON, as conditions.tests writes it.
pub fn TestTeam.snooze(self, id: Str, until: Str, wake_by: Str = "2027-03-31") -> Reply {
  @act(id, "snooze", `{"wake_by":"` + wake_by + `","until":` + until + "}")
}

// Adds a follow-up that sleeps until 31 March at the latest, and returns its id.
pub fn TestTeam.sleeper(self, until: Str, account: Str = "Acme") -> Text {
  id = @add("Call", account)
  expect @snooze(id, until).status() == 200
  id
}

// The day at whose start a sleeper ends.
pub fn TestTeam.ends_on(self, id: Str) -> Text {
  @show(id).text_at("ends_at").trim_suffix("T00:00:00.000Z")
}

pub fn TestTeam.reasons(self, id: Str) -> List<Text> {
  reply = @show(id)
  List.filled_by(reply.int_at("reasons.size"), i => reply.text_at("reasons.{i}"))
}

// How each of its past snoozes ended.
pub fn TestTeam.ends(self, id: Str) -> List<Text> {
  reply = @manager.get("{@path}/follow-ups/{id}/history")
  List.filled_by(reply.int_at("items.size"), i => reply.text_at("items.{i}.end"))
}

pub fn TestTeam.try_log(self, kind: Str, account: Str = "Acme", happened_at: Str? = none) -> Reply {
  var event = json.object().put("account", account).put("kind", kind)
  if happened_at is some(at) { event = event.put("happened_at", at) }
  @logger.post("{@path}/events", event.finish())
}

// Logs an event, and returns its id.
pub fn TestTeam.log(self, kind: Str, account: Str = "Acme", happened_at: Str? = none) -> Text {
  logged = @try_log(kind, account, happened_at)
  expect logged.status() == 201
  logged.text_at("id")
}

pub fn TestTeam.retract_as(self, member: TestClient, event: Str) -> Reply {
  member.post("{@path}/events/{event}/retract", "")
}

pub fn TestTeam.retract(self, event: Str) -> Reply { @retract_as(@logger, event) }

// Retracts the event, and returns the follow-ups that came back.
pub fn TestTeam.reopened_by(self, event: Str) -> List<Text> { reopened(@retract(event)) }

// The follow-ups that a retraction brought back, in order.
pub fn reopened(reply: Reply) -> List<Text> {
  expect reply.status() == 200
  List.filled_by(reply.int_at("reopened.size"), i => reply.text_at("reopened.{i}")).sorted()
}
