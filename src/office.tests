// The team in which the tickets' cases are set, and helpers for telling them.
import json
import ./clients { TestTeam, new_team }
import ./main { with_server }

pub const reply = `{"event":"reply"}`
pub const order = `{"event":"order"}`
pub const sample = `{"event":"sample_arrived"}`
pub const after_sample = `{"delay":{"days":3,"after":{"event":"sample_arrived"}}}`

pub data Office { team: TestTeam }

pub fn with_office(scene: fn(Office)) { with_server(() => scene(Office { team: new_team() })) }

// Adds a follow-up that sleeps until 31 March at the latest.
pub fn Office.sleeper(self, until: Str, account: Str = "Acme") -> Text {
  id = @team.add("Call", account)
  expect @team.act(id, "snooze", `{"wake_by":"2027-03-31","until":` + until + "}").status() == 200
  id
}

// The day at whose start a sleeper ends.
pub fn Office.ends_on(self, id: Str) -> Text {
  @team.show(id).text_at("ends_at").trim_suffix("T00:00:00.000Z")
}

pub fn march(number: Int) -> Text {
  json.object().put("date", "2027-03-{number.zero_pad(2)}").finish()
}
